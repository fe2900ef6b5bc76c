// Who is coming to a party. Those who aren't the player's customers go to Grimsby's, the rival
// shop.
import random { Rng }
import ./fashion { Fashion }
import ./garments { Color, Garment, Outfit, Slot, Trim, fancy_trims }
import ./memory { Evening }
import ./town { Party, Person, weekday }
import ./wishes { Wish, choose_disguise, is_informed, make_wish }

pub data Guest {
  person: Person,
  party: Party,
  wish: Wish,
  from_rival: Outfit?,  // none for a customer
}

pub fn Guest.is_customer(self) -> Bool { @from_rival is none }

pub fn Guest.name_and_day(self) -> Text { "{@person.title} on {weekday(@party.day)}" }

// Whether the outfit has just the model's pieces, each in its own color or the wearer's favorite.
spec fn is_recolored(outfit: Outfit, model: Outfit, wearer: Person) -> Bool {
  every slot: Slot {
    outfit.at(slot) == model.at(slot)
      or (model.at(slot) is some(piece)
        and outfit.at(slot) == Garment { ..piece, color: wearer.favorite })
  }
}

pub spec fn nobody_comes_twice(guests: [Guest]) -> Bool {
  every i, a in guests {
    every j, b in guests { i == j or a.person != b.person or a.party != b.party }
  }
}

pub fn invite(
  party: Party,
  customers: Size,
  past: [Evening],
  fashion: Fashion,
  edit rng: Rng,
) -> List<Guest> {
  claim every guest in result { is_informed(guest.wish, guest.person, past) }
  claim every guest in result {
    guest.party == party and guest.wish.is_prompted(guest.person, party, past, fashion)
  }

  claim nobody_comes_twice(result)

  // Grimsby's copies are of the very look that the guest remembers.
  claim every guest in result {
    if guest.wish is :imitate(memory) and guest.from_rival is some(outfit) {
      is_recolored(outfit, memory.look.outfit, guest.person)
    }
  }

  var guests = List<Guest>()
  for at, person in rng.sample(Person.all, party.guests) {
    wish = make_wish(person, party, past, fashion, edit rng)
    from_rival: Outfit? = if at < customers {
      none
    } else {
      rival_outfit(wish, person, party, edit rng)
    }

    guests.push(Guest { person, party, wish, from_rival })
  }

  guests
}

// Grimsby works fast, forgets a piece now and then, and never asks who else is coming.
fn rival_outfit(wish: Wish, person: Person, party: Party, edit rng: Rng) -> Outfit {
  if wish is :imitate(memory) { return rival_copy(memory.look.outfit, person, edit rng) }

  disguise = if wish is :disguise(wanted) { wanted } else { choose_disguise(party, edit rng) }
  usual_color = if rng.below(2) == 0 { disguise.color } else { person.favorite }
  main_color = if wish is :color(wanted) { wanted } else { usual_color }
  usual_trim = fancy_trims[rng.below(fancy_trims.size)]
  (main_trim, trim_percent) = if wish is :trim(wanted) { (wanted, 75) } else { (usual_trim, 30) }

  var outfit = Outfit.of([])
  for slot in Slot.all {
    kind = rng.choice(disguise.kinds.filter(kind => kind.slot == slot)) else continue
    if outfit.garments().size >= 2 and rng.below(100) < 20 { continue }
    color = if rng.below(100) < 75 { main_color } else { Color.all[rng.below(Color.all.size)] }
    trim: Trim = if rng.below(100) < trim_percent { main_trim } else { :plain }
    outfit.put_on(Garment { kind, color, trim })
  }

  outfit
}

// The same pieces, with about a third of them in the wearer's favorite color.
fn rival_copy(model: Outfit, person: Person, edit rng: Rng) -> Outfit {
  claim is_recolored(result, model, person)

  var outfit = model
  for garment in model.garments() {
    if rng.below(3) == 0 { outfit.put_on(Garment { ..garment, color: person.favorite }) }
  }

  outfit
}
