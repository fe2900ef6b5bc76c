// The looks that the player may talk a customer into.
import ./guests { Guest }
import ./memory { Evening, Look, memories, truly_knows }
import ./town { Party, Person }
import ./wishes { Wish }

pub const sherry_price = 2

pub data Offer { look: Look, party: Party }

pub type Rebuff =
  | not_praised(model: Person)
  | own_look(customer: Person)
  | unheard_of(customer: Person, Offer)
  | already_wanted(customer: Person)

spec fn praises(evening: Evening, person: Person, week: Int) -> Bool {
  evening.party.week() == week and any look in evening.praised { look.wearer == person }
}

// Whether the column praised this look in that week, and its wearer on no later evening of it.
pub spec fn is_latest_praise(look: Look, party: Party, week: Int, past: [Evening]) -> Bool {
  party.week() == week and any at, evening in past {
    evening.party == party
      and evening.praised.has(look)
      and every later, other in past { later <= at or not praises(other, look.wearer, week) }
  }
}

// Each wearer's latest praised look of last week, in the order that the column gave them.
pub fn on_offer(past: [Evening], tonight: Party) -> List<Offer> {
  claim every offer in result {
    is_latest_praise(offer.look, offer.party, tonight.week() - 1, past)
  }

  // Everyone who was praised last week is listed, and only once.
  claim every evening in past {
    every look in evening.praised {
      evening.party.week() != tonight.week() - 1
        or any offer in result { offer.look.wearer == look.wearer }
    }
  }

  claim every i, a in result {
    every j, b in result { i == j or a.look.wearer != b.look.wearer }
  }

  var offers = List<Offer>()
  for done, evening in past {
    invariant every offer in offers {
      is_latest_praise(offer.look, offer.party, tonight.week() - 1, past[..done])
    }

    if evening.party.week() != tonight.week() - 1 { continue }
    for place, look in evening.praised {
      // An offer is from this evening, or else its wearer hasn't come up in it yet.
      invariant every offer in offers {
        (offer.party == evening.party and evening.praised.has(offer.look))
          or (is_latest_praise(offer.look, offer.party, tonight.week() - 1, past[..done])
            and every other in evening.praised[..place] { other.wearer != offer.look.wearer })
      }

      offers.retain(earlier => earlier.look.wearer != look.wearer)
      offers.push(Offer { look, party: evening.party })
    }
  }

  offers
}

// The guest's wish once they've been talked into the model's look. It has to be one that they saw
// or read about, since nobody copies any other.
pub fn persuade(guest: Guest, model: Person, past: [Evening]) -> Wish {
  claim if succeeds {
    result is :imitate(memory)
      and memory.look.wearer == model
      and is_latest_praise(memory.look, memory.party, guest.party.week() - 1, past)
      and truly_knows(guest.person, past, memory)
  }

  // No sherry is wasted on their own look, or on what they want already.
  claim if succeeds { model != guest.person and result != guest.wish }

  offer = on_offer(past, guest.party).first_where(one => one.look.wearer == model)
    else fail Rebuff.not_praised(model)
  if model == guest.person { fail Rebuff.own_look(guest.person) }
  memory = memories(guest.person, past)
      .first_where(known => known.party == offer.party and known.look == offer.look)
    else fail Rebuff.unheard_of(guest.person, offer)
  if guest.wish == :imitate(memory) { fail Rebuff.already_wanted(guest.person) }
  :imitate(memory)
}

// Whether the guest would be talked into the model's look, if the sherry were paid for.
pub fn can_persuade(guest: Guest, model: Person, past: [Evening]) -> Bool {
  _ = persuade(guest, model, past) catch Rebuff(_) { return false }
  true
}
