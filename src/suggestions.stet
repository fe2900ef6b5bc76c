// The looks that the player may talk a customer into.
import ./guests { Guest }
import ./memory { Evening, Look, memories }
import ./town { Party, Person }
import ./wishes { Wish }

pub const sherry_price = 2

pub data Offer { look: Look, party: Party }

pub type Rebuff =
  | not_praised(model: Person)
  | own_look(customer: Person)
  | unheard_of(customer: Person, Offer)
  | already_wanted(customer: Person)

// Each wearer's latest praised look of last week, in the order that the column gave them.
pub fn on_offer(past: [Evening], tonight: Party) -> List<Offer> {
  var offers = List<Offer>()
  for evening in past {
    if evening.party.week() != tonight.week() - 1 { continue }
    for look in evening.praised {
      offers.retain(earlier => earlier.look.wearer != look.wearer)
      offers.push(Offer { look, party: evening.party })
    }
  }

  offers
}

// The guest's wish once they've been talked into the model's look. It has to be one that they saw
// or read about, since nobody copies any other.
pub fn persuade(guest: Guest, model: Person, past: [Evening]) -> Wish {
  offer = on_offer(past, guest.party).first_where(one => one.look.wearer == model)
    else fail Rebuff.not_praised(model)
  if model == guest.person { fail Rebuff.own_look(guest.person) }
  memory = memories(guest.person, past)
      .first_where(known => known.party == offer.party and known.look == offer.look)
    else fail Rebuff.unheard_of(guest.person, offer)
  if guest.wish == :imitate(memory) { fail Rebuff.already_wanted(guest.person) }
  :imitate(memory)
}
