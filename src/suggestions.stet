// The looks that the player may talk a customer into.
import ./memory { Evening, Look }
import ./town { Party }

pub data Offer { look: Look, party: Party }

// Each wearer's latest praised look of last week, in the order that the column gave them.
pub fn on_offer(past: [Evening], tonight: Party) -> List<Offer> {
  var offers = List<Offer>()
  for evening in past {
    if evening.party.week() != tonight.week() - 1 { continue }
    for look in evening.praised {
      offers.retain(earlier => earlier.look.wearer != look.wearer)
      offers.push(Offer { look, party: evening.party })
    }
  }

  offers
}
