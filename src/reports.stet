// What the player is told once a command has been carried out.
import ./disguises { at_a_glance }
import ./guests { Guest }
import ./mirror
import ./page { Page, crowns }
import ./receipts { Receipt }
import ./reservations { Handover }
import ./screens
import ./season { Season }
import ./shop { Shop }
import ./town { Party, Person }
import ./warnings { twins_left }

fn till(shop: Shop) -> Text { "You have {crowns(shop.crowns)}." }

pub fn bought(shop: Shop, at: Size) -> Page {
  Page.of("Bought piece {at + 1}: {shop.pieces[at].garment}. {till(shop)}")
}

pub fn bought_for(season: Season, guest: Guest, at: Size) -> Page {
  var page = bought(season.shop, at)
  page.append(mirror.reflection(season, guest))
  page
}

// Describes the piece, and then each outfit that it's part of, in the order of the parties.
pub fn altered(season: Season, at: Size) -> Page {
  piece = season.shop.pieces[at]
  var page = Page.of("Altered piece {at + 1}: {piece.garment}. {till(season.shop)}")
  for guest in season.guests {
    if guest.party == season.tonight and piece.place == :fitted(guest.person) {
      page.append(mirror.reflection(season, guest))
    } else if piece.is_reserved(guest.person, guest.party) {
      page.append(mirror.reservation_summary(season, guest))
    }
  }

  page
}

// A piece that was taken from one customer to give to another.
pub data Loss { number: Int, customer: Person }

// Says what the party's other customers lost, and then shows the guest's mirror.
pub fn given(season: Season, guest: Guest, losses: [Loss]) -> Page {
  var page = Page.new(), losers = List<Person>()
  for loss in losses {
    page.say(notice(season, guest.party, loss))
    losers.push_unique(loss.customer)
  }

  // Each customer is warned once, in the order of their first notices.
  for loser in losers {
    for warning in twins_left(season, guest.party, loser) { page.say("{warning}") }
  }

  page.append(mirror.reflection(season, guest))
  page
}

fn notice(season: Season, party: Party, loss: Loss) -> Text {
  taking = "You take piece {loss.number} back from {loss.customer.title}"
  if party == season.tonight { return "{taking}." }
  outfit = season.shop.reserved_outfit(loss.customer, party)
  "{taking}, who is left {if outfit.is_empty() { "with nothing" } else { at_a_glance(outfit) }}."
}

pub fn rushed(shop: Shop) -> Page { Page.of("Cleaned, and back on the rack. {till(shop)}") }

pub fn persuaded(season: Season, guest: Guest) -> Page {
  var page = Page.of("The sherry does its work. {till(season.shop)}")
  page.append(mirror.reflection(season, guest))
  page
}

// The column and the takings, and then the next party's day or the end of the season.
pub fn party_held(
  season: Season,
  take column: Page,
  receipts: [Receipt],
  handovers: [Handover],
) -> Page {
  claim result.includes(old column)

  var page = column
  page.append(screens.takings(receipts))
  page.append(screens.rushes_and_lapses(handovers))
  page.append(if season.is_over { screens.ending(season) } else { screens.tonight(season) })
  page
}

pub fn closed() -> Page { Page.of("You put up the shutters.") }
