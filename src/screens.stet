// The pages that show how the season stands.
import ./disguises { at_a_glance }
import ./garments { Slot }
import ./handbook
import ./memory { memories }
import ./mirror
import ./page { Page, crowns, in_prose, signed }
import ./receipts { Receipt, Verdict }
import ./reservations { Handover, forecast }
import ./season { Season, lease }
import ./shop { Piece, Place, rush_price }
import ./suggestions { on_offer }
import ./town { Party, Person, weekday }

pub fn tonight(season: Season) -> Page {
  party = season.tonight
  var page = Page.new()
  page.heading("Week {party.week()}, {weekday(party.day)}: {party.title}")
  page.say("Theme: {handbook.theme(party)}. In fashion: {season.fashion}.")
  page.say("You have {crowns(season.shop.crowns)} and {season.renown} renown.")
  for guest in season.customers_at(party) { page.append(mirror.reflection(season, guest)) }
  page.append(rivals(season))
  page
}

pub fn rivals(season: Season) -> Page {
  var page = Page.of("Dressed by Grimsby's, across the street:")
  for guest in season.guests_at(season.tonight) {
    outfit = guest.from_rival else continue
    model = if guest.wish is :imitate(memory) { ", copying {memory.look.wearer.title}" } else { "" }
    page.say("{guest.person.title}, as {at_a_glance(outfit)}{model}", indent: 2)
    if season.has_gossip { page.say("{outfit}", indent: 6) }
  }

  page
}

pub fn week(season: Season) -> Page {
  var page = Page.new()
  for party in Party.all {
    if party.week() != season.tonight.week() or party.day <= season.tonight.day { continue }
    page.heading("Booked for {weekday(party.day)}: {party.title}")
    page.say("Theme: {handbook.theme(party)}.")
    for guest in season.customers_at(party) { page.append(mirror.reflection(season, guest)) }

    reserved = season.shop.pieces.filter(piece => piece.reserved.has(party))
    if reserved.is_empty() { continue }
    rushes = reserved.count(piece => forecast(piece, season.tonight, party) == :needs_rush)
    page.append(Page.of("Rushes for {weekday(party.day)}: {crowns(rushes * rush_price)}."))
  }

  if page.lines.is_empty() { page.say("Tonight's is the last party of the week.") }
  page
}

pub fn whereabouts(place: Place) -> Text {
  match place {
    :rack => "on the rack"
    :fitted(person) => "fitted to {person.title}"
    :out(person, due) => "out with {person.title} until {weekday(due)}"
    :laundry(ready) => "in the laundry until {weekday(ready)}"
  }
}

fn rack_notes(piece: Piece) -> List<Text> {
  var notes = List<Text>()
  if piece.place != :rack { notes.push(whereabouts(piece.place)) }
  for party in Party.all {
    customer = piece.reserved.get(party) else continue
    notes.push("reserved for {customer.title}, {weekday(party.day)}")
  }

  notes
}

pub fn rack(season: Season) -> Page {
  var rows = List<List<Text>>()
  for slot in Slot.all {
    var label = slot.name
    for at, piece in season.shop.pieces {
      if piece.garment.kind.slot != slot { continue }

      // Two notes wouldn't fit on one line.
      notes = rack_notes(piece)
      rows.push(["{label}", "{at + 1}".pad_start(2), "{piece.garment}", notes.first() else ""])
      for line in 1..notes.size { rows.push(["", "", "", notes[line]]) }
      label = ""
    }
  }

  var page = Page.new()
  page.heading("The rack")
  page.columns(rows)
  page
}

pub fn who(season: Season, person: Person) -> Page {
  var page = Page.new()
  page.heading(person.title)
  page.say("""
    Pays {crowns(person.fee)}, likes {person.favorite.name} and admires {person.idol.title}.
    {if person.reads { "Reads" } else { "Never reads" }} the column, and returns things
    {if person.tardy { "late" } else { "promptly" }}.
    """)
  known = memories(person, season.past)
  for party in Party.all {
    there = known.filter(memory => memory.party == party)
    first = there.first() else continue
    sights = there.map(memory => "{memory.look.wearer.title} as {at_a_glance(memory.look.outfit)}")
    page.gap()
    page.say("""
      {if first.source == :saw { "Was at" } else { "Read about" }} {party.title}:
      {sights.join(", ")}.
      """)
  }

  page
}

pub fn offers(season: Season) -> Page {
  looks = on_offer(season.past, season.tonight)
  if looks.is_empty() {
    return Page.of("There's nothing to suggest: no look was praised last week.")
  }

  var page = Page.new()
  page.heading("Last week's looks")
  for offer in looks {
    page.say("{offer.look.wearer.title}, at {offer.party.title}:")
    page.say("{offer.look.outfit}", indent: 2)
    takers = season.takers(offer.look.wearer).map(person => "{person.title}")
    names = if takers.is_empty() { "nobody tonight" } else { in_prose(takers) }
    page.say("Can be suggested to {names}.", indent: 2)
  }

  page
}

table reaction(verdict: Verdict) -> Str {
  :mortified    => "met a twin, and is mortified"
  :stayed_home  => "stayed home"
  :disappointed => "wanted something else"
  :pleased      => "is pleased"
  :delighted    => "is delighted, and tips"
}

pub fn takings(receipts: [Receipt]) -> Page {
  var page = Page.new()
  page.heading("The takings")
  page.columns(receipts.map(paid => {
    [
      "{paid.customer.title} {reaction(paid.verdict)}",
      crowns(paid.crowns),
      "{signed(paid.renown)} renown",
    ]
  }))

  page
}

// Is empty if every reserved piece was on the rack.
pub fn rushes_and_lapses(handovers: [Handover]) -> Page {
  var page = Page.new()
  if handovers.all(handover => handover.outcome == :fitted) { return page }

  page.heading("The reservation book")
  for handover in handovers {
    number = handover.at + 1
    name = handover.customer.title
    match handover.outcome {
      :fitted => {}
      :rushed => page.say("Piece {number} was rushed for {name}.")
      :lapsed => page.say("{name} is missing piece {number}, which you can't afford to rush.")
    }
  }

  cost = rush_price * handovers.count(handover => handover.outcome == :rushed)
  if cost > 0 { page.say("Rushes cost {crowns(cost)}.") }
  page
}

table standing(renown: Int) -> Str {
  90.. => "Mrs. Magpie comes in by the back door, and asks what you'd advise."
  60.. => "You are the talk of the town, and Grimsby has taken to crossing the street."
  30.. => "The town thinks of you as a sound second choice."
  0..  => "Most people still think that it's your aunt's shop."
  else => "Mothers mention you to children who won't get dressed."
}

pub fn ending(season: Season) -> Page {
  till = season.shop.crowns
  var page = Page.new()
  page.heading("The season is over")
  page.say("You finish with {crowns(till)} and {season.renown} renown. {standing(season.renown)}")
  page.gap()
  page.say(
    if till >= lease {
      "The landlord counts out his {lease}, and bows. The shop is yours for another year."
    } else {
      """
        You are {crowns(lease - till)} short of the lease. Grimsby buys the shop, and keeps mops in
        it.
        """
    }
  )
  page
}
