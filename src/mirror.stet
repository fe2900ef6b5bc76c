// A customer's request, and a forecast of their evening from what the player can know.
import ./disguises { at_a_glance, recognize }
import ./garments { Outfit, Percent, are_twins, resemblance }
import ./guests { Guest }
import ./handbook { telltale_pieces }
import ./judging { style }
import ./memory { Look, Memory }
import ./page { Page, signed }
import ./reservations
import ./season { Season }
import ./town { Party, Person, weekday }
import ./wishes { closest_memory, copy_threshold }

// Such as "Lady Ada's look from the Opera Ball".
fn source(memory: Memory) -> Text {
  "{memory.look.wearer.title}'s look from {memory.party.title}"
}

fn plea(guest: Guest) -> Text {
  match guest.wish {
    :disguise(wanted) => "{opening(guest)} a {wanted.name}.\""
    :color(color) => "\"The column says {color.name}. Any disguise, so long as it's {color.name}.\""
    :trim(trim) =>
      "\"Everyone is in {trim.name} now. Any disguise, with two pieces {trim.adjective}.\""
    :novelty => "\"Surprise me. Any disguise, if it's like none that I know of.\""
    :imitate(memory) => {
      verb = if memory.source == :saw { "saw" } else { "read about" }
      "\"I {verb} {source(memory)}, and I must have it\": {memory.look.outfit}."
    }
  }
}

fn opening(guest: Guest) -> Str {
  match (Int(guest.person) + Int(guest.party)) % 4 {
    0 => "\"I have always felt that I was, at heart,"
    1 => "\"Don't tell a soul, but I mean to go as"
    2 => "\"No arguments, please. Make me"
    else => "\"I dreamed last night that I was"
  }
}

pub fn request(guest: Guest) -> Page {
  person = guest.person
  habit = if person.tardy { ", returns things late" } else { "" }
  var page = Page.of("{person.title} (pays {person.fee}, likes {person.favorite.name}{habit})")
  page.say(plea(guest), indent: 2)
  if guest.wish is :disguise(wanted) {
    page.say("Three of: {telltale_pieces(wanted)}, mostly {wanted.color.name}.", indent: 2)
  }

  page
}

pub fn reflection(season: Season, guest: Guest) -> Page {
  var page = request(guest)
  outfit = season.outfit_of(guest)
  if outfit.is_empty() { return page }

  look = Look { wearer: guest.person, outfit }
  is_tonight = guest.party == season.tonight
  label = if is_tonight { "Wearing" } else { "Reserved for {weekday(guest.party.day)}" }
  page.say("{label}: {outfit}.", indent: 2)
  page.say("Looks like {at_a_glance(outfit)}. {wish_status(season, guest, outfit)}", indent: 2)
  page.say(style_forecast(season, guest.party, look), indent: 2)
  for warning in warnings(season, guest) { page.say("{warning}", indent: 2) }
  if is_tonight { return page }

  page.say("This goes by what people remember so far. Earlier parties may change it.", indent: 2)
  for at, piece in season.shop.pieces {
    if not piece.is_reserved(guest.person, guest.party) { continue }
    outlook = reservations.forecast(piece, season.tonight, guest.party)
    page.say("Piece {at + 1}, {piece.garment}: {outlook}.", indent: 2)
  }

  page
}

// Just the wish and the warnings from a later party's mirror.
pub fn reservation_summary(season: Season, guest: Guest) -> Page {
  status = wish_status(season, guest, season.outfit_of(guest))
  var page = Page.of("Reserved for {guest.name_and_day()}. {status}")
  for warning in warnings(season, guest) { page.say("{warning}", indent: 2) }
  page
}

// Whether a look is stale depends on who comes, so this counts customers who are yet to be dressed.
fn style_forecast(season: Season, party: Party, look: Look) -> Text {
  room = season.room_at(party)
  invited = season.guests_at(party).map(guest => guest.person)
  remarks = room.remarks_from(invited, look, season.past)
  reasons = remarks.map(remark => "{remark.label} {signed(remark.points)}").join(", ")
  forecast = "Style {style(remarks)}{if remarks.is_empty() { "" } else { ": " }}{reasons}."

  as_things_stand = room.style_of(look, season.past)
  if as_things_stand == style(remarks) { return forecast }
  "{forecast} If those who aren't dressed stay home, it will be {as_things_stand}."
}

fn wish_status(season: Season, guest: Guest, outfit: Outfit) -> Text {
  is_granted = guest.wish.is_granted(outfit, guest.person, season.past)
  status = if is_granted { "Wish granted" } else { "WISH NOT MET" }
  if guest.wish is :imitate(memory) {
    percent = resemblance(outfit, memory.look.outfit)
    return "{status}: {percent}% like it, and {copy_threshold}% will do."
  }

  if guest.wish == :novelty and closest_memory(guest.person, season.past, outfit) is some(memory) {
    percent = resemblance(outfit, memory.look.outfit)
    need = "a whole disguise under {copy_threshold}%"
    return "{status}: it's {percent}% like {source(memory)}, and has to be {need}."
  }

  "{status}."
}

pub type Warning = twin(Person, Percent) | close(Person, Percent) | rumor(Person, glance: Text)

pub Warning is Shown {
  fn text(self) -> Text {
    match self {
      :twin(other, percent) => "TWINS! {percent}% like {other.title}."
      :close(other, percent) => "Close, but safe: {percent}% like {other.title}."
      :rumor(other, glance) => "Careful: {other.title} is said to be going as {glance}."
    }
  }
}

// Whether the other is a fellow guest whose pieces the player may know.
spec fn is_in_view(season: Season, guest: Guest, other: Guest) -> Bool {
  other.party == guest.party
    and other.person != guest.person
    and (other.from_rival is none or (season.has_gossip and other.party == season.tonight))
}

// Without gossip, the player only knows what Grimsby's customers look like at a glance, and before
// the day not even that.
pub fn warnings(season: Season, guest: Guest) -> List<Warning> {
  // No twin who's in view is missed.
  claim every other in season.guests {
    ours = season.outfit_of(guest)
    percent = resemblance(ours, season.outfit_of(other))
    if is_in_view(season, guest, other) and not ours.is_empty() and percent >= 70 {
      result.has(:twin(other.person, percent))
    }
  }

  // Each percentage is true, and gives away nothing from Grimsby's.
  claim every warning in result {
    if warning is :twin(person, percent) | :close(person, percent) {
      (warning is :twin(_, _)) == (percent >= 70) and any other in season.guests {
        other.person == person
          and is_in_view(season, guest, other)
          and percent == resemblance(season.outfit_of(guest), season.outfit_of(other))
      }
    }
  }

  outfit = season.outfit_of(guest)
  if outfit.is_empty() { return [] }  // Two empty outfits are alike, but their wearers stay home.

  party = guest.party
  known = if party == season.tonight { season.guests_at(party) } else { season.customers_at(party) }
  known.filter_map(other => {
    if other.person == guest.person { return none }
    theirs = season.outfit_of(other)
    if other.is_customer() or season.has_gossip {
      percent = resemblance(outfit, theirs)
      if are_twins(outfit, theirs) { return Warning.twin(other.person, percent) }
      if percent < copy_threshold { return none }
      return Warning.close(other.person, percent)
    }

    if recognize(theirs) != recognize(outfit) { return none }
    Warning.rumor(other.person, at_a_glance(theirs))
  })
}

// Names each twin that these customers of the party are left with, now that they've lost pieces.
pub fn twins_left(season: Season, party: Party, customers: [Person]) -> List<Text> {
  var lines = List<Text>()
  for person in Set.of(customers) {
    guest = season.customers_at(party).first_where(one => one.person == person)
      else panic("only the party's customers have pieces to lose")
    for warning in warnings(season, guest) {
      :twin(other, percent) = warning else continue
      lines.push("TWINS! {person.title} is left {percent}% like {other.title}.")
    }
  }

  lines
}
