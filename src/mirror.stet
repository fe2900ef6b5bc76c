// A customer's request, and a forecast of their evening from what the player can know.
import ./disguises { at_a_glance, recognize }
import ./garments { Outfit, resemblance }
import ./guests { Guest }
import ./handbook { telltale_pieces }
import ./judging { style }
import ./memory { Look, Memory }
import ./page { Page, signed }
import ./reservations
import ./season { Season }
import ./town { Party, Person, weekday }
import ./warnings { warnings_for }
import ./wishes { closest_memory, copy_threshold }

// Such as "Lady Ada's look from the Opera Ball".
fn source(memory: Memory) -> Text {
  "{memory.look.wearer.title}'s look from {memory.party.title}"
}

fn plea(guest: Guest) -> Text {
  match guest.wish {
    :disguise(wanted) => "{opening(guest)} a {wanted.name}.\""
    :color(color) => "\"The column says {color.name}. Any disguise, so long as it's {color.name}.\""
    :trim(trim) =>
      "\"Everyone is in {trim.name} now. Any disguise, with two pieces {trim.adjective}.\""
    :novelty => "\"Surprise me. Any disguise, if it's like none that I know of.\""
    :imitate(memory) => {
      verb = if memory.source == :saw { "saw" } else { "read about" }
      "\"I {verb} {source(memory)}, and I must have it\": {memory.look.outfit}."
    }
  }
}

fn opening(guest: Guest) -> Str {
  match (Int(guest.person) + Int(guest.party)) % 4 {
    0 => "\"I have always felt that I was, at heart,"
    1 => "\"Don't tell a soul, but I mean to go as"
    2 => "\"No arguments, please. Make me"
    else => "\"I dreamed last night that I was"
  }
}

pub fn request(guest: Guest) -> Page {
  person = guest.person
  habit = if person.tardy { ", returns things late" } else { "" }
  var page = Page.of("{person.title} (pays {person.fee}, likes {person.favorite.name}{habit})")
  page.say(plea(guest), indent: 2)
  if guest.wish is :disguise(wanted) {
    page.say("Three of: {telltale_pieces(wanted)}, mostly {wanted.color.name}.", indent: 2)
  }

  page
}

pub fn reflection(season: Season, guest: Guest) -> Page {
  var page = request(guest)
  outfit = season.outfit_of(guest)
  if outfit.is_empty() { return page }

  look = Look { wearer: guest.person, outfit }
  is_tonight = guest.party == season.tonight
  label = if is_tonight { "Wearing" } else { "Reserved for {weekday(guest.party.day)}" }
  page.say("{label}: {outfit}.", indent: 2)
  page.say("Looks like {at_a_glance(outfit)}. {wish_status(season, guest, outfit)}", indent: 2)
  page.say(style_forecast(season, guest.party, look), indent: 2)
  add_warnings(edit page, season, guest)
  if is_tonight { return page }

  page.say("This goes by what people remember so far. Earlier parties may change it.", indent: 2)
  for at, piece in season.shop.pieces {
    if not piece.is_reserved(guest.person, guest.party) { continue }
    outlook = reservations.forecast(piece, season.tonight, guest.party)
    page.say("Piece {at + 1}, {piece.garment}: {outlook}.", indent: 2)
  }

  page
}

// Just the wish and the warnings from a later party's mirror.
pub fn reservation_summary(season: Season, guest: Guest) -> Page {
  status = wish_status(season, guest, season.outfit_of(guest))
  var page = Page.of("Reserved for {guest.name_and_day()}. {status}")
  add_warnings(edit page, season, guest)
  page
}

fn add_warnings(edit page: Page, season: Season, guest: Guest) {
  for warning in warnings_for(season, guest) { page.say("{warning}", indent: 2) }
}

// Whether a look is stale depends on who comes, so this counts customers who are yet to be dressed.
fn style_forecast(season: Season, party: Party, look: Look) -> Text {
  room = season.room_at(party)
  invited = season.guests_at(party).map(guest => guest.person)
  remarks = room.remarks_from(invited, look, season.past)
  reasons = remarks.map(remark => "{remark.label} {signed(remark.points)}").join(", ")
  forecast = "Style {style(remarks)}{if remarks.is_empty() { "" } else { ": " }}{reasons}."

  as_things_stand = room.style_of(look, season.past)
  if as_things_stand == style(remarks) { return forecast }
  "{forecast} If those who aren't dressed stay home, it will be {as_things_stand}."
}

fn wish_status(season: Season, guest: Guest, outfit: Outfit) -> Text {
  is_granted = guest.wish.is_granted(outfit, guest.person, season.past)
  status = if is_granted { "Wish granted" } else { "WISH NOT MET" }
  if guest.wish is :imitate(memory) {
    percent = resemblance(outfit, memory.look.outfit)
    return "{status}: {percent}% like it, and {copy_threshold}% will do."
  }

  if guest.wish == :novelty and closest_memory(guest.person, season.past, outfit) is some(memory) {
    percent = resemblance(outfit, memory.look.outfit)
    need = "a whole disguise under {copy_threshold}%"
    return "{status}: it's {percent}% like {source(memory)}, and has to be {need}."
  }

  "{status}."
}
