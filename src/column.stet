// Mrs. Magpie's society column. It reports an evening, and has no say in how that's judged.
import ./disguises { at_a_glance, recognize }
import ./fashion { Fashion }
import ./garments { are_twins }
import ./guests { Guest }
import ./judging { Room }
import ./memory { Evening, Look }
import ./page { Page, in_prose }
import ./town { Party }

table scene(party: Party) -> Str {
  :supper    => "The season is lit, and so, by ten o'clock, were the lamplighters."
  :regatta   => "We danced on the fish quay, where only two people fell in."
  :seance    => "The spirits declined to attend, so we made do with the rector's."
  :opera     => "There was some singing, I am told, but one goes to look at the boxes."
  :garden    => "The moon was punctual, the hedges were crowded, and I saw everything."
  :rogues    => "The best families came to play at robbery, and needed no rehearsal."
  :crypt     => "It was cold, damp and full of old names, like any good party."
  :grotto    => "The tide came in uninvited, and was the best dancer there."
  :assembly  => "The speeches ran to two hours, which left time to study the clothes."
  :walpurgis => "At midnight something was drunk from a cauldron. I believe it was soup."
  :grand     => "Four hundred candles, and not one corner dark enough to hide in."
}

const raptures: List<Text> = [
  "I dropped my lorgnette in the punch.",
  "The band lost its place.",
  "Three people were seen taking notes on their cuffs.",
  "A footman wept.",
  "Expect to see it again, on people whom it suits less.",
  "I have forgiven a great deal for less.",
]

const disgraces: List<Text> = [
  "Each assumed that the other was a mirror, until the mirror took the last tart.",
  "They spent the evening behind separate ferns.",
  "I understand that solicitors have been consulted.",
  "One left by the door, and one by the window.",
  "The silence could be heard in the street.",
]

const jibes: List<Text> = [
  "We await the rest with interest.",
  "I asked, and was sorry that I had.",
  "Perhaps the light was poor at home.",
  "It was brave.",
]

// Consecutive evenings, and consecutive items in one evening, get different lines.
fn quip(lines: [Text], party: Party, item: Int = 0) -> Str {
  lines[(Int(party) + item) % lines.size]
}

pub fn none_yet() -> Page { Page.of("There's no column until after the first party.") }

// `past` is the evenings before this one.
pub fn review(room: Room, guests: [Guest], past: [Evening]) -> Page {
  claim every place, look in room.praised(past) {
    result.includes(Page.of(notice(place, look, room.party, guests)))
  }

  var page = Page.new()
  page.heading("The Lorgnette: Mrs. Magpie on {room.party.title}")
  page.say(scene(room.party))
  page.append(praise(room, guests, past))
  page.append(scandals(room))
  page.append(asides(room, guests, past))
  page
}

fn praise(room: Room, guests: [Guest], past: [Evening]) -> Page {
  claim every place, look in room.praised(past) {
    result.includes(Page.of(notice(place, look, room.party, guests)))
  }

  praised = room.praised(past)
  if praised.is_empty() { return Page.of("Of the costumes, the kindest word is none.") }
  var page = Page.new()
  for place, look in praised {
    page.append(Page.of(notice(place, look, room.party, guests)))
  }

  page
}

// A praised look is given piece by piece, which is how a reader comes to know it.
pub fn notice(place: Int, look: Look, party: Party, guests: [Guest]) -> Text {
  claim result.contains(look.wearer.title) and result.contains("{look.outfit}")

  is_ours = guests.any(guest => guest.person == look.wearer and guest.is_customer())
  maker = if is_ours { "the little rental shop" } else { "Grimsby's" }
  portrait = "{look.wearer.title}, {at_a_glance(look.outfit)} from {maker}: {look.outfit}."
  if place > 0 { return "A nod, too, to {portrait}" }
  "The night belonged to {portrait} {quip(raptures, party)}"
}

// Each mortified guest who hasn't been named yet gets an item, which names all of their twins.
fn scandals(room: Room) -> Page {
  var page = Page.new(), named = List<Look>(), told = 0
  for look in room.looks {
    if named.has(look) { continue }
    twins = room.twins_of(look)
    if twins.is_empty() { continue }
    names = in_prose(twins.map(twin => "{twin.wearer.title}"))
    page.append(Page.of("""
      Horrors! {look.wearer.title} swept in as {at_a_glance(look.outfit)}, and met the very same
      in {names}. {quip(disgraces, room.party, told)}
      """))
    named.extend(twins)
    told += 1
  }

  page
}

fn asides(room: Room, guests: [Guest], past: [Evening]) -> Page {
  var items = List<Text>()
  unscathed = room.looks.filter(look => room.twins_of(look).is_empty())
  praised = room.praised(past)
  also_rans = unscathed.filter(look => not praised.has(look))
  if also_rans.first_where(look => recognize(look.outfit) is not :whole(_)) is some(look) {
    items.push("{look.wearer.title} came as {at_a_glance(look.outfit)}. {quip(jibes, room.party)}")
  }

  for guest in guests {
    :imitate(model) = guest.wish else continue
    look = unscathed.first_where(one => one.wearer == guest.person) else continue
    if not guest.wish.is_granted(look.outfit, guest.person, past) { continue }
    remark = if room.look_of(model.look.wearer) is none { "" } else { ", who noticed" }
    items.push("{guest.person.title} owed a good deal to {model.look.wearer.title}{remark}.")
  }

  absent = guests.filter(guest => room.look_of(guest.person) is none)
  if not absent.is_empty() {
    names = in_prose(absent.map(guest => "{guest.person.title}"))
    items.push("{names} pleaded a headache, which is to say, nothing to wear.")
  }

  Page.of(items.join(" "))
}

// Ends the week's last column.
pub fn decree(fashion: Fashion) -> Page {
  if fashion == Fashion {} {
    return Page.of("As for next week, wear what you like. I despair.")
  }

  Page.of("I have reviewed the week, and you may take this down. Now in fashion: {fashion}.")
}
