import ./helpers { flat }

test "the rack says where each piece is" {
  var season = Season.new(1)
  season.shop.fit(:ada, 0)
  expect flat(rack(season)).contains("head 1 black tophat fitted to Lady Ada 2 blue tricorn 3")
  season.shop.rent(:ada, due: 4)
  expect flat(rack(season)).contains("tophat out with Lady Ada until Friday")
  season.shop.start_day(4)
  expect flat(rack(season)).contains("tophat in the laundry until Sunday")
}

test "each night's page gives the theme and the fashion that it will be judged by" {
  var season = Season.new(1)
  while not season.is_over {
    [first, second, third] = season.tonight.theme else panic("each theme has three disguises")
    expect flat(tonight(season))
      .contains("Theme: {first.name}, {second.name} or {third.name}. In fashion: {season.fashion}.")
    _ = season.pass_night()
  }

  expect season.fashion.color is not none
}

test "gossip shows the pieces from Grimsby's" {
  var season = Season.new(1)
  outfit = season.guests_at(:supper)[2].from_rival else panic("the supper has two customers")
  expect not flat(tonight(season)).contains("{outfit}")
  season.buy_gossip()
  expect flat(tonight(season)).contains("{outfit}")
}

test "the week shows only the parties still to come" {
  var season = Season.new(1)
  expect flat(week(season)).starts_with("== Booked for Friday: the Harbor Hop")
  _ = season.pass_night()
  expect flat(week(season)) == "Tonight's is the last party of the week."
}

test "a guest's page lists what they saw" {
  var season = Season.new(1)
  guest = season.guests_at(:supper)[2].person
  expect not flat(who(season, guest)).contains("Supper")
  _ = season.pass_night()
  expect flat(who(season, guest)).contains("Was at the Lamplighters' Supper: {guest.title} as")
}

test "a reader's page lists just the looks that were praised" {
  var season = Season.new(1)
  _ = season.pass_night()
  evening = season.past[0]
  absent = Person.all.filter(person => not evening.was_attended_by(person))
  expect not evening.praised.is_empty()
  for person in absent {
    text = flat(who(season, person))
    expect text.contains("Read about the Lamplighters' Supper:") == person.reads
    for look in evening.looks {
      expect text.contains("{look.wearer.title} as ")
        == (person.reads and evening.praised.has(look))
    }
  }
}

test "the week lists the shop's own customers, and none of Grimsby's" {
  season = Season.new(1)
  for guest in season.guests_at(:regatta) {
    expect flat(week(season)).contains("{guest.person.title} (pays") == guest.is_customer()
  }
}

test "a copy from Grimsby's is listed with its model" {
  var season = Season.new(1), copies = 0
  while not season.is_over {
    for guest in season.guests_at(season.tonight) {
      outfit = guest.from_rival else continue
      :imitate(memory) = guest.wish else continue
      expect flat(rivals(season)).contains(
        "{guest.person.title}, as {at_a_glance(outfit)}, copying {memory.look.wearer.title}"
      )
      copies += 1
    }

    _ = season.pass_night()
  }

  expect copies > 0
}

test "the takings give each receipt's own figures" {
  receipts = [
    Receipt { customer: :ada, verdict: :delighted, crowns: 33, renown: 4 },
    Receipt { customer: :kit, verdict: :mortified, crowns: 0, renown: -3 },
  ]
  text = flat(takings(receipts))
  expect text.contains("Lady Ada is delighted, and tips 33 crowns +4 renown")
  expect text.contains("Kit the groom met a twin, and is mortified 0 crowns -3 renown")
}

test "the shop is kept only if the whole lease is in the till" {
  var season = Season.new(1)
  season.shop.earn(lease - 1 - season.shop.crowns)
  expect flat(ending(season)).contains("You are 1 crown short")
  season.shop.earn(1)
  expect flat(ending(season)).contains("The shop is yours")
}

test "the rack gives each reservation a line, and the longest fits a terminal" {
  var season = Season.new(3)
  season.shop.alter(11, :dye(:crimson))
  season.shop.alter(11, :trim(:feathers))
  season.shop.fit(:hugo, 11)
  season.shop.reserve(:jasper, :garden, 11)
  season.shop.reserve(:basil, :garden, 12)
  season.shop.reserve(:nell, :opera, 11)
  expect flat(rack(season)).contains(
    "tailcoat fitted to Mayor Hugo reserved for Nell the florist, Friday"
      + " reserved for Jasper the actor, Saturday"
      + " 13 crimson gown reserved for Colonel Basil, Saturday 14"
  )
  expect rack(season).lines.all(line => line.size < 80)
}

test "the week totals each party's own rushes" {
  var season = Season.new(3)
  for _ in 0..2 { _ = season.pass_night() }
  expect not flat(week(season)).contains("Rushes")
  for at in [4, 12] { season.reserve(:nell, :opera, at) }
  for at in [4, 15] { season.reserve(:jasper, :garden, at) }
  season.reserve(:basil, :garden, 12)
  text = flat(week(season))
  expect text.contains("Piece 5, gold tiara: ready. Piece 13, crimson gown: ready. Jasper")
  expect text.contains("Rushes for Friday: 0 crowns. == Booked for Saturday")
  expect text.contains("Piece 5, gold tiara: needs a rush. Piece 16, violet wand: ready. Colonel")
  expect text.ends_with("Piece 13, crimson gown: needs a rush. Rushes for Saturday: 4 crowns.")
}
