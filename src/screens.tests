import ./helpers { flat }

test "the rack says where each piece is" {
  var season = Season.new(1)
  season.shop.fit(:ada, 0)
  expect flat(rack(season)).contains("head 1 black tophat fitted to Lady Ada 2 blue tricorn 3")
  season.shop.rent(:ada, due: 4)
  expect flat(rack(season)).contains("tophat out with Lady Ada until Friday")
  season.shop.start_day(4)
  expect flat(rack(season)).contains("tophat in the laundry until Sunday")
}

test "gossip shows the pieces from Grimsby's" {
  var season = Season.new(1)
  outfit = season.guests_at(:supper)[2].from_rival else panic("the supper has two customers")
  expect not flat(tonight(season)).contains("{outfit}")
  season.buy_gossip()
  expect flat(tonight(season)).contains("{outfit}")
}

test "the week shows only the parties still to come" {
  var season = Season.new(1)
  expect flat(week(season)).starts_with("== Booked for Friday: the Harbor Hop")
  _ = season.hold_party()
  expect flat(week(season)) == "Tonight's is the last party of the week."
}

test "a guest's page lists what they saw" {
  var season = Season.new(1)
  guest = season.guests_at(:supper)[2].person
  expect not flat(who(season, guest)).contains("Supper")
  _ = season.hold_party()
  expect flat(who(season, guest)).contains("Was at the Lamplighters' Supper: {guest.title} as")
}

test "the shop is kept only if the whole lease is in the till" {
  var season = Season.new(1)
  season.shop.earn(lease - 1 - season.shop.crowns)
  expect flat(ending(season)).contains("You are 1 crown short")
  season.shop.earn(1)
  expect flat(ending(season)).contains("The shop is yours")
}
