import ./helpers { outfit }
import ./memory { Source }
import ./wishes { Wish }

fn Season.first_customer(self) -> Person { @customers_at(@tonight)[0].person }

test "a season runs through the calendar, and undressed customers stay home" (seed: u8) {
  var season = Season.new(seed)
  for party in Party.all {
    expect season.tonight == party and not season.is_over
    receipts = season.pass_night()
    expect receipts.size == party.customers and receipts.all(paid => paid.verdict == :stayed_home)
    expect season.past.last()?.looks.size == party.guests - party.customers
  }

  expect season.is_over and season.shop.crowns == opening_crowns
}

test "a customer wears what was fitted, and altering it later changes no memory" (seed: u8) {
  var season = Season.new(seed)
  customer = season.first_customer()
  season.shop.fit(customer, 0)
  _ = season.pass_night()
  if customer.tardy { season.shop.rush(0) }
  season.shop.alter(0, :dye(:green))
  worn = season.past[0].looks.first_where(look => look.wearer == customer)
  expect worn is some(look) and "{look.outfit}" == "black tophat"
}

test "the morning after, a piece is in the laundry, unless its wearer is tardy" (seed: u8) {
  var season = Season.new(seed)
  while season.tonight != :opera { _ = season.pass_night() }
  customer = season.first_customer()
  season.shop.fit(customer, 0)
  _ = season.pass_night()
  expected: Place = if customer.tardy { :out(customer, 14) } else { :laundry(14) }
  expect season.shop.pieces[0].place == expected
}

test "a party sends out every customer's pieces, and no others" (seed: u8) {
  var season = Season.new(seed)
  while season.tonight != :grand { _ = season.pass_night() }
  customers = season.customers_at(:grand).map(guest => guest.person)

  // The first five pieces are for the head, and the 9th and 12th for the back and the body.
  for at, customer in customers { season.shop.fit(customer, at) }
  for at in [8, 11] { season.shop.fit(customers[0], at) }
  _ = season.pass_night()
  for at, piece in season.shop.pieces {
    if customers.get(if at is 8 | 11 { 0 } else { at }) is some(wearer) {
      expect piece.place == :out(wearer, if wearer.tardy { 29 } else { 27 })
    } else {
      expect piece.place == :rack
    }
  }
}

test "the column's best look adds to the shop's renown, and the fee goes in the till" {
  var season = Season.new(1)
  season.guests = [
    Guest { person: :kit, party: :supper, wish: :disguise(:ghost), from_rival: none },
  ]

  // These are the white hood, veil and robe.
  for at in [2, 7, 13] { season.shop.fit(:kit, at) }
  expect season.pass_night()
    == [Receipt { customer: :kit, verdict: :pleased, crowns: 9, renown: 3 }]
  expect season.renown == 3 and season.shop.crowns == opening_crowns + 9
}

test "renown brings an extra customer to each party" {
  var season = Season.new(1)
  _ = season.pass_night()
  season.renown = renown_for_extra_custom(2) + 2 * Party.regatta.customers
  _ = season.pass_night()
  expect season.customers_at(:opera).size == Party.opera.customers + 1
}

test "the fashion follows last week's column, however much was praised before" {
  var season = Season.new(1)
  while season.tonight != :grotto { _ = season.pass_night() }
  cat = Look { wearer: :ada, outfit: outfit(:blue, [:ears, :whiskers, :tail], :lace) }
  ghost = Look { wearer: :kit, outfit: outfit(:white, [:hood, :veil, :robe]) }

  // The cat is praised on five evenings of the first two weeks, and the ghost on one of the third.
  season.fashion = Fashion {}
  season.guests = []
  season.past = Party.all[..6].map(party => {
    look = if party == :rogues { ghost } else { cat }
    Evening { party, looks: [look], praised: [look] }
  })

  _ = season.pass_night()
  expect season.fashion == Fashion { disguise: :ghost, color: :white }
}

test "last week's looks and the new fashion reach the bookings" {
  var wishes = List<Wish>()
  for seed in 0..10 {
    var season = Season.new(seed)
    while not season.is_over {
      wishes.extend(season.customers_at(season.tonight).map(guest => guest.wish))
      _ = season.pass_night()
    }
  }

  for source in Source.all {
    expect wishes.any(wish => wish is :imitate(memory) and memory.source == source)
  }

  expect wishes.any(wish => wish is :color(_)) and wishes.any(wish => wish is :trim(_))
  expect wishes.has(:novelty)
}

test "gossip is paid for once for each party" {
  var season = Season.new(1)
  for _ in 0..2 { season.buy_gossip() }
  expect season.has_gossip and season.shop.crowns == opening_crowns - gossip_price
  _ = season.pass_night()
  expect not season.has_gossip
}

test "of two promises that can't both be kept, the second is refused" {
  var season = Season.new(1)
  while season.tonight != :opera { _ = season.pass_night() }
  season.fit(:ada, 0)
  season.reserve(:kit, :garden, 8)
  before = season.shop
  expect season.reserve(:kit, :garden, 0) fails reservations.Clash { at: 0, .. }
  expect season.fit(:ada, 8) fails reservations.Clash { at: 8, .. }
  expect season.shop == before
}
