import ./helpers { flat, outfit }
import ./wishes { Wish }

// The numbers are those on the rack.
fn dressed(edit season: Season, guest: Guest, numbers: [Size]) -> Text {
  for number in numbers { season.shop.fit(guest.person, number - 1) }
  flat(reflection(season, guest))
}

test "the mirror judges the pieces, and not the request" {
  var season = Season.new(1)
  guest = Guest { ..season.customers_at(:supper)[0], wish: :disguise(:vampire) }
  expect dressed(edit season, guest, [4, 9]).contains("Looks like half a bat. WISH NOT MET.")
  expect dressed(edit season, guest, [7, 12, 17]).contains("a black vampire. Wish granted.")
}

test "the mirror warns of a twin among the player's own customers" {
  var season = Season.new(1)
  customers = season.customers_at(:supper)
  expect not dressed(edit season, customers[0], [9]).contains("TWINS")
  expect dressed(edit season, customers[1], [10]).contains("Close, but safe: 60% like")
  season.shop.alter(9, :dye(:black))
  expect dressed(edit season, customers[1], [10])
    .contains("TWINS! 100% like {customers[0].person.title}.")
}

test "a twin from Grimsby's is only a rumor until the player buys gossip" (seed: u8) {
  var season = Season.new(seed)
  season.shop.earn(100)
  guest = season.customers_at(:supper)[0]
  other = season.guests_at(:supper)[2]
  theirs = other.from_rival else panic("the supper has two customers")
  for garment in theirs.garments() { season.shop.fit(guest.person, season.shop.buy(garment)) }
  rumor = dressed(edit season, guest, [])
  expect rumor.contains("Careful: {other.person.title}") and not rumor.contains("TWINS")
  season.buy_gossip()
  expect dressed(edit season, guest, []).contains("TWINS! 100% like {other.person.title}.")
}

test "a request for a disguise lists its signs" {
  guest = Guest { person: :ada, party: :supper, wish: :disguise(:cat), from_rival: none }
  expect flat(request(guest)).ends_with("Three of: ears, whiskers, tail, leotard, mostly gold.")
}

test "the mirror says how near an outfit comes to a remembered one" {
  var season = Season.new(1)
  model = Look { wearer: :kit, outfit: outfit(:gold, [:cape]) }
  wish = Wish.imitate(Memory { look: model, party: :supper, source: :read })
  text = dressed(edit season, Guest { ..season.customers_at(:supper)[0], wish }, [9])
  expect text.contains("I read about Kit the groom's look")
    and text.contains("granted: 60% like it")
}
