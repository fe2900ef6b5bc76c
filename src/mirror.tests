import random
import ./garments { Garment, Trim }
import ./helpers { buy_outfit, flat, outfit }
import ./memory { Source }
import ./town { Person }
import ./wishes { Wish }

// The numbers are those on the rack.
fn dressed(edit season: Season, guest: Guest, numbers: [Size]) -> Text {
  for number in numbers { season.shop.fit(guest.person, number - 1) }
  flat(reflection(season, guest))
}

test "the mirror judges the pieces, and not the request" {
  var season = Season.new(1)
  guest = Guest { ..season.customers_at(:supper)[0], wish: :disguise(:vampire) }
  expect dressed(edit season, guest, [4, 9]).contains("Looks like half a bat. WISH NOT MET.")
  expect dressed(edit season, guest, [7, 12, 17]).contains("a black vampire. Wish granted.")
}

test "the mirror warns of a twin among the player's own customers" {
  var season = Season.new(1)
  customers = season.customers_at(:supper)
  expect not dressed(edit season, customers[0], [9]).contains("TWINS")
  expect dressed(edit season, customers[1], [10]).contains("Close, but safe: 60% like")
  season.shop.alter(9, :dye(:black))
  expect dressed(edit season, customers[1], [10])
    .contains("TWINS! 100% like {customers[0].person.title}.")
}

test "a twin from Grimsby's is only a rumor until the player buys gossip" (seed: u8) {
  var season = Season.new(seed)
  season.shop.earn(100)
  guest = season.customers_at(:supper)[0]
  other = season.guests_at(:supper)[2]
  theirs = other.from_rival else panic("the supper has two customers")
  buy_outfit(edit season, guest, theirs.garments())
  rumor = dressed(edit season, guest, [])
  expect rumor.contains("Careful: {other.person.title}") and not rumor.contains("TWINS")
  season.buy_gossip()
  expect dressed(edit season, guest, []).contains("TWINS! 100% like {other.person.title}.")
}

test "a request for a disguise lists its signs" {
  guest = Guest { person: :ada, party: :supper, wish: :disguise(:cat), from_rival: none }
  expect flat(request(guest)).ends_with("Three of: ears, whiskers, tail, leotard, mostly gold.")
}

test "a request for a color or a trim names the one that will grant it" {
  guest = Guest { person: :cora, party: :seance, wish: :color(:blue), from_rival: none }
  expect plea(guest) == "\"The column says blue. Any disguise, so long as it's blue.\""
  expect plea(Guest { ..guest, wish: :trim(:sequins) })
    == "\"Everyone is in sequins now. Any disguise, with two pieces sequined.\""
}

test "a request warns of just the customers who return things late" {
  person = each(Person.all)
  guest = Guest { person, party: :seance, wish: :novelty, from_rival: none }
  expect flat(request(guest)).contains("returns things late") == person.tardy
}

test "the mirror's alarm begins where twins do" {
  (trim, warning) = each((Trim.plain, "TWINS! 70% like"), (Trim.lace, "Close, but safe: 68% like"))
  var season = Season.new(1)
  season.shop.earn(100)
  customers = season.customers_at(:supper)
  var near_copy = outfit(:black, [:hood, :veil, :wings, :gown])
  near_copy.put_on(Garment { kind: :wand, color: :black, trim })
  for at, worn in [near_copy, outfit(:black, [:tophat, :fangs, :cape, :gown, :wand])] {
    buy_outfit(edit season, customers[at], worn.garments())
  }

  expect flat(reflection(season, customers[0])).contains("{warning} {customers[1].person.title}.")
}

test "the mirror says how near an outfit comes to a remembered one" {
  var season = Season.new(1)
  model = Look { wearer: :kit, outfit: outfit(:gold, [:cape]) }
  wish = Wish.imitate(Memory { look: model, party: :supper, source: :read })
  text = dressed(edit season, Guest { ..season.customers_at(:supper)[0], wish }, [9])
  expect text.contains("I read about Kit the groom's look")
    and text.contains("granted: 60% like it")
}

test "without gossip, the mirror tells only what a glance would, even of a twin" {
  var unnoticed_twins = 0
  for seed in 0..20 {
    var season = Season.new(seed)
    season.shop.earn(100)
    guest = season.customers_at(:supper)[0]
    other = season.guests_at(:supper)[2]
    theirs = other.from_rival else panic("the supper has two customers")
    buy_outfit(edit season, guest, theirs.garments())

    // The customer tries that same outfit with each piece from the rack in turn.
    for number in 1..=18 {
      var draft = copy season
      text = dressed(edit draft, guest, [number])
      ours = draft.shop.fitting(guest.person)
      is_warned = text.contains("Careful: {other.person.title}")
      expect is_warned == (recognize(ours) == recognize(theirs)) and not text.contains("% like")
      if are_twins(ours, theirs) and not is_warned { unnoticed_twins += 1 }
    }
  }

  expect unnoticed_twins > 0
}

test "the mirror allows for what the customer has seen" {
  var season = Season.new(1)
  _ = season.pass_night()
  season.shop.earn(100)
  witness = season.past[0].looks[0].wearer
  seen = season.past[0].looks[1]
  guest = Guest { person: witness, party: :regatta, wish: :novelty, from_rival: none }
  buy_outfit(edit season, guest, seen.outfit.garments())
  text = dressed(edit season, guest, [])
  expect recognize(seen.outfit) is :whole(_)
  expect text.contains(
    "WISH NOT MET: it's 100% like {seen.wearer.title}'s look from the Lamplighters' Supper"
  )
  expect text.contains("seen it before -2")
}

test "a request for a copy gives the pieces, and how the customer knows of them" {
  (how, verb) = each((Source.saw, "saw"), (Source.read, "read about"))
  model = Look { wearer: :kit, outfit: outfit(:gold, [:cape, :wand]) }
  wish = Wish.imitate(Memory { look: model, party: :supper, source: how })
  expect flat(request(Guest { person: :ada, party: :seance, wish, from_rival: none })).ends_with(
    "I {verb} Kit the groom's look from the Lamplighters' Supper, and I must have it\": gold cape, gold wand."
  )
}

fn figure_after(label: Str, text: Str) -> Int? {
  rest = try text.cut_text(label).1
  rest.cut(' ').0.trim_chars(ascii_set(":.")).to_int()
}

// The customers wear looks from earlier parties, so that part of each room remembers them.
test "the style in the mirror is the style on the night" (seed: Int) {
  var season = Season.new(seed), rng = random.new(seed)
  season.shop.earn(10_000)
  _ = season.pass_night()
  while season.tonight.week() <= 2 {
    var forecasts = Map<Look, Text>()
    for guest in season.customers_at(season.tonight) {
      seen = season.past.flat_map(evening => copy evening.looks)
      look = Look { ..seen[rng.below(seen.size)], wearer: guest.person }
      buy_outfit(edit season, guest, look.outfit.garments())

      // The player might say `party anyway` at this point.
      text = flat(reflection(season, guest))
      if_held_now = figure_after("stay home, it will be ", text) else figure_after("Style ", text)
      expect if_held_now == season.room().style_of(look, season.past)
      forecasts[look] = text
    }

    for look, forecast in forecasts {
      expect figure_after("Style ", forecast) == season.room().style_of(look, season.past)
    }

    _ = season.pass_night()
  }
}

test "the mirror says nothing of Grimsby's before the day, even after gossip" (seed: u8) {
  var season = Season.new(seed)
  season.shop.earn(100)
  guest = season.customers_at(:regatta)[0]
  other = season.guests_at(each(Party.supper, Party.regatta))[3]
  theirs = other.from_rival else panic("neither party has four customers")
  buy_outfit(edit season, guest, theirs.garments())

  text = flat(reflection(season, guest))
  expect not text.contains("Careful") and not text.contains("% like")
  season.buy_gossip()
  expect flat(reflection(season, guest)) == text
}

test "a reserved look is stale if half of its own party's guests remember it so far" (seed: u8) {
  var season = Season.new(seed)
  season.shop.earn(10_000)
  for _ in 0..2 { _ = season.pass_night() }
  guest = season.customers_at(:garden)[0]
  for seen in season.past[1].looks {
    var draft = copy season
    buy_outfit(edit draft, guest, seen.outfit.garments())

    reminded = season.guests_at(:garden).filter(other => {
      memory.reminder(other.person, season.past, seen.outfit) is not none
    })

    text = flat(reflection(draft, guest))
    expect text.contains("seen it before") == (reminded.has(guest) or reminded.size >= 4)
    expect text.contains("Earlier parties may change it.")
  }
}
