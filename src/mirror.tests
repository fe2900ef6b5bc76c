import random
import ./helpers { buy_outfit, dressed, flat, outfit }
import ./memory { Source }
import ./town { Person }
import ./wishes { Wish }

test "the mirror judges the pieces, and not the request" {
  var season = Season.new(1)
  guest = Guest { ..season.customers_at(:supper)[0], wish: :disguise(:vampire) }
  expect dressed(edit season, guest, [4, 9]).contains("Looks like half a bat. WISH NOT MET.")
  expect dressed(edit season, guest, [7, 12, 17]).contains("a black vampire. Wish granted.")
}

test "a request for a disguise lists its signs" {
  guest = Guest { person: :ada, party: :supper, wish: :disguise(:cat), from_rival: none }
  expect flat(request(guest)).ends_with("Three of: ears, whiskers, tail, leotard, mostly gold.")
}

test "a request for a color or a trim names the one that will grant it" {
  guest = Guest { person: :cora, party: :seance, wish: :color(:blue), from_rival: none }
  expect plea(guest) == "\"The column says blue. Any disguise, so long as it's blue.\""
  expect plea(Guest { ..guest, wish: :trim(:sequins) })
    == "\"Everyone is in sequins now. Any disguise, with two pieces sequined.\""
}

test "a request warns of just the customers who return things late" {
  person = each(Person.all)
  guest = Guest { person, party: :seance, wish: :novelty, from_rival: none }
  expect flat(request(guest)).contains("returns things late") == person.tardy
}

test "the mirror says how near an outfit comes to a remembered one" {
  var season = Season.new(1)
  model = Look { wearer: :kit, outfit: outfit(:gold, [:cape]) }
  wish = Wish.imitate(Memory { look: model, party: :supper, source: :read })
  text = dressed(edit season, Guest { ..season.customers_at(:supper)[0], wish }, [9])
  expect text.contains("I read about Kit the groom's look")
    and text.contains("granted: 60% like it")
}

test "the mirror allows for what the customer has seen" {
  var season = Season.new(1)
  _ = season.pass_night()
  season.shop.earn(100)
  witness = season.past[0].looks[0].wearer
  seen = season.past[0].looks[1]
  guest = Guest { person: witness, party: :regatta, wish: :novelty, from_rival: none }
  buy_outfit(edit season, guest, seen.outfit.garments())
  text = dressed(edit season, guest, [])
  expect recognize(seen.outfit) is :whole(_)
  expect text.contains(
    "WISH NOT MET: it's 100% like {seen.wearer.title}'s look from the Lamplighters' Supper"
  )
  expect text.contains("seen it before -2")
}

test "a request for a copy gives the pieces, and how the customer knows of them" {
  (how, verb) = each((Source.saw, "saw"), (Source.read, "read about"))
  model = Look { wearer: :kit, outfit: outfit(:gold, [:cape, :wand]) }
  wish = Wish.imitate(Memory { look: model, party: :supper, source: how })
  expect flat(request(Guest { person: :ada, party: :seance, wish, from_rival: none })).ends_with(
    "I {verb} Kit the groom's look from the Lamplighters' Supper, and I must have it\": gold cape, gold wand."
  )
}

fn figure_after(label: Str, text: Str) -> Int? {
  rest = try text.cut_text(label).1
  rest.cut(' ').0.trim_chars(ascii_set(":.")).to_int()
}

// The customers wear looks from earlier parties, so that part of each room remembers them.
test "the style in the mirror is the style on the night" (seed: Int) {
  var season = Season.new(seed), rng = random.new(seed)
  season.shop.earn(10_000)
  _ = season.pass_night()
  while season.tonight.week() <= 2 {
    var forecasts = Map<Look, Text>()
    for guest in season.customers_at(season.tonight) {
      seen = season.past.flat_map(evening => copy evening.looks)
      look = Look { ..seen[rng.below(seen.size)], wearer: guest.person }
      buy_outfit(edit season, guest, look.outfit.garments())

      // The player might say `party anyway` at this point.
      text = flat(reflection(season, guest))
      if_held_now = figure_after("stay home, it will be ", text) else figure_after("Style ", text)
      expect if_held_now == season.room().style_of(look, season.past)
      forecasts[look] = text
    }

    for look, forecast in forecasts {
      expect figure_after("Style ", forecast) == season.room().style_of(look, season.past)
    }

    _ = season.pass_night()
  }
}

test "a reserved look is stale if half of its own party's guests remember it so far" (seed: u8) {
  var season = Season.new(seed)
  season.shop.earn(10_000)
  for _ in 0..2 { _ = season.pass_night() }
  guest = season.customers_at(:garden)[0]
  for seen in season.past[1].looks {
    var draft = copy season
    buy_outfit(edit draft, guest, seen.outfit.garments())

    reminded = season.guests_at(:garden).filter(other => {
      memory.remembers_twin(other.person, season.past, seen.outfit)
    })

    text = flat(reflection(draft, guest))
    expect text.contains("seen it before") == (reminded.has(guest) or reminded.size >= 4)
    expect text.contains("Earlier parties may change it.")
  }
}
