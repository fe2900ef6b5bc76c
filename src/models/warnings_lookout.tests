// Plays random commands that often make twins, and reads every customer's mirror after each one.
// Whatever the command, its own answer has to tell of each new twin, and of no more than the
// mirrors show. This goes by the printed text alone.
import random { Rng }
import ../game { Game }
import ../guests { Guest }
import ../helpers { ask, pick }
import ../page { Page }
import ../season { Season }
import ../town { Party, Person, weekday }

// How a command names the customer.
fn address(season: Season, guest: Guest) -> Text {
  if guest.party == season.tonight { return guest.person.name }
  "{guest.person.name} {weekday(guest.party.day)}"
}

fn warnings_in(lines: [Text]) -> List<Text> {
  lines
    .filter(line => line.contains("TWINS!") or line.contains("Close, but safe"))
    .map(line => "{line.trim()}")
}

fn lookalike(warning: Str) -> Person {
  Person.all.first_where(person => warning.ends_with("% like {person.title}."))
    else panic("a warning ends with a name")
}

data Mirror { guest: Guest, page: Page }

fn Mirror.warnings(self) -> List<Text> { warnings_in(@page.lines) }

fn Mirror.twins(self) -> List<Text> { @warnings().filter(line => line.starts_with("TWINS!")) }

// The mirror's warning, as it's given when the customer has lost a piece.
fn Mirror.as_left(self, warning: Str) -> Text {
  warning.replace("TWINS! ", "TWINS! {@guest.person.title} is left ")
}

// The warnings under the answer's "Reserved for" line about this customer, if it has one.
fn Mirror.under_reservation(self, answer: Page) -> List<Text>? {
  paragraph = try answer.lines
    .split_where(line => line.is_empty())
    .first_where(lines => lines[0].starts_with("Reserved for {@guest.name_and_day()}."))
  warnings_in(paragraph)
}

fn Mirror.is_echoed(self, warning: Text, answer: Page) -> Bool {
  "{answer}".contains("{@page}")
    or answer.lines.has(@as_left(warning))
    or (@under_reservation(answer) is some(warnings) and warnings.has(warning))
}

fn read_mirrors(edit game: Game) -> List<Mirror> {
  season = copy game.season
  season.guests
    .filter(guest => guest.is_customer() and guest.party.day >= season.tonight.day)
    .map(guest => Mirror { guest, page: ask(edit game, "mirror {address(season, guest)}") })
}

// Each pair is there both ways round, since a warning about either twin names the two.
fn twins_where(
  mirrors: [Mirror],
  counts: fn(Mirror, Text) -> Bool,
) -> Set<(Party, Person, Person)> {
  var pairs = Set<(Party, Person, Person)>()
  for mirror in mirrors {
    for warning in mirror.twins() {
      if not counts(mirror, warning) { continue }
      pairs.add((mirror.guest.party, mirror.guest.person, lookalike(warning)))
      pairs.add((mirror.guest.party, lookalike(warning), mirror.guest.person))
    }
  }

  pairs
}

// The answer only has the mirrors' warnings, and those keep Grimsby's secrets.
fn check_discretion(answer: Page, mirrors: [Mirror], season: Season) {
  var allowed = Set<Text>()
  for mirror in mirrors {
    party = mirror.guest.party
    for warning in mirror.warnings() {
      expect (party == season.tonight and season.has_gossip)
        or season.customers_at(party).any(guest => guest.person == lookalike(warning))
      if mirror.is_echoed(warning, answer) { allowed.extend([warning, mirror.as_left(warning)]) }
    }
  }

  for warning in warnings_in(answer.lines) { expect allowed.has(warning) }
}

// The warnings are all there, old twins too. Those about customers who lost a piece come just
// before the mirror, by each customer's first notice and then in the order of their own mirror.
fn check_layout(answer: Page, mirrors: [Mirror]) {
  for mirror in mirrors {
    if mirror.under_reservation(answer) is some(warnings) { expect warnings == mirror.warnings() }
  }

  if not answer.lines[0].starts_with("You take piece") { return }
  taker = mirrors.first_where(mirror => "{answer}".ends_with("{mirror.page}"))
    else panic("the answer ends with a mirror")
  var twins = List<Text>()
  for line in answer.lines {
    loser = mirrors.first_where(mirror => {
      mirror.guest.party == taker.guest.party
        and line.contains("back from {mirror.guest.person.title}")
    }) else continue

    for warning in loser.twins() { twins.push_unique(loser.as_left(warning)) }
  }

  expect "{answer}".ends_with("{twins.join("\n")}\n\n{taker.page}")
  expect warnings_in(answer.lines) == twins + taker.warnings()
}

fn verbs_for(season: Season, party: Party) -> (Text, Text) {
  if party == season.tonight { ("dress", "undress") } else { ("reserve", "release") }
}

// Gives two customers a mask each, and then does away with something that sets them apart.
fn close_in(season: Season, party: Party, masks: [Int], edit rng: Rng) -> List<Text> {
  (give, remove) = verbs_for(season, party)
  names = rng.sample(season.customers_at(party), 3).map(guest => address(season, guest))
  [mine, theirs] = rng.sample(masks, 2) else panic("the rack has three masks")
  model = season.shop.pieces[theirs - 1].garment
  extra = 9 + rng.below(10)

  var lines: List<Text> = ["{remove} {names[0]}", "{give} {names[0]} {mine}"]
  lines.extend(["{remove} {names[1]}", "{give} {names[1]} {theirs}"])
  match rng.below(4) {
    0 => lines.push("dye {mine} {model.color.name}")
    1 => lines.push("recut {mine} {model.kind.name}")
    2 => lines.extend(["{give} {names[0]} {extra}", "{remove} {names[0]} {extra}"])
    else => lines.extend(["{give} {names[0]} {extra}", "{give} {names[names.size - 1]} {extra}"])
  }

  lines
}

// Small outfits in two colors are often twins, or one piece away from it.
fn random_lines(season: Season, customers: [Guest], edit rng: Rng) -> List<Text> {
  guest = pick(customers, edit rng)
  name = address(season, guest)
  is_tonight = guest.party == season.tonight
  (give, remove) = verbs_for(season, guest.party)
  color = pick(["black", "white"], edit rng)

  every_number = List.filled_by(season.shop.pieces.size, at => at + 1)
  masks = every_number.filter(one => season.shop.pieces[one - 1].garment.kind.slot == :face)
  mask = pick(masks, edit rng)
  in_use = [mask] + every_number.filter(one => {
    piece = season.shop.pieces[one - 1]
    if is_tonight { piece.place is :fitted(_) } else { piece.reserved.has(guest.party) }
  })

  number = pick(in_use, edit rng)
  match rng.below(30) {
    0..=2 => ["buy {color} domino for {name}"]
    3 => ["dye {mask} {color}"]
    4 => ["trim {number} {pick(["plain", "lace"], edit rng)}"]
    5 => ["recut {mask} {pick(["domino", "veil"], edit rng)}"]
    6 => ["rush {mask}"]
    7 => ["suggest {name} {pick(Person.all, edit rng).name}"]
    8 => ["gossip"]
    9 => {
      // The rack's nearest thing to an outfit from Grimsby's.
      model = pick(season.guests_at(guest.party).filter_map(other => other.from_rival), edit rng)
      model.garments().map(worn => {
        at = season.shop.pieces.find_where(piece => piece.garment.kind == worn.kind)
          else return "buy {worn.color.name} {worn.kind.name} for {name}"
        "{give} {name} {at + 1}"
      })
    }
    10..=14 => close_in(season, guest.party, masks, edit rng)
    15 => ["{remove} {name} {number}"]
    16..=19 => ["{give} {name} {pick(every_number, edit rng)}"]
    20..=22 => ["{give} {name} {mask}"]
    23..=25 => ["{give} {name} {number} {pick(in_use, edit rng)}"]
    else => ["{give} {name} {number}"]
  }
}

// Plays the first two weeks, and returns each command that made twins, with its answer.
fn watched_season(seed: Int) -> List<Text> {
  var game = Game.new(seed), rng = random.new(seed), culprits = List<Text>()
  var before = read_mirrors(edit game)
  for turn in 1..=100 {
    lines: List<Text> = if turn % 20 == 0 {
      ["party anyway"]
    } else {
      random_lines(game.season, before.map(mirror => mirror.guest), edit rng)
    }

    for line in lines {
      answer = ask(edit game, line)
      after = read_mirrors(edit game)
      made = twins_where(after, (_, _) => true).difference(twins_where(before, (_, _) => true))
      told = twins_where(after, (mirror, warning) => mirror.is_echoed(warning, answer))
      expect (line, made.difference(told).keys()) == (line, [])
      check_discretion(answer, after, game.season)
      check_layout(answer, after)
      expect answer.lines.all(row => row.size < 80)

      if not made.is_empty() { culprits.push("{line}: {answer}") }
      before = after
    }
  }

  culprits
}

test "a command that makes twins says so, and gives away nothing from Grimsby's" (seed: Int) {
  _ = watched_season(seed)
}

test "the watched seasons make twins with each kind of order" {
  set_time_limit(120s)
  culprits = List.filled_by(30, seed => watched_season(seed)).flat_map(all => all)
  for (verb, words) in [
    ("dress", " is left "),
    ("reserve", " is left 100%"),
    ("undress", "Wearing"),
    ("release", "Reserved for"),
    ("buy", "Wearing"),
    ("buy", "Reserved for"),
    ("dye", "\nReserved for"),
    ("recut", "\nReserved for"),
    ("gossip", "Wearing"),
  ] {
    expect culprits.any(culprit => culprit.starts_with(verb) and culprit.contains(words))
  }
}
