// Plays seasons of random commands, and checks the rules against records kept here. The figures
// come from the handbook's words, and not from the code.
import random { Rng }
import ../game { Game }
import ../garments { Color, Garment, Kind, Outfit, Trim }
import ../guests { Guest }
import ../helpers { ask, paragraphs, pick, say, till }
import ../memory { Look, Memory, memories }
import ../page { Page, in_prose }
import ../season { Season }
import ../town { Party, Person }

type Ledger {
  back_on: Map<Int, Int> = Map(),  // the day on which each rented piece is returned
  rushed: Set<Int> = Set(),
  known: Set<(Person, Memory)> = Set(),
  printed: List<(Party, Look)> = [],  // the praised looks, in the order of their notices
  rentals: Int = 0,
}

fn random_line(season: Season, edit rng: Rng) -> Text {
  name = pick(season.customers_at(season.tonight), edit rng).person.name
  number = 1 + rng.below(season.shop.pieces.size + 1)
  color = pick(Color.all, edit rng).name
  kind = pick(Kind.all, edit rng).name
  match rng.below(30) {
    0 => "buy {color} {kind} for {name}"
    1 => "dye {number} {color}"
    2 => "trim {number} {pick(Trim.all, edit rng).name}"
    3 => "recut {number} {kind}"
    4 => "undress {name} {number}"
    5 => pick(["tonight", "week", "rack", "gossip", "who {name}"], edit rng)
    6..=10 => "rush {number}"
    else => "dress {name} {number}"
  }
}

// Before a party: each piece that's about to go out has come back, and been cleaned since.
fn Ledger.check_rentals(edit self, season: Season) {
  today = season.tonight.day
  for at, piece in season.shop.pieces {
    :fitted(person) = piece.place else continue
    if @back_on.get(at) is some(back) {
      expect back <= today and (back + 2 <= today or @rushed.has(at))
    }

    @back_on[at] = today + if person.tardy { 3 } else { 1 }
    _ = @rushed.swap_remove(at)
    @rentals += 1
  }
}

// After a party: customers wore the pieces fitted to them, people know just what they saw or what
// the column printed, and the new wishes copy known looks.
fn Ledger.check_evening(edit self, before: Season, after: Season, column: Page) {
  evening = after.past[after.past.size - 1]
  for guest in before.customers_at(before.tonight) {
    fitted = before.shop.pieces.filter(piece => piece.place == :fitted(guest.person))
    worn = evening.looks.first_where(look => look.wearer == guest.person)?.outfit else Outfit.of([])
    expect Set.of(worn.garments()) == Set.of(fitted.map(piece => piece.garment))
  }

  for person in Person.all {
    was_there = evening.looks.any(look => look.wearer == person)
    for look in evening.looks {
      if was_there {
        @known.add((person, Memory { look, party: before.tonight, source: :saw }))
      } else if person.reads and describes(column, look) {
        @known.add((person, Memory { look, party: before.tonight, source: :read }))
      }
    }
  }

  for item in paragraphs(column) {
    for look in evening.looks {
      if describes(Page.of(item), look) { @printed.push((before.tonight, look)) }
    }
  }

  expect @known
    == Set.of(Person.all.flat_map(person => memories(person, after.past).map(one => (person, one))))
  for guest in after.guests {
    if guest.wish is :imitate(memory) { expect @known.has((guest.person, memory)) }
  }
}

// Whether the column, as it was printed, gives this look piece by piece.
fn describes(column: Page, look: Look) -> Bool {
  paragraphs(column).any(item => {
    item.contains("to {look.wearer.title}, ") and item.contains(": {look.outfit}.")
  })
}

type Pitch = taken | no_customer | not_praised | own_look | unheard_of | already_wanted | too_dear

fn Ledger.latest_praise(self, model: Person, tonight: Party) -> (Party, Look)? {
  @printed.last_where(
    ((party, look)) => party.week() + 1 == tonight.week() and look.wearer == model
  )
}

// Those of tonight's customers for whom only the till could stand in the way.
fn Ledger.takers(self, season: Season, model: Person) -> Text {
  var names = List<Text>()
  for guest in season.customers_at(season.tonight) {
    var guests = copy season.guests
    if @pitch(season, guest.person, model, edit guests) is :taken | :too_dear {
      names.push(guest.person.title)
    }
  }

  if names.is_empty() { "nobody tonight" } else { in_prose(names) }
}

// `suggest` lists what last week's columns printed, less the looks whose wearers had later praise.
fn Ledger.check_offers(self, edit game: Game) {
  entries = @printed
    .filter(notice => @latest_praise(notice.1.wearer, game.season.tonight) == notice)
    .map(((party, look)) => {
      takers = @takers(game.season, look.wearer)
      "{look.wearer.title}, at {party.title}: {look.outfit} Can be suggested to {takers}."
    })

  page = say(edit game, "suggest")
  if entries.is_empty() {
    expect page.starts_with("There's nothing to suggest")
  } else {
    expect page.ends_with("= {entries.join(" ")}")
  }
}

// Changes the customer's request in `guests` as the suggestion should, or says why it's refused.
fn Ledger.pitch(
  self,
  season: Season,
  name: Person,
  model: Person,
  edit guests: List<Guest>,
) -> Pitch {
  at = guests.find_where(
    one => one.person == name and one.party == season.tonight and one.is_customer()
  ) else return :no_customer
  (party, look) = @latest_praise(model, season.tonight) else return :not_praised
  if name == model { return :own_look }
  seen = Memory { look, party, source: :saw }
  memory = if @known.has((name, seen)) { seen } else { Memory { look, party, source: :read } }
  if not @known.has((name, memory)) { return :unheard_of }
  if guests[at].wish == :imitate(memory) { return :already_wanted }
  if season.shop.crowns < 2 { return :too_dear }
  guests[at].wish = :imitate(memory)
  :taken
}

// Most suggestions name a customer and someone who was praised lately, so that many are taken.
fn Ledger.check_suggestion(self, edit game: Game, edit rng: Rng) -> Pitch {
  before = copy game.season
  customers = before.customers_at(before.tonight).map(guest => guest.person)
  stars = @printed.last_items(8).map(notice => notice.1.wearer)
  name = pick(customers + [pick(Person.all, edit rng)], edit rng)
  model = pick(stars + [pick(Person.all, edit rng)], edit rng)

  var guests = copy before.guests
  outcome = @pitch(before, name, model, edit guests)
  page = ask(edit game, "suggest {name.name} {model.name}")
  expect page.lines.all(row => row.size < 80)
  expect game.season.guests == guests and game.season.shop.pieces == before.shop.pieces
  expect till(game) == before.shop.crowns - if outcome == :taken { 2 } else { 0 }
  outcome
}

// Returns how each suggestion went.
fn audited_season(seed: Int, suggests: Bool = false) -> List<Pitch> {
  var game = Game.new(seed), ledger = Ledger {}, rng = random.new(seed), pitches = List<Pitch>()
  for _ in Party.all {
    ledger.check_offers(edit game)
    for _ in 0..60 {
      if suggests and rng.below(6) == 0 {
        ledger.check_offers(edit game)
        pitches.push(ledger.check_suggestion(edit game, edit rng))
      }

      line = random_line(game.season, edit rng)
      had = till(game)
      page = ask(edit game, line)
      expect page.lines.all(row => row.size < 80)
      if line.strip_prefix("rush ")?.to_int() is some(number) and till(game) < had {
        ledger.rushed.add(number - 1)
      }
    }

    before = copy game.season
    ledger.check_rentals(before)
    report = ask(edit game, "party anyway")
    expect report.lines.all(row => row.size < 80)
    column = ask(edit game, "column")
    ledger.check_evening(before, game.season, column)
  }

  expect game.is_finished() and ledger.rentals > 2 * game.season.shop.pieces.size
  pitches
}

test "no run of commands breaks the rules" { _ = audited_season(each(0..40)) }

test "suggestions agree with the printed columns, and are taken or refused in every way" {
  set_time_limit(120s)
  pitches = List.filled_by(20, seed => audited_season(seed, suggests: true)).flat_map(all => all)
  expect Pitch.all.all(outcome => pitches.count(pitch => pitch == outcome) >= 20)
}
