// Plays seasons of random commands, and checks renting, wearing and remembering against records
// kept here. The figures come from the handbook's words, and not from the code.
import random { Rng }
import ../game { Game }
import ../garments { Color, Kind, Outfit, Trim }
import ../helpers { ask, paragraphs, pick, till }
import ../memory { Look, Memory, memories }
import ../page { Page }
import ../season { Season }
import ../town { Party, Person }

pub type Ledger {
  back_on: Map<Int, Int> = Map(),  // the day on which each rented piece is returned
  rushed: Set<Int> = Set(),
  pub readonly known: Set<(Person, Memory)> = Set(),
  rentals: Int = 0,
}

pub fn Ledger.new() -> Ledger { Ledger {} }

fn random_line(season: Season, edit rng: Rng) -> Text {
  name = pick(season.customers_at(season.tonight), edit rng).person.name
  number = 1 + rng.below(season.shop.pieces.size + 1)
  color = pick(Color.all, edit rng).name
  kind = pick(Kind.all, edit rng).name
  match rng.below(30) {
    0 => "buy {color} {kind} for {name}"
    1 => "dye {number} {color}"
    2 => "trim {number} {pick(Trim.all, edit rng).name}"
    3 => "recut {number} {kind}"
    4 => "undress {name} {number}"
    5 => pick(["tonight", "week", "rack", "gossip", "who {name}"], edit rng)
    6..=10 => "rush {number}"
    else => "dress {name} {number}"
  }
}

// Before a party: each piece that's about to go out has come back, and been cleaned since.
fn Ledger.check_rentals(edit self, season: Season) {
  today = season.tonight.day
  for at, piece in season.shop.pieces {
    :fitted(person) = piece.place else continue
    if @back_on.get(at) is some(back) {
      expect back <= today and (back + 2 <= today or @rushed.has(at))
    }

    @back_on[at] = today + if person.tardy { 3 } else { 1 }
    _ = @rushed.swap_remove(at)
    @rentals += 1
  }
}

// After a party: customers wore the pieces fitted to them, people know just what they saw or what
// the column printed, and the new wishes copy known looks.
fn Ledger.check_evening(edit self, before: Season, after: Season, column: Page) {
  evening = after.past[after.past.size - 1]
  for guest in before.customers_at(before.tonight) {
    fitted = before.shop.pieces.filter(piece => piece.place == :fitted(guest.person))
    worn = evening.looks.first_where(look => look.wearer == guest.person)?.outfit else Outfit.of([])
    expect Set.of(worn.garments()) == Set.of(fitted.map(piece => piece.garment))
  }

  for person in Person.all {
    was_there = evening.looks.any(look => look.wearer == person)
    for look in evening.looks {
      if was_there {
        @known.add((person, Memory { look, party: before.tonight, source: :saw }))
      } else if person.reads and describes(column, look) {
        @known.add((person, Memory { look, party: before.tonight, source: :read }))
      }
    }
  }

  expect @known
    == Set.of(Person.all.flat_map(person => memories(person, after.past).map(one => (person, one))))
  for guest in after.guests {
    if guest.wish is :imitate(memory) { expect @known.has((guest.person, memory)) }
  }
}

// Whether the column, as it was printed, gives this look piece by piece.
pub fn describes(column: Page, look: Look) -> Bool {
  paragraphs(column).any(item => {
    item.contains("to {look.wearer.title}, ") and item.contains(": {look.outfit}.")
  })
}

pub const commands_per_day = 60

pub fn Ledger.play_command(edit self, edit game: Game, edit rng: Rng) {
  line = random_line(game.season, edit rng)
  had = till(game)
  expect ask(edit game, line).lines.all(row => row.size < 80)
  if line.strip_prefix("rush ")?.to_int() is some(number) and till(game) < had {
    @rushed.add(number - 1)
  }
}

pub fn Ledger.play_party(edit self, edit game: Game) {
  before = copy game.season
  @check_rentals(before)
  expect ask(edit game, "party anyway").lines.all(row => row.size < 80)
  column = ask(edit game, "column")
  @check_evening(before, game.season, column)
}

// The season was played out, and was busy enough for pieces to be rented again and again.
pub fn Ledger.check_ending(self, game: Game) {
  expect game.is_finished() and @rentals > 2 * game.season.shop.pieces.size
}

test "no run of commands breaks the rules" {
  seed = each(0..40)
  var game = Game.new(seed), ledger = Ledger.new(), rng = random.new(seed)
  for _ in Party.all {
    for _ in 0..commands_per_day { ledger.play_command(edit game, edit rng) }
    ledger.play_party(edit game)
  }

  ledger.check_ending(game)
}
