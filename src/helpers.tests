// What the tests share.
import random { Rng }
import ./game { Game }
import ./garments { Color, Garment, Kind, Outfit, Trim }
import ./guests { Guest }
import ./mirror { reflection }
import ./page { Page }
import ./season { Season }
import ./shop { Place }

pub fn outfit(color: Color, kinds: [Kind], trim: Trim = :plain) -> Outfit {
  Outfit.of(kinds.map(kind => Garment { kind, color, trim }))
}

// A page as one line, so that a test needn't know where it wraps.
pub fn flat(page: Page) -> Text { "{page}".replace("\n", " ").words().list().join(" ") }

// Each of a page's paragraphs as one line.
pub fn paragraphs(page: Page) -> List<Text> {
  page.lines.split_where(line => line.is_empty()).map(lines => lines.join(" "))
}

pub fn pick<T: Copy>(items: [T], edit rng: Rng) -> T { items[rng.below(items.size)] }

// Fits the pieces with these numbers on the rack, and returns the mirror as one line.
pub fn dressed(edit season: Season, guest: Guest, numbers: [Size]) -> Text {
  for number in numbers { season.shop.fit(guest.person, number - 1) }
  flat(reflection(season, guest))
}

// Buys each garment, and fits or reserves it for the customer.
pub fn buy_outfit(edit season: Season, customer: Guest, garments: [Garment]) {
  for garment in garments { season.give(customer, season.shop.buy(garment)) }
}

// A game in which nobody has been dressed, so the till still has 40 crowns. Two parties lead to
// Tuesday of week 2, and three to its Friday.
pub fn after_parties(count: Int, seed: Int = 3) -> Game {
  var game = Game.new(seed)
  for _ in 0..count { _ = ask(edit game, "party anyway") }
  game
}

// Types a command, and returns its answer.
pub fn ask(edit game: Game, line: Str) -> Page {
  game.respond(line) else panic("the line isn't blank")
}

// The same, with the answer as one line.
pub fn say(edit game: Game, line: Str) -> Text { flat(ask(edit game, line)) }

pub fn play(edit game: Game, lines: [Str]) {
  for line in lines { _ = ask(edit game, line) }
}

pub fn expect_refusal(edit game: Game, line: Str, reason: Str) {
  before = copy game.season
  expect say(edit game, line) == reason
  expect game.season.shop == before.shop and game.season.guests == before.guests
}

// The answer is just these lines, and then the customer's mirror.
pub fn expect_notices(edit game: Game, line: Str, customer: Str, notices: [Str]) {
  answer = ask(edit game, line)
  expect "{answer}" == "{notices.join("\n")}\n\n{ask(edit game, "mirror {customer}")}"
}

pub fn till(game: Game) -> Int { game.season.shop.crowns }

pub fn numbers_at(game: Game, place: Place) -> List<Int> {
  pieces = game.season.shop.pieces
  List.filled_by(pieces.size, at => at + 1).filter(number => pieces[number - 1].place == place)
}
