// Twins that a command makes of someone whose mirror it doesn't show.
import ./game { Game }
import ./helpers { flat }
import ./page { Page }

fn Game.answer(edit self, line: Str) -> Page { @respond(line) else panic("the line isn't blank") }

fn Game.play(edit self, lines: [Str]) {
  for line in lines { _ = @answer(line) }
}

fn Game.buy_for(edit self, customer: Str, pieces: [Str]) {
  for piece in pieces {
    expect flat(@answer("buy {piece} for {customer}")).starts_with("Bought")
  }
}

// The answer is just these lines, and then the customer's mirror.
fn Game.expect_notices(edit self, line: Str, customer: Str, notices: [Str]) {
  answer = @answer(line)
  expect "{answer}" == "{notices.join("\n")}\n\n{@answer("mirror {customer}")}"
}

// It's Tuesday in season 3, and the till has 40 crowns.
fn in_week_two() -> Game {
  var game = Game.new(3)
  game.play(["party anyway", "party anyway"])
  game
}

// Hugo's cape is all that keeps him from being Lucius's twin.
fn two_pirates() -> Game {
  var game = in_week_two()
  game.play(["dress hugo 2 9 12 18"])
  game.buy_for("lucius", ["blue tricorn", "crimson tailcoat", "crimson cutlass"])
  expect flat(game.answer("mirror hugo")).ends_with("Close, but safe: 55% like Judge Lucius.")
  expect game.season.shop.crowns == 17
  game
}

test "taking a fitted piece warns of the twin that it leaves" {
  var game = two_pirates()
  game.expect_notices("dress basil 4 7 9", "basil", [
    "You take piece 9 back from Mayor Hugo.",
    "TWINS! Mayor Hugo is left 73% like Judge Lucius.",
  ])
}

test "a twin that's gone by the end of the command isn't mentioned" {
  var game = two_pirates()
  (first, second) = each((2, 9), (9, 2))
  game.expect_notices("dress basil {first} {second}", "basil", [
    "You take piece {first} back from Mayor Hugo.",
    "You take piece {second} back from Mayor Hugo.",
  ])
}

test "two customers who are left twins are both named, in the order of their notices" {
  var game = two_pirates()
  game.play(["dress lucius 6"])
  var other_way = copy game
  game.expect_notices("dress basil 9 6 9", "basil", [
    "You take piece 9 back from Mayor Hugo.",
    "You take piece 6 back from Judge Lucius.",
    "TWINS! Mayor Hugo is left 73% like Judge Lucius.",
    "TWINS! Judge Lucius is left 73% like Mayor Hugo.",
  ])
  other_way.expect_notices("dress basil 6 9", "basil", [
    "You take piece 6 back from Judge Lucius.",
    "You take piece 9 back from Mayor Hugo.",
    "TWINS! Judge Lucius is left 73% like Mayor Hugo.",
    "TWINS! Mayor Hugo is left 73% like Judge Lucius.",
  ])
}

test "a customer who is left with nothing is no twin of one who isn't dressed" {
  var game = in_week_two()
  game.play(["dress hugo 9", "reserve nell friday 6"])
  game.expect_notices("dress basil 9", "basil", ["You take piece 9 back from Mayor Hugo."])
  game.expect_notices("reserve jasper friday 6", "jasper friday", [
    "You take piece 6 back from Nell the florist, who is left with nothing.",
  ])
}

test "taking two reserved pieces warns once of the twin that they leave" {
  var game = in_week_two()
  game.play(["reserve nell friday 2 6 9 12 18"])
  game.buy_for("isolde friday", ["blue tricorn", "crimson tailcoat", "crimson cutlass"])
  game.expect_notices("reserve jasper friday 1 6 9 16", "jasper friday", [
    "You take piece 6 back from Nell the florist, who is left a motley pirate.",
    "You take piece 9 back from Nell the florist, who is left a motley pirate.",
    "TWINS! Nell the florist is left 73% like Madame Isolde.",
  ])
}

test "after gossip, taking a piece warns of a twin from Grimsby's" {
  var game = Game.new(18)
  game.play(["gossip", "dress jasper 3 6 9 14"])
  game.expect_notices("dress kit 1 9 12", "kit", [
    "You take piece 9 back from Jasper the actor.",
    "TWINS! Jasper the actor is left 70% like Madame Isolde.",
  ])
}

test "without gossip, taking a piece gives away nothing from Grimsby's" {
  var game = Game.new(18)
  game.play(["dress jasper 3 6 9 14"])
  game.expect_notices("dress kit 1 9 12", "kit", ["You take piece 9 back from Jasper the actor."])
  expect not flat(game.answer("mirror kit")).contains("Isolde")
}

test "altering a reserved piece warns of a twin or a near miss" {
  var game = in_week_two()
  game.play(["reserve jasper saturday 5 15 16"])
  game.buy_for("basil saturday", ["green tiara", "green leotard", "green wand"])
  granted = "Reserved for Colonel Basil on Saturday. Wish granted."
  expect flat(game.answer("dye 19 gold"))
    .ends_with("You have 19 crowns. {granted} TWINS! 73% like Jasper the actor.")
  expect flat(game.answer("trim 19 lace")).ends_with("{granted} TWINS! 70% like Jasper the actor.")
  expect flat(game.answer("trim 20 lace"))
    .ends_with("You have 13 crowns. {granted} Close, but safe: 66% like Jasper the actor.")
  expect flat(game.answer("dye 19 black")).ends_with(granted)
}

test "each of an altered piece's reservations is followed by its own warnings" {
  var game = in_week_two()
  game.play(["reserve jasper friday 8", "reserve nell friday 6", "reserve jasper saturday 8"])
  game.buy_for("isolde friday", ["white domino"])
  game.buy_for("basil saturday", ["white domino"])
  answer = flat(game.answer("recut 8 domino"))
  expect answer.ends_with(
    "55% will do. Close, but safe: 60% like Nell the florist. TWINS! 100% like Madame Isolde."
      + " Reserved for Jasper the actor on Saturday. WISH NOT MET. TWINS! 100% like Colonel Basil."
  )
}

// Friday's takings only pay to rush two of Basil's three pieces.
test "a party's answer warns of the twin that a lapsed reservation leaves" {
  var game = in_week_two()
  game.play(["reserve nell friday 5 13 16", "reserve basil saturday 5 13 16"])
  game.buy_for("jasper saturday", ["gold tiara", "crimson gown"])
  game.play(["buy gold gown", "buy gold cape", "party anyway"])
  expect not flat(game.answer("week")).contains("TWINS!")
  expect flat(game.answer("party anyway")).contains("TWINS! 100% like Jasper the actor.")
}
