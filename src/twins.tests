// Twins that a command makes of someone whose mirror it doesn't show.
import ./game { Game }
import ./helpers { after_parties, expect_notices, play, say, till }

fn buy_for(edit game: Game, customer: Str, pieces: [Str]) {
  for piece in pieces {
    expect say(edit game, "buy {piece} for {customer}").starts_with("Bought")
  }
}

// Hugo's cape is all that keeps him from being Lucius's twin.
fn two_pirates() -> Game {
  var game = after_parties(2)
  play(edit game, ["dress hugo 2 9 12 18"])
  buy_for(edit game, "lucius", ["blue tricorn", "crimson tailcoat", "crimson cutlass"])
  expect say(edit game, "mirror hugo").ends_with("Close, but safe: 55% like Judge Lucius.")
  expect till(game) == 17
  game
}

test "taking a fitted piece warns of the twin that it leaves" {
  var game = two_pirates()
  expect_notices(edit game, "dress basil 4 7 9", "basil", [
    "You take piece 9 back from Mayor Hugo.",
    "TWINS! Mayor Hugo is left 73% like Judge Lucius.",
  ])
}

test "a twin that's gone by the end of the command isn't mentioned" {
  var game = two_pirates()
  (first, second) = each((2, 9), (9, 2))
  expect_notices(edit game, "dress basil {first} {second}", "basil", [
    "You take piece {first} back from Mayor Hugo.",
    "You take piece {second} back from Mayor Hugo.",
  ])
}

test "two customers who are left twins are both named, in the order of their notices" {
  var game = two_pirates()
  play(edit game, ["dress lucius 6"])
  var other_way = copy game
  expect_notices(edit game, "dress basil 9 6 9", "basil", [
    "You take piece 9 back from Mayor Hugo.",
    "You take piece 6 back from Judge Lucius.",
    "TWINS! Mayor Hugo is left 73% like Judge Lucius.",
    "TWINS! Judge Lucius is left 73% like Mayor Hugo.",
  ])
  expect_notices(edit other_way, "dress basil 6 9", "basil", [
    "You take piece 6 back from Judge Lucius.",
    "You take piece 9 back from Mayor Hugo.",
    "TWINS! Judge Lucius is left 73% like Mayor Hugo.",
    "TWINS! Mayor Hugo is left 73% like Judge Lucius.",
  ])
}

test "a customer who is left with nothing is no twin of one who isn't dressed" {
  var game = after_parties(2)
  play(edit game, ["dress hugo 9", "reserve nell friday 6"])
  expect_notices(edit game, "dress basil 9", "basil", ["You take piece 9 back from Mayor Hugo."])
  expect_notices(edit game, "reserve jasper friday 6", "jasper friday", [
    "You take piece 6 back from Nell the florist, who is left with nothing.",
  ])
}

test "taking two reserved pieces warns once of the twin that they leave" {
  var game = after_parties(2)
  play(edit game, ["reserve nell friday 2 6 9 12 18"])
  buy_for(edit game, "isolde friday", ["blue tricorn", "crimson tailcoat", "crimson cutlass"])
  expect_notices(edit game, "reserve jasper friday 1 6 9 16", "jasper friday", [
    "You take piece 6 back from Nell the florist, who is left a motley pirate.",
    "You take piece 9 back from Nell the florist, who is left a motley pirate.",
    "TWINS! Nell the florist is left 73% like Madame Isolde.",
  ])
}

test "after gossip, taking a piece warns of a twin from Grimsby's" {
  var game = Game.new(18)
  play(edit game, ["gossip", "dress jasper 3 6 9 14"])
  expect_notices(edit game, "dress kit 1 9 12", "kit", [
    "You take piece 9 back from Jasper the actor.",
    "TWINS! Jasper the actor is left 70% like Madame Isolde.",
  ])
}

test "without gossip, taking a piece gives away nothing from Grimsby's" {
  var game = Game.new(18)
  play(edit game, ["dress jasper 3 6 9 14"])
  expect_notices(edit game, "dress kit 1 9 12", "kit", [
    "You take piece 9 back from Jasper the actor.",
  ])
  expect not say(edit game, "mirror kit").contains("Isolde")
}

test "altering a reserved piece warns of a twin or a near miss" {
  var game = after_parties(2)
  play(edit game, ["reserve jasper saturday 5 15 16"])
  buy_for(edit game, "basil saturday", ["green tiara", "green leotard", "green wand"])
  granted = "Reserved for Colonel Basil on Saturday. Wish granted."
  expect say(edit game, "dye 19 gold")
    .ends_with("You have 19 crowns. {granted} TWINS! 73% like Jasper the actor.")
  expect say(edit game, "trim 19 lace").ends_with("{granted} TWINS! 70% like Jasper the actor.")
  expect say(edit game, "trim 20 lace")
    .ends_with("You have 13 crowns. {granted} Close, but safe: 66% like Jasper the actor.")
  expect say(edit game, "dye 19 black").ends_with(granted)
}

test "each of an altered piece's reservations is followed by its own warnings" {
  var game = after_parties(2)
  play(edit game, ["reserve jasper friday 8", "reserve nell friday 6", "reserve jasper saturday 8"])
  buy_for(edit game, "isolde friday", ["white domino"])
  buy_for(edit game, "basil saturday", ["white domino"])
  answer = say(edit game, "recut 8 domino")
  expect answer.ends_with(
    "55% will do. Close, but safe: 60% like Nell the florist. TWINS! 100% like Madame Isolde."
      + " Reserved for Jasper the actor on Saturday. WISH NOT MET. TWINS! 100% like Colonel Basil."
  )
}

// Friday's takings only pay to rush two of Basil's three pieces.
test "a party's answer warns of the twin that a lapsed reservation leaves" {
  var game = after_parties(2)
  play(edit game, ["reserve nell friday 5 13 16", "reserve basil saturday 5 13 16"])
  buy_for(edit game, "jasper saturday", ["gold tiara", "crimson gown"])
  play(edit game, ["buy gold gown", "buy gold cape", "party anyway"])
  expect not say(edit game, "week").contains("TWINS!")
  expect say(edit game, "party anyway").contains("TWINS! 100% like Jasper the actor.")
}
