// What a refused command is told, and which reason it gets if it has several.
import ./game { Game }
import ./helpers { after_parties, expect_refusal, play, say, till }

test "a refused command says why, and changes nothing" {
  var game = Game.new(1)
  name = game.season.customers_at(:supper)[0].person.name
  outsider = game.season.guests_at(:supper)[2].person
  (line, reason) = each(
    ("dress {name} 1 19", "There's no piece 19."),
    ("dress {name} 2 18 17", "Pieces 18 and 17 are both for the hand."),
    ("dye 0 gold", "There's no piece 0."),
    ("buy gold cape for {outsider.name}", "isn't one of tonight's customers."),
    ("undress {name} 1", "You can only take off"),
    ("dye 1 black", "It's like that already."),
    ("recut 1 cape", "There's no way to recut tophat into cape."),
    ("rush 1", "Piece 1 is on the rack. Only a piece in the laundry can be rushed."),
    ("party", "would have to stay home."),
  )
  expect say(edit game, line).contains(reason)
  expect game.season.shop == Game.new(1).season.shop and game.season.past.is_empty()
}

test "the till can't be overdrawn" {
  var game = Game.new(1)
  for _ in 0..3 { _ = say(edit game, "buy gold gown") }
  expect say(edit game, "buy gold gown") == "You can't afford that with 4 crowns."
}

test "a purchase for tonight is refused for its price first, and a later one for its customer" {
  var game = Game.new(3)
  for _ in 0..3 { _ = say(edit game, "buy gold gown") }
  for (line, reason) in [
    ("buy gold cape for nell", "You can't afford that with 4 crowns."),
    ("buy gold cape for nell friday", "Nell the florist isn't one of Friday's customers."),
    ("buy gold ears for nell", "Nell the florist isn't one of tonight's customers."),
  ] {
    expect_refusal(edit game, line, reason)
  }

  expect say(edit game, "buy gold wand for ada")
    .starts_with("Bought piece 22: gold wand. You have 0 crowns.")
}

test "pieces are given one by one, but all are looked up before any is taken back" {
  var game = Game.new(3)
  (line, reason) = each(
    ("dress ada 1 2 99", "Pieces 1 and 2 are both for the head."),
    ("reserve hugo friday 1 2 99", "Pieces 1 and 2 are both for the head."),
    ("dress ada 99 1 2", "There's no piece 99."),
    ("undress ada 1 99", "There's no piece 99."),
    ("release hugo friday 1 99", "There's no piece 99."),
    ("release hugo friday 9 1", "Piece 9 isn't reserved for Mayor Hugo on Friday."),
    ("dress hugo 99", "Mayor Hugo isn't one of tonight's customers."),
  )
  expect_refusal(edit game, line, reason)
}

test "a piece in the laundry is refused for that, unless its slot was named already" {
  var game = Game.new(3)
  play(edit game, ["dress ada 1 9", "party anyway"])
  away = "Piece 1 is in the laundry until Sunday. It has to be back and clean first."
  expect_refusal(edit game, "dress hugo 1 2", away)
  expect_refusal(edit game, "dye 1 black", away)
  expect_refusal(edit game, "dress hugo 2 1", "Pieces 2 and 1 are both for the head.")
}

test "an empty till is the last reason to refuse an alteration" {
  var game = Game.new(3)
  _ = say(edit game, "trim 1 lace")
  for kind in ["gown", "gown", "cape", "tail"] { _ = say(edit game, "buy gold {kind}") }
  expect say(edit game, "trim 1 plain") == "Altered piece 1: black tophat. You have 0 crowns."
  expect_refusal(edit game, "dye 1 black", "It's like that already.")
  expect_refusal(edit game, "recut 1 cape", "There's no way to recut tophat into cape.")
  expect_refusal(edit game, "dye 1 gold", "You can't afford that with 0 crowns.")
  expect_refusal(edit game, "gossip", "You can't afford that with 0 crowns.")
}

test "an empty till is the last reason to refuse a suggestion" {
  var game = after_parties(2)
  for kind in ["gown", "gown", "gown", "wand"] { _ = say(edit game, "buy gold {kind}") }
  expect till(game) == 0
  (line, reason) = each(
    (
      "suggest basil cora",
      "Colonel Basil neither saw nor read about Cora the baker's look from the Lamplighters' Supper, and so can't copy it.",
    ),
    ("suggest lucius isolde", "Judge Lucius is already asking for that very look."),
    ("suggest hugo hugo", "Mayor Hugo wasn't praised last week. `suggest` lists those who were."),
    ("suggest jasper dorian", "Jasper the actor isn't one of tonight's customers."),
    ("suggest hugo cora", "You can't afford that with 0 crowns."),
  )
  expect_refusal(edit game, line, reason)
}
