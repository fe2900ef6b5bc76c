// Examples of warnings, in the mirror and in the answers to commands.
import ./game { Game }
import ./garments { Garment, Trim, are_twins }
import ./helpers {
  after_parties, buy_outfit, dressed, expect_notices, flat, outfit, play, say, till,
}
import ./mirror { reflection }

fn buy_for(edit game: Game, customer: Str, pieces: [Str]) {
  for piece in pieces {
    expect say(edit game, "buy {piece} for {customer}").starts_with("Bought")
  }
}

test "the mirror warns of a twin among the player's own customers" {
  var season = Season.new(1)
  customers = season.customers_at(:supper)
  expect not dressed(edit season, customers[0], [9]).contains("TWINS")
  expect dressed(edit season, customers[1], [10]).contains("Close, but safe: 60% like")
  season.shop.alter(9, :dye(:black))
  expect dressed(edit season, customers[1], [10])
    .contains("TWINS! 100% like {customers[0].person.title}.")
}

test "a twin from Grimsby's is only a rumor until the player buys gossip" (seed: u8) {
  var season = Season.new(seed)
  season.shop.earn(100)
  guest = season.customers_at(:supper)[0]
  other = season.guests_at(:supper)[2]
  theirs = other.from_rival else panic("the supper has two customers")
  buy_outfit(edit season, guest, theirs.garments())
  rumor = dressed(edit season, guest, [])
  expect rumor.contains("Careful: {other.person.title}") and not rumor.contains("TWINS")
  season.buy_gossip()
  expect dressed(edit season, guest, []).contains("TWINS! 100% like {other.person.title}.")
}

test "the mirror's alarm begins where twins do" {
  (trim, warning) = each((Trim.plain, "TWINS! 70% like"), (Trim.lace, "Close, but safe: 68% like"))
  var season = Season.new(1)
  season.shop.earn(100)
  customers = season.customers_at(:supper)
  var near_copy = outfit(:black, [:hood, :veil, :wings, :gown])
  near_copy.put_on(Garment { kind: :wand, color: :black, trim })
  for at, worn in [near_copy, outfit(:black, [:tophat, :fangs, :cape, :gown, :wand])] {
    buy_outfit(edit season, customers[at], worn.garments())
  }

  expect flat(reflection(season, customers[0])).contains("{warning} {customers[1].person.title}.")
}

test "without gossip, the mirror tells only what a glance would, even of a twin" {
  var unnoticed_twins = 0
  for seed in 0..20 {
    var season = Season.new(seed)
    season.shop.earn(100)
    guest = season.customers_at(:supper)[0]
    other = season.guests_at(:supper)[2]
    theirs = other.from_rival else panic("the supper has two customers")
    buy_outfit(edit season, guest, theirs.garments())

    // The customer tries that same outfit with each piece from the rack in turn.
    for number in 1..=18 {
      var draft = copy season
      text = dressed(edit draft, guest, [number])
      ours = draft.shop.fitting(guest.person)
      is_warned = text.contains("Careful: {other.person.title}")
      expect is_warned == (recognize(ours) == recognize(theirs)) and not text.contains("% like")
      if are_twins(ours, theirs) and not is_warned { unnoticed_twins += 1 }
    }
  }

  expect unnoticed_twins > 0
}

test "the mirror says nothing of Grimsby's before the day, even after gossip" (seed: u8) {
  var season = Season.new(seed)
  season.shop.earn(100)
  guest = season.customers_at(:regatta)[0]
  other = season.guests_at(each(Party.supper, Party.regatta))[3]
  theirs = other.from_rival else panic("neither party has four customers")
  buy_outfit(edit season, guest, theirs.garments())

  text = flat(reflection(season, guest))
  expect not text.contains("Careful") and not text.contains("% like")
  season.buy_gossip()
  expect flat(reflection(season, guest)) == text
}

// The rest are about twins that a command makes of someone whose mirror it doesn't show.

// Hugo's cape is all that keeps him from being Lucius's twin.
fn two_pirates() -> Game {
  var game = after_parties(2)
  play(edit game, ["dress hugo 2 9 12 18"])
  buy_for(edit game, "lucius", ["blue tricorn", "crimson tailcoat", "crimson cutlass"])
  expect say(edit game, "mirror hugo").ends_with("Close, but safe: 55% like Judge Lucius.")
  expect till(game) == 17
  game
}

test "taking a fitted piece warns of the twin that it leaves" {
  var game = two_pirates()
  expect_notices(edit game, "dress basil 4 7 9", "basil", [
    "You take piece 9 back from Mayor Hugo.",
    "TWINS! Mayor Hugo is left 73% like Judge Lucius.",
  ])
}

test "a twin that's gone by the end of the command isn't mentioned" {
  var game = two_pirates()
  (first, second) = each((2, 9), (9, 2))
  expect_notices(edit game, "dress basil {first} {second}", "basil", [
    "You take piece {first} back from Mayor Hugo.",
    "You take piece {second} back from Mayor Hugo.",
  ])
}

test "two customers who are left twins are both named, in the order of their notices" {
  var game = two_pirates()
  play(edit game, ["dress lucius 6"])
  var other_way = copy game
  expect_notices(edit game, "dress basil 9 6 9", "basil", [
    "You take piece 9 back from Mayor Hugo.",
    "You take piece 6 back from Judge Lucius.",
    "TWINS! Mayor Hugo is left 73% like Judge Lucius.",
    "TWINS! Judge Lucius is left 73% like Mayor Hugo.",
  ])
  expect_notices(edit other_way, "dress basil 6 9", "basil", [
    "You take piece 6 back from Judge Lucius.",
    "You take piece 9 back from Mayor Hugo.",
    "TWINS! Judge Lucius is left 73% like Mayor Hugo.",
    "TWINS! Mayor Hugo is left 73% like Judge Lucius.",
  ])
}

test "a customer who is left with nothing is no twin of one who isn't dressed" {
  var game = after_parties(2)
  play(edit game, ["dress hugo 9", "reserve nell friday 6"])
  expect_notices(edit game, "dress basil 9", "basil", ["You take piece 9 back from Mayor Hugo."])
  expect_notices(edit game, "reserve jasper friday 6", "jasper friday", [
    "You take piece 6 back from Nell the florist, who is left with nothing.",
  ])
}

test "taking two reserved pieces warns once of the twin that they leave" {
  var game = after_parties(2)
  play(edit game, ["reserve nell friday 2 6 9 12 18"])
  buy_for(edit game, "isolde friday", ["blue tricorn", "crimson tailcoat", "crimson cutlass"])
  expect_notices(edit game, "reserve jasper friday 1 6 9 16", "jasper friday", [
    "You take piece 6 back from Nell the florist, who is left a motley pirate.",
    "You take piece 9 back from Nell the florist, who is left a motley pirate.",
    "TWINS! Nell the florist is left 73% like Madame Isolde.",
  ])
}

test "after gossip, taking a piece warns of a twin from Grimsby's" {
  var game = Game.new(18)
  play(edit game, ["gossip", "dress jasper 3 6 9 14"])
  expect_notices(edit game, "dress kit 1 9 12", "kit", [
    "You take piece 9 back from Jasper the actor.",
    "TWINS! Jasper the actor is left 70% like Madame Isolde.",
  ])
}

test "without gossip, taking a piece gives away nothing from Grimsby's" {
  var game = Game.new(18)
  play(edit game, ["dress jasper 3 6 9 14"])
  expect_notices(edit game, "dress kit 1 9 12", "kit", [
    "You take piece 9 back from Jasper the actor.",
  ])
  expect not say(edit game, "mirror kit").contains("Isolde")
}

test "altering a reserved piece warns of a twin or a near miss" {
  var game = after_parties(2)
  play(edit game, ["reserve jasper saturday 5 15 16"])
  buy_for(edit game, "basil saturday", ["green tiara", "green leotard", "green wand"])
  granted = "Reserved for Colonel Basil on Saturday. Wish granted."
  expect say(edit game, "dye 19 gold")
    .ends_with("You have 19 crowns. {granted} TWINS! 73% like Jasper the actor.")
  expect say(edit game, "trim 19 lace").ends_with("{granted} TWINS! 70% like Jasper the actor.")
  expect say(edit game, "trim 20 lace")
    .ends_with("You have 13 crowns. {granted} Close, but safe: 66% like Jasper the actor.")
  expect say(edit game, "dye 19 black").ends_with(granted)
}

test "each of an altered piece's reservations is followed by its own warnings" {
  var game = after_parties(2)
  play(edit game, ["reserve jasper friday 8", "reserve nell friday 6", "reserve jasper saturday 8"])
  buy_for(edit game, "isolde friday", ["white domino"])
  buy_for(edit game, "basil saturday", ["white domino"])
  answer = say(edit game, "recut 8 domino")
  expect answer.ends_with(
    "55% will do. Close, but safe: 60% like Nell the florist. TWINS! 100% like Madame Isolde."
      + " Reserved for Jasper the actor on Saturday. WISH NOT MET. TWINS! 100% like Colonel Basil."
  )
}

// Friday's takings only pay to rush two of Basil's three pieces.
test "a party's answer warns of the twin that a lapsed reservation leaves" {
  var game = after_parties(2)
  play(edit game, ["reserve nell friday 5 13 16", "reserve basil saturday 5 13 16"])
  buy_for(edit game, "jasper saturday", ["gold tiara", "crimson gown"])
  play(edit game, ["buy gold gown", "buy gold cape", "party anyway"])
  expect not say(edit game, "week").contains("TWINS!")
  expect say(edit game, "party anyway").contains("TWINS! 100% like Jasper the actor.")
}
