// The reservation book, as the player meets it in season 3.
import ./game { Game }
import ./helpers { flat }
import ./shop { Place }

fn Game.say(edit self, line: Str) -> Text {
  flat(@respond(line) else panic("the line isn't blank"))
}

fn Game.till(self) -> Int { @season.shop.crowns }

fn Game.numbers_at(self, place: Place) -> List<Int> {
  pieces = @season.shop.pieces
  List.filled_by(pieces.size, at => at + 1).filter(number => pieces[number - 1].place == place)
}

// It's Tuesday, and the till has 40 crowns.
fn in_week_two() -> Game {
  var game = Game.new(3)
  for _ in 0..2 { _ = game.say("party anyway") }
  game
}

test "a piece that a prompt customer wears on Tuesday is fitted free on Friday" {
  var game = Game.new(3)
  answer = game.say("reserve hugo friday 2 12 18")
  expect answer.contains("Looks like a motley pirate. Wish granted. Style 5:")
  expect answer.ends_with(
    "Piece 2, blue tricorn: ready. Piece 12, black tailcoat: ready. Piece 18, blue cutlass: ready."
  )
  expect game.till() == 40

  _ = game.say("dress jasper 1 6 12")
  expect game.say("mirror hugo friday") == answer and game.say("week").contains(answer)
  expect game.say("rack")
    .contains("12 black tailcoat fitted to Jasper the actor reserved for Mayor Hugo, Friday 13")

  expect not game.say("party anyway").contains("rushed")
  expect game.numbers_at(:fitted(:hugo)) == [2, 12, 18] and game.till() == 53
}

test "a piece that a tardy customer wears on Tuesday is rushed on Friday" {
  var game = Game.new(3)
  for line in ["reserve hugo friday 2 12 18", "dress jasper 1 6 9", "dress ada 10 12 16"] {
    _ = game.say(line)
  }

  week = game.say("week")
  expect week.contains("Piece 12, black tailcoat: needs a rush.")
  expect week.ends_with("Rushes for Friday: 2 crowns.")

  report = game.say("party")
  expect report.contains("is pleased 13 crowns") and report.contains("is pleased 22 crowns")
  expect report.contains("Piece 12 was rushed for Mayor Hugo. Rushes cost 2 crowns.")
  expect game.numbers_at(:fitted(:hugo)) == [2, 12, 18] and game.till() == 73
  expect game.numbers_at(:laundry(6)) == [10, 16]
}

test "a refused reservation says why, and changes nothing" {
  var game = Game.new(3)
  (line, reason) = each(
    ("reserve jasper tuesday 2", "Tuesday isn't the day of a later party this week."),
    ("reserve hugo saturday 2", "Saturday isn't the day of a later party this week."),
    ("reserve nell friday 2", "Nell the florist isn't one of Friday's customers."),
    ("reserve hugo friday 1 2", "Pieces 1 and 2 are both for the head."),
    ("reserve hugo friday 2 99", "There's no piece 99."),
    ("release hugo friday 2", "Piece 2 isn't reserved for Mayor Hugo on Friday."),
    ("buy blue eyepatch for nell friday", "Nell the florist isn't one of Friday's customers."),
    ("release hugo friday 0", "There's no piece 0."),
    ("mirror jasper tuesday", "Tuesday isn't the day of a later party this week."),
  )
  expect game.say(line) == reason
  expect game.season.shop == Game.new(3).season.shop
}

test "a release only cancels that customer's own pieces" {
  var game = Game.new(3)
  for line in ["reserve hugo friday 2 12 18", "reserve ada friday 5"] { _ = game.say(line) }
  expect game.say("release hugo friday 2 5") == "Piece 5 isn't reserved for Mayor Hugo on Friday."
  expect game.say("release hugo friday 12 12").contains("Friday: blue tricorn, blue cutlass.")
  expect not game.say("release hugo friday").contains("Reserved")
  expect game.say("mirror ada friday").contains("Reserved for Friday: gold tiara.")
}

const tiara_clash = "Piece 5 would be out with Madame Isolde until Monday,"
  + " too late for Colonel Basil on Saturday. They can't both have it."

test "a late returner's Friday and someone's Saturday clash, whichever came first" {
  var game = in_week_two()
  expect game.say("reserve isolde friday 5 8 11 15").contains("WISH NOT MET: 46% like it")
  bought = game.say("buy blue trident for isolde friday")
  expect bought.starts_with("Bought piece 19: blue trident. You have 34 crowns.")
  expect bought.contains("Wish granted: 66% like it")
  expect bought.ends_with("Piece 19, blue trident: ready.")

  expect game.say(each("reserve basil saturday 5 13 16", "reserve basil saturday 16 13 5"))
    == tiara_clash
  expect not game.say("rack").contains("Basil")
  _ = game.say("release isolde friday 5")
  expect game.say("reserve basil saturday 5 13 16")
    .contains("Reserved for Saturday: gold tiara, crimson gown, violet wand.")
  expect game.say("reserve isolde friday 5") == tiara_clash
}

test "Saturday's piece can be worn on Friday, but not by a late returner" {
  var game = in_week_two()
  for line in ["reserve basil saturday 5 13 16", "party anyway"] { _ = game.say(line) }
  expect game.say(each("dress isolde 5", "dress isolde 8 5")) == tiara_clash
  expect game.numbers_at(:fitted(:isolde)).is_empty()
  expect game.say("dress nell 5").contains("Wearing: gold tiara.")
  expect game.say("mirror basil saturday").ends_with(
    "Piece 5, gold tiara: needs a rush. Piece 13, crimson gown: ready. Piece 16, violet wand: ready."
  )
}

test "a piece that's fitted to a late returner on Friday can't be reserved" {
  var game = in_week_two()
  for line in ["reserve isolde friday 5", "party anyway"] { _ = game.say(line) }
  expect game.say("reserve basil saturday 5") == tiara_clash

  // It's an ordinary fitting by now.
  _ = game.say("undress isolde")
  expect game.say("reserve basil saturday 5").ends_with("Piece 5, gold tiara: ready.")
}

test "a reservation lapses if the till can't pay for its rush" {
  var game = in_week_two()
  for line in ["reserve nell friday 5 13 16", "reserve basil saturday 5 13 16"] {
    _ = game.say(line)
  }

  for kind in ["gown", "gown", "cape", "cape"] { _ = game.say("buy gold {kind}") }
  expect game.till() == 0

  _ = game.say("party anyway")
  report = game.say("party anyway")
  expect report.contains("Nell the florist wanted something else 5 crowns")
  expect report.contains(
    "Piece 5 was rushed for Colonel Basil. Piece 13 was rushed for Colonel Basil."
      + " Colonel Basil is missing piece 16, which you can't afford to rush."
      + " Rushes cost 4 crowns. == Week 2, Saturday"
  )
  expect game.numbers_at(:fitted(:basil)) == [5, 13] and game.till() == 1
  expect game.numbers_at(:laundry(14)) == [16] and not game.say("rack").contains("reserved")
}

test "an alteration says what it does to each reservation" {
  var game = in_week_two()
  expect game.say("reserve jasper friday 1 6 9 12 16").contains("Wish granted: 56% like it")
  saturday = game.say("reserve jasper saturday 5 15 16")
  expect saturday.contains("Looks like a motley fairy.")
  expect saturday.count(": ready.") == 2 and saturday.ends_with("16, violet wand: needs a rush.")

  expect game.say("trim 6 lace")
    == "Altered piece 6: lacy black domino. You have 37 crowns."
      + " Reserved for Jasper the actor on Friday. WISH NOT MET: 54% like it, and 55% will do."
  expect game.say("mirror jasper friday").contains("54% like it")

  _ = game.say("dress hugo 16")
  dyed = game.say("dye 16 gold")
  expect dyed.contains("Wearing: gold wand.")
  expect dyed.contains("Reserved for Jasper the actor on Friday. Wish granted: 62% like it")
  expect dyed.ends_with("Reserved for Jasper the actor on Saturday. Wish granted.")

  _ = game.say("release jasper friday")
  expect game.say("mirror jasper saturday").count(": ready.") == 3
}

test "reserved outfits can be twins, and a piece is taken with a notice" {
  var game = in_week_two()
  _ = game.say("reserve jasper saturday 5 15 16")
  for piece in ["gold tiara", "blue leotard"] { _ = game.say("buy {piece} for basil saturday") }
  expect game.say("buy green wand for basil saturday").contains("TWINS! 86% like Jasper the actor.")
  expect game.till() == 21

  answer = game.say("reserve basil saturday 16")
  expect answer.starts_with(
    "You take piece 16 back from Jasper the actor, who is left half a fairy."
  )
  expect answer.contains("Close, but safe: 66% like Jasper the actor.")
  expect game.say("mirror jasper saturday").contains("Looks like half a fairy.")
  expect game.say("rack").ends_with("21 green wand")
  expect game.say("reserve basil saturday 5 15").count("who is left with nothing.") == 2
}
