// Suggestions, as the player meets them in season 3.
import ./game { Game }
import ./helpers { flat }

fn Game.say(edit self, line: Str) -> Text {
  flat(@respond(line) else panic("the line isn't blank"))
}

fn Game.till(self) -> Int { @season.shop.crowns }

// Two parties lead to Tuesday of week 2, and three to its Friday. The till has 40 crowns.
fn after_parties(count: Int) -> Game {
  var game = Game.new(3)
  for _ in 0..count { _ = game.say("party anyway") }
  game
}

test "there's nothing to suggest in week 1" {
  var game = after_parties(each(0, 1))
  expect game.say("suggest").starts_with("There's nothing to suggest")
}

test "all through week 2, it's free to list the latest looks of those praised in week 1" {
  var game = after_parties(each(2..=4))
  expect "{game.respond("suggest") else panic("the line isn't blank")}" == """
    == Last week's looks ==========================================================
    Cora the baker, at the Lamplighters' Supper:
      lacy violet tophat, violet domino, violet cape, violet tailcoat, lacy gold
      wand
    Madame Isolde, at the Harbor Hop:
      crimson tricorn, tattered crimson eyepatch, tattered crimson tailcoat,
      crimson cutlass
    Dr. Edith, at the Harbor Hop:
      tattered green ears, green whiskers, tattered green tail, green leotard
    """
  expect game.till() == 40
}
