// What `rules` promises, against what happens.
import ./game { Game }
import ./helpers { flat }

fn Game.say(edit self, line: Str) -> Text {
  flat(@respond(line) else panic("the line isn't blank"))
}

const no_praise_for_twins = "a look with a twin is never praised."
const blind_spot = "without `gossip`, the mirror can miss a twin from Grimsby's."

test "the rules explain a stylish ghost who gets neither a warning nor praise" {
  var game = Game.new(18)
  answer = game.say("dress jasper 3 8 14")
  expect answer.contains("a white ghost.") and answer.contains("Style 6:")
  expect not answer.contains("TWINS!")
  expect game.say("party anyway").contains("Jasper the actor met a twin")
  expect game.season.past[0].praised.map(look => look.wearer) == [:greta]
  expect game.say("rules").contains(each(no_praise_for_twins, blind_spot))
}
