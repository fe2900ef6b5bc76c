import ./garments { Outfit }
import ./helpers { outfit }
import ./memory { Look }

fn praising(outfits: [Outfit]) -> Evening {
  looks = outfits.map(outfit => Look { wearer: :ada, outfit })
  Evening { party: :supper, looks, praised: looks }
}

fn cat() -> Outfit { outfit(:blue, [:ears, :whiskers, :tail], :lace) }
fn ghost() -> Outfit { outfit(:white, [:hood, :veil, :robe]) }

test "the best look of an evening outvotes the second" {
  expect "{Fashion {}.after([praising([cat(), ghost()])])}" == "the cat, blue, lace"
}

test "a tie goes to the later evening" {
  week = [praising([cat()]), praising([ghost()])]
  expect "{Fashion {}.after(week)}" == "the ghost, white, lace"
}

test "a tie within an evening goes to its best look" {
  bat = outfit(:black, [:ears, :fangs, :wings])
  week = [praising([bat, ghost()]), praising([cat(), ghost()])]
  expect "{Fashion {}.after(week)}" == "the cat, blue, lace"
}

test "three seconds outvote a best" {
  seconds = [Color.black, :gold, :green].map(color => praising([outfit(color, [:wand]), ghost()]))
  expect "{Fashion {}.after(seconds + [praising([cat()])])}" == "the ghost, white, lace"
}

test "nothing stays in fashion for two weeks running" {
  week = [praising([cat(), ghost()])]
  expect Fashion {}.after(week).after(week) == Fashion { disguise: :ghost, color: :white }
}

test "a week without praise sets no fashion" {
  expect "{Fashion { color: :gold }.after([praising([])])}" == "nothing at all"
}
