import ./garments { Garment }
import ./helpers { outfit }

test "a cape can belong to a vampire, a magician or half a bat" {
  expect recognize(outfit(:white, [:cape, :fangs, :tailcoat])) == :whole(:vampire)
  expect recognize(outfit(:white, [:cape, :tophat, :wand])) == :whole(:magician)
  expect recognize(outfit(:white, [:cape, :ears])) == :half(:bat)
  expect recognize(outfit(:white, [:cape])) == :nothing
}

test "a vampire all in black isn't mistaken for a bat" {
  expect recognize(outfit(:black, [:cape, :fangs, :tailcoat])) == :whole(:vampire)
}

test "its own color is one sign of a disguise" {
  expect recognize(outfit(:white, [:ears, :wings, :cutlass])) == :half(:bat)
  expect recognize(outfit(:black, [:ears, :wings, :cutlass])) == :whole(:bat)
}

test "a tie leaves the town guessing" {
  mixed = outfit(:white, [:ears, :fangs, :cape, :tailcoat])
  expect "{recognize(mixed)}" == "either a bat or a vampire"
}

test "two signs each of several disguises make half of the first that's listed" {
  expect recognize(outfit(:white, [:cape, :fangs])) == :half(:bat)
  expect recognize(outfit(:white, [:cape, :tailcoat])) == :half(:vampire)
}

test "a piece that was replaced is no longer a sign" {
  expect signs(outfit(:white, [:ears, :cape, :wings]), :bat) == 2
  expect signs(outfit(:white, [:ears, :cape, :tail]), :bat) == 1
}

test "every disguise can be worn in every color" {
  disguise = each(Disguise.all)
  color = each(Color.all)

  // Where two kinds share a slot, one may clash: a gold vampire in a gown could be a monarch.
  choices = [outfit(color, disguise.kinds), outfit(color, disguise.kinds.reversed())]
  expect choices.any(choice => recognize(choice) == :whole(disguise))
}

test "every kind of piece belongs to some disguise" {
  kind = each(Kind.all)
  expect Disguise.all.any(disguise => disguise.kinds.has(kind))
}

test "a glance gives the color and the disguise" {
  var cat = outfit(:blue, [:ears, :whiskers, :tail])
  expect at_a_glance(cat) == "a blue cat"
  cat.put_on(Garment { kind: :tail, color: :gold })
  expect at_a_glance(cat) == "a motley cat"
  expect at_a_glance(outfit(:blue, [:ears, :cape])) == "half a bat"
}
