import ./helpers { outfit }

fn cat() -> Look {
  Look { wearer: :ada, outfit: outfit(:gold, [:ears, :whiskers, :tail]) }
}

fn bat() -> Look {
  Look { wearer: :greta, outfit: outfit(:black, [:ears, :fangs, :wings]) }
}

fn ghost() -> Look {
  Look { wearer: :kit, outfit: outfit(:white, [:hood, :veil, :robe]) }
}

fn one_evening() -> List<Evening> {
  [Evening { party: :supper, looks: [cat(), bat(), ghost()], praised: [cat()] }]
}

test "a guest remembers the whole room" {
  known = memories(:kit, one_evening())
  expect known.map(memory => memory.look) == [cat(), bat(), ghost()]
  expect known.all(memory => memory.source == :saw)
}

test "a reader who stayed home knows only what the column described" {
  expect memories(:cora, one_evening()) == [Memory { look: cat(), party: :supper, source: :read }]
}

test "someone who neither came nor reads can't admire even their idol's look" {
  expect Person.basil.idol == :ada and memories(:basil, one_evening()).is_empty()
  expect admired(:basil, one_evening()).is_empty()
}

test "people admire their idol and whoever was praised, but not themselves" {
  expect admired(:kit, one_evening()).map(memory => memory.look) == [cat(), bat()]
  expect admired(:ada, one_evening()).is_empty()
}

test "an outfit only reminds those who know its twin" {
  expect remembers_twin(:ada, one_evening(), bat().outfit)
  expect not remembers_twin(:cora, one_evening(), bat().outfit)
  expect remembers_twin(:cora, one_evening(), cat().outfit)
}
