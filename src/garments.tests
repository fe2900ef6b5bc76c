import ./helpers { outfit }

test "a garment replaces the one in its slot" {
  expect "{outfit(:black, [:cape, :fangs, :wings])}" == "black fangs, black wings"
  expect "{outfit(:gold, [:gown], :lace)}" == "lacy gold gown"
}

test "a main color takes three pieces, and a trim takes two" {
  expect outfit(:blue, [:cape, :gown]).main_color() is none
  expect outfit(:blue, [:cape, :gown, :wand]).main_color() == :blue
  expect not outfit(:blue, [:cape], :lace).shows(:lace)
  expect outfit(:blue, [:cape, :gown], :lace).shows(:lace)
}

test "cut counts for half, color for two fifths and trim for a tenth" {
  model = outfit(:black, [:cape, :gown])
  expect resemblance(model, outfit(:white, [:cape, :gown], :lace)) == 50
  expect resemblance(model, outfit(:black, [:wings, :robe], :lace)) == 40
  expect resemblance(model, outfit(:white, [:wings, :robe])) == 10
  expect resemblance(model, outfit(:black, [:tophat, :wand])) == 0
}

test "an extra piece on either side lessens the resemblance" {
  small = outfit(:black, [:cape, :gown, :fangs])
  large = outfit(:black, [:cape, :gown, :fangs, :goblet])
  expect resemblance(small, large) == 75 and resemblance(large, small) == 75
}

test "twins begin at 70%" {
  model = outfit(:black, [:tophat, :fangs, :cape, :gown, :wand])
  var other = outfit(:black, [:hood, :veil, :wings, :gown, :wand])
  expect resemblance(model, other) == 70 and are_twins(model, other)
  other.put_on(Garment { kind: :wand, color: :black, trim: :lace })
  expect resemblance(model, other) == 68 and not are_twins(model, other)
}
