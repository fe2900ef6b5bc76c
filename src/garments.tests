import ./helpers { outfit }

test "a garment replaces the one in its slot" {
  expect "{outfit(:black, [:cape, :fangs, :wings])}" == "black fangs, black wings"
  expect "{outfit(:gold, [:gown], :lace)}" == "lacy gold gown"
}

test "a main color takes three pieces, and a trim takes two" {
  expect outfit(:blue, [:cape, :gown]).main_color() is none
  expect outfit(:blue, [:cape, :gown, :wand]).main_color() == :blue
  expect not outfit(:blue, [:cape], :lace).shows(:lace)
  expect outfit(:blue, [:cape, :gown], :lace).shows(:lace)
}

test "cut counts for half, color for two fifths and trim for a tenth" {
  model = outfit(:black, [:cape, :gown])
  expect resemblance(model, outfit(:white, [:cape, :gown], :lace)) == 50
  expect resemblance(model, outfit(:black, [:wings, :robe], :lace)) == 40
  expect resemblance(model, outfit(:white, [:wings, :robe])) == 10
  expect resemblance(model, outfit(:black, [:tophat, :wand])) == 0
}

test "an extra piece on either side lessens the resemblance" {
  small = outfit(:black, [:cape, :gown, :fangs])
  large = outfit(:black, [:cape, :gown, :fangs, :goblet])
  expect resemblance(small, large) == 75 and resemblance(large, small) == 75
}

test "twins begin at 70%" {
  model = outfit(:black, [:tophat, :fangs, :cape, :gown, :wand])
  var other = outfit(:black, [:hood, :veil, :wings, :gown, :wand])
  expect resemblance(model, other) == 70 and are_twins(model, other)
  other.put_on(Garment { kind: :wand, color: :black, trim: :lace })
  expect resemblance(model, other) == 68 and not are_twins(model, other)
}

// A reader's memory of a look is only fair if the words are enough to make it again.
fn read_back(phrase: Str) -> Garment? {
  words = phrase.words().list()
  trim: Trim = match words {
    [_, _] => :plain
    ["feathered", _, _] => :feathers
    ["sequined", _, _] => :sequins
    ["lacy", _, _] => :lace
    ["tattered", _, _] => :tatters
    else => return none
  }

  kind = try Kind.from_name(words[words.size - 1])
  Garment { kind, color: try Color.from_name(words[words.size - 2]), trim }
}

test "an outfit can be made again from its description" (garments: List<Garment>) {
  // Some are worn over a full outfit, so that all five slots are often filled.
  kinds: List<Kind> = [:tophat, :fangs, :cape, :gown, :wand]
  var worn = outfit(:black, kinds[..each(1, 5)])
  for garment in garments { worn.put_on(garment) }
  expect Outfit.of("{worn}".split(',').filter_map(phrase => read_back(phrase))) == worn
}
