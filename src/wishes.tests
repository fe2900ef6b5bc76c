import ./helpers { outfit }
import ./memory { Look }

fn cat(color: Color, trim: Trim = :plain) -> Outfit {
  outfit(color, [:ears, :whiskers, :tail], trim)
}

fn first_week() -> List<Evening> {
  star = Look { wearer: :ada, outfit: cat(:gold) }
  [Evening { party: :regatta, looks: [star], praised: [star] }]
}

fn many_wishes(
  person: Person,
  party: Party,
  fashion: Fashion = Fashion { color: :gold, trim: :lace },
) -> List<Wish> {
  var rng = random.new(1), wishes = List<Wish>()
  for _ in 0..200 {
    wishes.push(make_wish(person, party, first_week(), fashion, edit rng))
  }

  wishes
}

test "a reader's wishes follow last week's column" {
  wishes = many_wishes(:cora, :seance)
  expect wishes.has(:imitate(memories(:cora, first_week())[0]))
  expect wishes.has(:color(:gold)) and wishes.has(:trim(:lace)) and wishes.has(:novelty)
}

test "someone who saw and read nothing just asks for a disguise" {
  expect many_wishes(:basil, :seance).all(wish => wish is :disguise(_))
}

test "the disguise in fashion draws readers, and nobody else" {
  fashion = Fashion { disguise: :mermaid }
  usual = many_wishes(:cora, :rogues, Fashion {}).count(wish => wish == :disguise(:mermaid))
  asked = many_wishes(:cora, :rogues, fashion).count(wish => wish == :disguise(:mermaid))

  // About a fifth of a reader's 200 wishes should be for it.
  expect usual < 10 and asked > 25
  expect many_wishes(:basil, :rogues, fashion) == many_wishes(:basil, :rogues, Fashion {})
}

test "a look is only copied in the week after it was worn" {
  expect not many_wishes(:cora, :rogues).any(wish => wish is :imitate(_))
}

test "a color or a trim has to come as a whole disguise" {
  half = outfit(:blue, [:ears, :whiskers, :wand], :lace)
  wish = each(Wish.color(:blue), Wish.trim(:lace), Wish.disguise(:cat))
  expect wish.is_granted(cat(:blue, :lace), :cora, [])
  expect not wish.is_granted(half, :cora, [])
}

test "the same cut in another color is a copy, until its trim differs too" {
  wish = Wish.imitate(memories(:cora, first_week())[0])
  expect wish.is_granted(cat(:blue), :cora, first_week())
  expect not wish.is_granted(cat(:blue, :lace), :cora, first_week())
}

test "what's new depends on who is asking" {
  expect not Wish.novelty.is_granted(cat(:blue), :cora, first_week())
  expect Wish.novelty.is_granted(cat(:blue), :basil, first_week())
}
