import ./garments { Color, Garment, Kind }
import ./helpers { flat, outfit, paragraphs }
import ./memory { Memory }
import ./town { Person }

fn ghost(wearer: Person, color: Color) -> Look {
  Look { wearer, outfit: outfit(color, [:hood, :veil, :robe]) }
}

fn customer(person: Person) -> Guest {
  Guest { person, party: :supper, wish: :novelty, from_rival: none }
}

fn printed(looks: [Look], guests: [Guest] = []) -> Text {
  flat(review(Room { party: :supper, fashion: Fashion {}, looks }, guests, []))
}

test "praised looks are described piece by piece, and credited" {
  text = printed([ghost(:kit, :blue), ghost(:ada, :violet)], [customer(:ada)])
  expect text.contains(
    "belonged to Lady Ada, a violet ghost from the little rental shop: violet hood, violet veil,"
  )
  expect text.contains(
    "Kit the groom, a blue ghost from Grimsby's: blue hood, blue veil, blue robe."
  )
}

test "triplets make one scandal, and get no praise" {
  text = printed([ghost(:ada, :blue), ghost(:hugo, :blue), ghost(:mabel, :blue)])
  expect text.count("Horrors!") == 1 and text.contains("in Mayor Hugo and Aunt Mabel.")
  expect text.contains("the kindest word is none")
}

type Variation { is_blue: Bool, has_lantern: Bool, has_cape: Bool }

// Ghosts with and without extra pieces make chains, in which a twin's twin may be no twin.
test "the scandals name everyone who met a twin, and nobody else" (variations: [Variation; 5]) {
  var looks = List<Look>()
  for at, variation in variations {
    var look = ghost(Person.all[at], if variation.is_blue { :blue } else { :white })
    if variation.has_lantern { look.outfit.put_on(Garment { kind: :lantern, color: :gold }) }
    if variation.has_cape { look.outfit.put_on(Garment { kind: :cape, color: :gold }) }
    looks.push(look)
  }

  items = paragraphs(review(Room { party: :supper, fashion: Fashion {}, looks }, [], []))
  for look in looks {
    is_named = items.any(item => item.starts_with("Horrors!") and item.contains(look.wearer.title))
    expect is_named == (looks.count(other => are_twins(look.outfit, other.outfit)) > 1)
  }
}

test "Grimsby's gets the credit for its own customer" {
  look = ghost(:kit, :blue)
  guest = Guest { ..customer(:kit), from_rival: look.outfit }
  expect printed([look], [guest]).contains("Kit the groom, a blue ghost from Grimsby's:")
}

test "a copy that isn't like its model goes unremarked" {
  model = Memory {
    look: Look { wearer: :hugo, outfit: outfit(:gold, [:cape]) },
    party: :supper,
    source: :saw,
  }

  guest = Guest { ..customer(:ada), wish: :imitate(model) }
  expect not printed([ghost(:ada, :blue)], [guest]).contains("owed a good deal")
}

test "half a disguise, a copy and an absence are all noticed" {
  half = Look { wearer: :hugo, outfit: outfit(:gold, [:ears, :cape]) }
  model = Memory { look: ghost(:hugo, :white), party: :supper, source: :saw }
  guests = [Guest { ..customer(:ada), wish: :imitate(model) }, customer(:kit)]
  text = printed([half, ghost(:ada, :blue)], guests)
  expect text.contains("Mayor Hugo came as half a bat.")
  expect text.contains("Lady Ada owed a good deal to Mayor Hugo, who noticed.")
  expect text.contains("Kit the groom pleaded a headache")
  expect printed([ghost(:ada, :blue)], guests).contains("owed a good deal to Mayor Hugo. ")
}

test "a half disguise that's stylish enough to be praised isn't also mocked" {
  star = Look { wearer: :ada, outfit: outfit(:violet, [:ears, :whiskers, :cutlass], :lace) }
  half = Look { wearer: :hugo, outfit: outfit(:gold, [:ears, :cape]) }
  fashion = Fashion { color: :violet, trim: :lace }
  text = flat(review(Room { party: :supper, fashion, looks: [star, half] }, [], []))
  expect text.contains("The night belonged to Lady Ada, half a cat")
  expect not text.contains("Lady Ada came as")
  expect text.contains("Mayor Hugo came as half a bat.")
}

// Everyone wears lace in their favorite color, so any jumble of pieces may be in fashion.
test "the column has one opinion of each guest, and mocks a muddle if there's one left" (
  wardrobes: [[Kind; 5]; 4],
  color: Color,
) {
  looks = List.filled_by(wardrobes.size, at => {
    wearer = Person.all[at]
    Look { wearer, outfit: outfit(wearer.favorite, wardrobes[at], :lace) }
  })

  // Lady Ada meets her twin.
  room = Room {
    party: :supper,
    fashion: Fashion { color, trim: :lace },
    looks: looks + [Look { ..looks[0], wearer: :jasper }],
  }

  items = paragraphs(review(room, [], []))
  var muddles = 0, mocked = 0
  for look in room.looks {
    name = look.wearer.title
    is_praised = items.any(item => item.contains("to {name}, "))
    is_scandal = items.any(item => item.starts_with("Horrors!") and item.contains(name))
    is_muddle = not is_praised and not is_scandal and recognize(look.outfit) is not :whole(_)
    is_mocked = items.any(item => item.contains("{name} came as"))
    expect Int(is_praised) + Int(is_scandal) + Int(is_mocked) <= 1
    if is_mocked { expect is_muddle }
    muddles += Int(is_muddle)
    mocked += Int(is_mocked)
  }

  expect mocked == min(muddles, 1)
}

test "the week's last column names the new fashion" {
  expect flat(decree(Fashion { color: :gold, trim: :lace })).ends_with("fashion: gold, lace.")
  expect flat(decree(Fashion {})).contains("wear what you like")
}
