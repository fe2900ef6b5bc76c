import ./garments { Color, Outfit }
import ./helpers { flat, outfit }
import ./memory { Memory }
import ./town { Person }

fn ghost(wearer: Person, color: Color) -> Look {
  Look { wearer, outfit: outfit(color, [:hood, :veil, :robe]) }
}

fn customer(person: Person) -> Guest {
  Guest { person, party: :supper, wish: :novelty, from_rival: none }
}

fn printed(looks: [Look], guests: [Guest] = []) -> Text {
  flat(review(Room { party: :supper, fashion: Fashion {}, looks }, guests, []))
}

test "praised looks are described piece by piece, and credited" {
  text = printed([ghost(:kit, :blue), ghost(:ada, :violet)], [customer(:ada)])
  expect text.contains(
    "belonged to Lady Ada, a violet ghost from the little rental shop: violet hood, violet veil,"
  )
  expect text.contains(
    "Kit the groom, a blue ghost from Grimsby's: blue hood, blue veil, blue robe."
  )
}

test "triplets make one scandal, and get no praise" {
  text = printed([ghost(:ada, :blue), ghost(:hugo, :blue), ghost(:mabel, :blue)])
  expect text.count("Horrors!") == 1 and text.contains("in Mayor Hugo and Aunt Mabel.")
  expect text.contains("the kindest word is none")
}

test "half a disguise, a copy and an absence are all noticed" {
  half = Look { wearer: :hugo, outfit: outfit(:gold, [:ears, :cape]) }
  model = Memory { look: ghost(:hugo, :white), party: :supper, source: :saw }
  guests = [Guest { ..customer(:ada), wish: :imitate(model) }, customer(:kit)]
  text = printed([half, ghost(:ada, :blue)], guests)
  expect text.contains("Mayor Hugo came as half a bat.")
  expect text.contains("Lady Ada owed a good deal to Mayor Hugo, who noticed.")
  expect text.contains("Kit the groom pleaded a headache")
}

test "the week's last column names the new fashion" {
  expect flat(decree(Fashion { color: :gold, trim: :lace })).ends_with("fashion: gold, lace.")
  expect flat(decree(Fashion {})).contains("wear what you like")
}
