import ./fashion { Fashion }
import ./garments { Color, Trim }
import ./helpers { outfit }

fn ghost(wearer: Person, color: Color, trim: Trim = :plain) -> Look {
  Look { wearer, outfit: outfit(color, [:hood, :veil, :robe], trim) }
}

// Mabel asked for a ghost, and her favorite color is white.
fn mabel_among(looks: [Look]) -> Verdict {
  guest = Guest { person: :mabel, party: :supper, wish: :disguise(:ghost), from_rival: none }
  verdict(guest, Room { party: :supper, fashion: Fashion {}, looks }, [])
}

test "each verdict has its cause" {
  cat = Look { wearer: :mabel, outfit: outfit(:white, [:ears, :whiskers, :tail]) }
  expect mabel_among([ghost(:kit, :white)]) == :stayed_home
  expect mabel_among([cat]) == :disappointed
  expect mabel_among([ghost(:mabel, :white)]) == :pleased
  expect mabel_among([ghost(:mabel, :white, :lace)]) == :delighted
  expect mabel_among([ghost(:mabel, :white, :lace), ghost(:kit, :white)]) == :mortified
}

test "the verdict sets the pay, and the column adds renown" {
  praised = [ghost(:mabel, :white), ghost(:kit, :blue)]
  expect receipt(:mabel, :delighted, praised) is Receipt { crowns: 21, renown: 4, .. }
  expect receipt(:kit, :disappointed, praised) is Receipt { crowns: 4, renown: 0, .. }
  expect receipt(:ada, :mortified, praised) is Receipt { crowns: 0, renown: -3, .. }
}
