import ./helpers { outfit }
import ./memory { Memory, Look }

test "nobody is invited twice, and Grimsby dresses all but the customers" (
  seed: u32,
  party: Party,
) {
  var rng = random.new(seed)
  guests = invite(party, 3, [], Fashion {}, edit rng)
  expect Set.of(guests.map(guest => guest.person)).size == party.guests
  expect guests.count(guest => guest.is_customer()) == 3
  expect not guests.any(guest => guest.from_rival is some(worn) and worn.is_empty())
}

test "Grimsby's copy is always close enough to count" (seed: u32, person: Person) {
  var rng = random.new(seed)
  look = Look { wearer: :ada, outfit: outfit(:gold, [:tiara, :cape, :gown], :lace) }
  wish = Wish.imitate(Memory { look, party: :supper, source: :read })
  expect wish.is_granted(rival_outfit(wish, person, :seance, edit rng), person, [])
}

// All the pieces of 200 outfits made for one wish.
fn grimsbys_pieces(wish: Wish, person: Person) -> List<Garment> {
  var rng = random.new(1), pieces = List<Garment>()
  for _ in 0..200 {
    pieces.extend(rival_outfit(wish, person, :seance, edit rng).garments())
  }

  pieces
}

test "about a third of a copy is in its wearer's favorite color, and none in its model's" {
  look = Look { wearer: :ada, outfit: outfit(:gold, [:tiara, :cape, :gown], :lace) }
  pieces = grimsbys_pieces(:imitate(Memory { look, party: :supper, source: :saw }), :kit)
  expect Person.ada.favorite == :violet and Person.kit.favorite == :green
  expect pieces.size == 600 and pieces.all(piece => piece.color is :gold | :green)
  expect 160 < pieces.count(piece => piece.color == :green) < 240
}

test "Grimsby mostly makes what was asked for" {
  cats = grimsbys_pieces(:disguise(:cat), :kit)
  expect cats.all(piece => piece.kind is :ears | :whiskers | :tail | :leotard)
  blues = grimsbys_pieces(:color(:blue), :kit)
  expect blues.count(piece => piece.color == :blue) * 3 > blues.size * 2
  laces = grimsbys_pieces(:trim(:lace), :kit)
  expect laces.count(piece => piece.trim == :lace) * 3 > laces.size * 2
}
