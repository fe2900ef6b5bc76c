// The seance is on Tuesday, day 8, the opera on Friday, day 11, and the garden party on Saturday,
// day 12. Ada returns things late, and Kit promptly.
import ./garments { Garment, Kind }

fn cape(place: Place, promises: [(Party, Person)] = []) -> Piece {
  Piece { garment: Garment { kind: :cape, color: :black }, place, reserved: Map.of_pairs(promises) }
}

test "the forecast counts the days from wherever the piece is" {
  (place, friday, saturday): (Place, Forecast, Forecast) = each(
    (:rack, :ready, :ready),
    (:fitted(:kit), :ready, :ready),
    (:fitted(:ada), :needs_rush, :needs_rush),
    (:laundry(11), :ready, :ready),
    (:laundry(12), :needs_rush, :ready),
    (:out(:ada, 12), :still_out(:ada, 12), :needs_rush),
  )
  expect forecast(cape(place), :seance, :opera) == friday
  expect forecast(cape(place), :seance, :garden) == saturday
}

test "only an earlier reservation changes a forecast" {
  piece = cape(:rack, [(:garden, :ada), (:opera, :kit)])
  expect forecast(piece, :seance, :opera) == :ready
  expect forecast(piece, :seance, :garden) == :needs_rush
  check_promises(0, piece, :seance)
}

test "Saturday's piece can't go to a late returner on Friday" {
  (piece, tonight) = each(
    (cape(:rack, [(:garden, :kit), (:opera, :ada)]), Party.seance),
    (cape(:fitted(:ada), [(:garden, :kit)]), Party.opera),
  )
  expect check_promises(4, piece, tonight) fails Clash {
    at: 4,
    wearer: :ada,
    due: 14,
    customer: :kit,
    party: :garden,
  }
}

test "the lowest numbers are rushed while the till can pay, whoever they're for" {
  (till, outcomes, left): (Size, List<Outcome>, Int) = each(
    (1, [:lapsed, :lapsed, :lapsed, :fitted], 1),
    (4, [:rushed, :rushed, :lapsed, :fitted], 0),
    (9, [:rushed, :rushed, :rushed, :fitted], 3),
  )
  kinds: List<Kind> = [:hood, :veil, :cape, :wand]
  customers: List<Person> = [:kit, :hugo, :kit, :hugo]
  var shop = Shop.new(kinds.map(kind => Garment { kind, color: :black }), till)
  for at in 0..3 { shop.fit(:ada, at) }
  shop.rent(:ada, due: 11)
  shop.start_day(11)
  for at, customer in reverse customers { shop.reserve(customer, :opera, at) }
  for at in 0..4 { shop.reserve(:nell, :garden, at) }

  expect hand_over_all(edit shop, :opera).map(handover => handover.outcome) == outcomes
  expect shop.crowns == left
  for at, piece in shop.pieces {
    expect piece.place
      == if outcomes[at] == :lapsed { :laundry(13) } else { :fitted(customers[at]) }
    expect piece.reserved.keys() == [:garden]
  }
}
