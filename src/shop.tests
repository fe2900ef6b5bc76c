import ./garments { Kind }
import ./helpers { outfit }

// Its pieces are a cape, wings and fangs, in that order.
fn small_shop(crowns: Size) -> Shop {
  kinds: List<Kind> = [:cape, :wings, :fangs]
  Shop.new(kinds.map(kind => Garment { kind, color: :black }), crowns)
}

test "a rented piece has to come back and be cleaned" {
  var shop = small_shop(0)
  shop.fit(:ada, 0)
  shop.rent(:ada, due: 2)
  for day in 1..4 {
    shop.start_day(day)
    expect shop.fit(:kit, 0) fails :away(0)
  }

  shop.start_day(4)
  shop.fit(:kit, 0)
  expect shop.fitting(:kit) == outfit(:black, [:cape])
}

test "only a piece that has come back can be rushed, and at a price" {
  var shop = small_shop(1)
  shop.fit(:ada, 0)
  shop.rent(:ada, due: 1)
  expect shop.rush(0) fails :not_in_laundry(0)
  shop.start_day(1)
  expect shop.rush(0) fails :too_dear
  shop.earn(1)
  shop.rush(0)
  expect shop.crowns == 0 and shop.pieces[0].place == :rack
}

test "a piece is in one fitting at a time, and a slot holds one piece" {
  var shop = small_shop(0)
  for at in 0..3 { shop.fit(:ada, at) }
  expect shop.fitting(:ada) == outfit(:black, [:wings, :fangs])
  shop.fit(:kit, 2)
  expect shop.fitting(:ada) == outfit(:black, [:wings])
  shop.unfit(1)
  expect shop.fitting(:ada).is_empty() and shop.fitting(:kit) == outfit(:black, [:fangs])
}

test "buying takes the price from the till" {
  var shop = small_shop(12)
  expect shop.buy(Garment { kind: :gown, color: :gold }) == 3
  expect shop.buy(Garment { kind: :ears, color: :gold }) fails :too_dear
  expect shop.crowns == 0 and shop.pieces.size == 4
  shop.earn(3)
  expect shop.buy(Garment { kind: :ears, color: :gold }) == 4 and shop.crowns == 0
}

test "a piece can be altered during a fitting, but not once it's out" {
  var shop = small_shop(4)
  shop.fit(:ada, 0)
  shop.alter(0, :recut(:tail))
  expect shop.fitting(:ada) == outfit(:black, [:tail]) and shop.crowns == 1
  expect shop.alter(0, :dye(:gold)) fails Refusal.too_dear
  shop.earn(1)
  shop.alter(0, :dye(:gold))
  expect shop.crowns == 0
  shop.rent(:ada, due: 1)
  expect shop.alter(0, :trim(:lace)) fails Refusal.away(0)
}

test "a piece is reserved for one customer at each party, and a slot holds one piece" {
  var shop = small_shop(0)
  shop.reserve(:ada, :garden, 0)
  for at in 0..3 { shop.reserve(:ada, :opera, at) }
  expect shop.reserved_outfit(:ada, :opera) == outfit(:black, [:wings, :fangs])
  shop.reserve(:kit, :opera, 2)
  expect shop.reserved_outfit(:ada, :opera) == outfit(:black, [:wings])
  shop.release(:opera, 1)
  expect shop.reserved_outfit(:ada, :opera).is_empty()
  expect shop.reserved_outfit(:kit, :opera) == outfit(:black, [:fangs])
  expect shop.reserved_outfit(:ada, :garden) == outfit(:black, [:cape])
}

test "a reservation follows its piece, and doesn't move it" {
  var shop = small_shop(3)
  shop.reserve(:kit, :opera, 0)
  shop.alter(0, :recut(:tail))
  shop.fit(:ada, 0)
  shop.rent(:ada, due: 11)
  shop.reserve(:nell, :garden, 0)
  expect shop.pieces[0].place == :out(:ada, 11)
  expect shop.reserved_outfit(:kit, :opera) == outfit(:black, [:tail])
  expect shop.reserved_outfit(:nell, :garden) == outfit(:black, [:tail])
}
