// The seance is on Tuesday, day 8, the opera on Friday, day 11, and the garden party on Saturday,
// day 12. Ada returns things late, and Kit promptly.
import ./game { Game }
import ./garments { Garment, Kind }
import ./helpers { after_parties, ask, expect_notices, expect_refusal, numbers_at, play, say, till }

fn cape(place: Place, promises: [(Party, Person)] = []) -> Piece {
  Piece { garment: Garment { kind: :cape, color: :black }, place, reserved: Map.of_pairs(promises) }
}

test "the forecast counts the days from wherever the piece is" {
  (place, friday, saturday): (Place, Forecast, Forecast) = each(
    (:rack, :ready, :ready),
    (:fitted(:kit), :ready, :ready),
    (:fitted(:ada), :needs_rush, :needs_rush),
    (:laundry(11), :ready, :ready),
    (:laundry(12), :needs_rush, :ready),
    (:out(:ada, 12), :still_out(:ada, 12), :needs_rush),
  )
  expect forecast(cape(place), :seance, :opera) == friday
  expect forecast(cape(place), :seance, :garden) == saturday
}

test "only an earlier reservation changes a forecast" {
  piece = cape(:rack, [(:garden, :ada), (:opera, :kit)])
  expect forecast(piece, :seance, :opera) == :ready
  expect forecast(piece, :seance, :garden) == :needs_rush
  check_promises(0, piece, :seance)
}

test "Saturday's piece can't go to a late returner on Friday" {
  (piece, tonight) = each(
    (cape(:rack, [(:garden, :kit), (:opera, :ada)]), Party.seance),
    (cape(:fitted(:ada), [(:garden, :kit)]), Party.opera),
  )
  expect check_promises(4, piece, tonight) fails Clash {
    at: 4,
    wearer: :ada,
    due: 14,
    customer: :kit,
    party: :garden,
  }
}

test "the lowest numbers are rushed while the till can pay, whoever they're for" {
  (till, outcomes, left): (Size, List<Outcome>, Int) = each(
    (1, [:lapsed, :lapsed, :lapsed, :fitted], 1),
    (4, [:rushed, :rushed, :lapsed, :fitted], 0),
    (9, [:rushed, :rushed, :rushed, :fitted], 3),
  )
  kinds: List<Kind> = [:hood, :veil, :cape, :wand]
  customers: List<Person> = [:kit, :hugo, :kit, :hugo]
  var shop = Shop.new(kinds.map(kind => Garment { kind, color: :black }), till)
  for at in 0..3 { shop.fit(:ada, at) }
  shop.rent(:ada, due: 11)
  shop.start_day(11)
  for at, customer in reverse customers { shop.reserve(customer, :opera, at) }
  for at in 0..4 { shop.reserve(:nell, :garden, at) }

  expect hand_over_all(edit shop, :opera).map(handover => handover.outcome) == outcomes
  expect shop.crowns == left
  for at, piece in shop.pieces {
    expect piece.place
      == if outcomes[at] == :lapsed { :laundry(13) } else { :fitted(customers[at]) }
    expect piece.reserved.keys() == [:garden]
  }
}

// The rest are about reservations as the player meets them, in season 3.

test "a piece that a prompt customer wears on Tuesday is fitted free on Friday" {
  var game = Game.new(3)
  answer = say(edit game, "reserve hugo friday 2 12 18")
  expect answer.contains("Looks like a motley pirate. Wish granted. Style 5:")
  expect answer.ends_with(
    "Piece 2, blue tricorn: ready. Piece 12, black tailcoat: ready. Piece 18, blue cutlass: ready."
  )
  expect till(game) == 40

  _ = say(edit game, "dress jasper 1 6 12")
  expect say(edit game, "mirror hugo friday") == answer and say(edit game, "week").contains(answer)
  expect say(edit game, "rack")
    .contains("12 black tailcoat fitted to Jasper the actor reserved for Mayor Hugo, Friday 13")

  expect not say(edit game, "party anyway").contains("rushed")
  expect numbers_at(game, :fitted(:hugo)) == [2, 12, 18] and till(game) == 53
}

test "a piece that a tardy customer wears on Tuesday is rushed on Friday" {
  var game = Game.new(3)
  play(edit game, ["reserve hugo friday 2 12 18", "dress jasper 1 6 9", "dress ada 10 12 16"])

  week = say(edit game, "week")
  expect week.contains("Piece 12, black tailcoat: needs a rush.")
  expect week.ends_with("Rushes for Friday: 2 crowns.")

  report = say(edit game, "party")
  expect report.contains("is pleased 13 crowns") and report.contains("is pleased 22 crowns")
  expect report.contains("Piece 12 was rushed for Mayor Hugo. Rushes cost 2 crowns.")
  expect numbers_at(game, :fitted(:hugo)) == [2, 12, 18] and till(game) == 73
  expect numbers_at(game, :laundry(6)) == [10, 16]
}

test "a refused reservation says why, and changes nothing" {
  var game = Game.new(3)
  (line, reason) = each(
    ("reserve jasper tuesday 2", "Tuesday isn't the day of a later party this week."),
    ("reserve hugo saturday 2", "Saturday isn't the day of a later party this week."),
    ("reserve nell friday 2", "Nell the florist isn't one of Friday's customers."),
    ("reserve hugo friday 1 2", "Pieces 1 and 2 are both for the head."),
    ("reserve hugo friday 2 99", "There's no piece 99."),
    ("release hugo friday 2", "Piece 2 isn't reserved for Mayor Hugo on Friday."),
    ("buy blue eyepatch for nell friday", "Nell the florist isn't one of Friday's customers."),
    ("release hugo friday 0", "There's no piece 0."),
    ("mirror jasper tuesday", "Tuesday isn't the day of a later party this week."),
  )
  expect_refusal(edit game, line, reason)
}

test "a release only cancels that customer's own pieces" {
  var game = Game.new(3)
  play(edit game, ["reserve hugo friday 2 12 18", "reserve ada friday 5"])
  expect say(edit game, "release hugo friday 2 5")
    == "Piece 5 isn't reserved for Mayor Hugo on Friday."
  expect say(edit game, "release hugo friday 12 12").contains("Friday: blue tricorn, blue cutlass.")
  expect not say(edit game, "release hugo friday").contains("Reserved")
  expect say(edit game, "mirror ada friday").contains("Reserved for Friday: gold tiara.")
}

const tiara_clash = "Piece 5 would be out with Madame Isolde until Monday,"
  + " too late for Colonel Basil on Saturday. They can't both have it."

test "a late returner's Friday and someone's Saturday clash, whichever came first" {
  var game = after_parties(2)
  expect say(edit game, "reserve isolde friday 5 8 11 15").contains("WISH NOT MET: 46% like it")
  bought = say(edit game, "buy blue trident for isolde friday")
  expect bought.starts_with("Bought piece 19: blue trident. You have 34 crowns.")
  expect bought.contains("Wish granted: 66% like it")
  expect bought.ends_with("Piece 19, blue trident: ready.")

  expect say(edit game, each("reserve basil saturday 5 13 16", "reserve basil saturday 16 13 5"))
    == tiara_clash
  expect not say(edit game, "rack").contains("Basil")
  _ = say(edit game, "release isolde friday 5")
  expect say(edit game, "reserve basil saturday 5 13 16")
    .contains("Reserved for Saturday: gold tiara, crimson gown, violet wand.")
  expect say(edit game, "reserve isolde friday 5") == tiara_clash
}

test "Saturday's piece can be worn on Friday, but not by a late returner" {
  var game = after_parties(2)
  play(edit game, ["reserve basil saturday 5 13 16", "party anyway"])
  expect say(edit game, each("dress isolde 5", "dress isolde 8 5")) == tiara_clash
  expect numbers_at(game, :fitted(:isolde)).is_empty()
  expect say(edit game, "dress nell 5").contains("Wearing: gold tiara.")
  expect say(edit game, "mirror basil saturday").ends_with(
    "Piece 5, gold tiara: needs a rush. Piece 13, crimson gown: ready. Piece 16, violet wand: ready."
  )
}

test "a piece that's fitted to a late returner on Friday can't be reserved" {
  var game = after_parties(2)
  play(edit game, ["reserve isolde friday 5", "party anyway"])
  expect say(edit game, "reserve basil saturday 5") == tiara_clash

  // It's an ordinary fitting by now.
  _ = say(edit game, "undress isolde")
  expect say(edit game, "reserve basil saturday 5").ends_with("Piece 5, gold tiara: ready.")
}

test "a reservation lapses if the till can't pay for its rush" {
  var game = after_parties(2)
  play(edit game, ["reserve nell friday 5 13 16", "reserve basil saturday 5 13 16"])

  for kind in ["gown", "gown", "cape", "cape"] { _ = say(edit game, "buy gold {kind}") }
  expect till(game) == 0

  _ = say(edit game, "party anyway")
  report = say(edit game, "party anyway")
  expect report.contains("Nell the florist wanted something else 5 crowns")
  expect report.contains(
    "Piece 5 was rushed for Colonel Basil. Piece 13 was rushed for Colonel Basil."
      + " Colonel Basil is missing piece 16, which you can't afford to rush."
      + " Rushes cost 4 crowns. == Week 2, Saturday"
  )
  expect numbers_at(game, :fitted(:basil)) == [5, 13] and till(game) == 1
  expect numbers_at(game, :laundry(14)) == [16] and not say(edit game, "rack").contains("reserved")
}

test "an alteration says what it does to each reservation" {
  var game = after_parties(2)
  expect say(edit game, "reserve jasper friday 1 6 9 12 16").contains("Wish granted: 56% like it")
  saturday = say(edit game, "reserve jasper saturday 5 15 16")
  expect saturday.contains("Looks like a motley fairy.")
  expect saturday.count(": ready.") == 2 and saturday.ends_with("16, violet wand: needs a rush.")

  expect say(edit game, "trim 6 lace")
    == "Altered piece 6: lacy black domino. You have 37 crowns."
      + " Reserved for Jasper the actor on Friday. WISH NOT MET: 54% like it, and 55% will do."
  expect say(edit game, "mirror jasper friday").contains("54% like it")

  _ = say(edit game, "dress hugo 16")
  dyed = say(edit game, "dye 16 gold")
  expect dyed.contains("Wearing: gold wand.")
  expect dyed.contains("Reserved for Jasper the actor on Friday. Wish granted: 62% like it")
  expect dyed.ends_with("Reserved for Jasper the actor on Saturday. Wish granted.")

  _ = say(edit game, "release jasper friday")
  expect say(edit game, "mirror jasper saturday").count(": ready.") == 3
}

test "reserved outfits can be twins, and a piece is taken with a notice" {
  var game = after_parties(2)
  _ = say(edit game, "reserve jasper saturday 5 15 16")
  for piece in ["gold tiara", "blue leotard"] {
    _ = say(edit game, "buy {piece} for basil saturday")
  }

  expect say(edit game, "buy green wand for basil saturday")
    .contains("TWINS! 86% like Jasper the actor.")
  expect till(game) == 21

  answer = say(edit game, "reserve basil saturday 16")
  expect answer.starts_with(
    "You take piece 16 back from Jasper the actor, who is left half a fairy."
  )
  expect answer.contains("Close, but safe: 66% like Jasper the actor.")
  expect say(edit game, "mirror jasper saturday").contains("Looks like half a fairy.")
  expect say(edit game, "rack").ends_with("21 green wand")
  expect say(edit game, "reserve basil saturday 5 15").count("who is left with nothing.") == 2
}

test "a piece that's bought for a later party is answered with just the bill and the mirror" {
  var game = Game.new(3)
  _ = say(edit game, "reserve hugo friday 2 12 18")
  answer = "{ask(edit game, "buy blue eyepatch for hugo friday")}"
  mirror = ask(edit game, "mirror hugo friday")
  expect answer == "Bought piece 19: blue eyepatch. You have 37 crowns.\n\n{mirror}"
  expect not answer.contains("Reserved for Mayor Hugo on Friday.")
}

test "a piece is only taken from a customer of the same party" {
  var game = after_parties(2)
  play(edit game, ["dress hugo 9", "reserve nell friday 9", "reserve basil saturday 9"])
  expect_notices(edit game, "dress basil 9", "basil", ["You take piece 9 back from Mayor Hugo."])
  expect_notices(edit game, "reserve jasper friday 9", "jasper friday", [
    "You take piece 9 back from Nell the florist, who is left with nothing.",
  ])

  play(edit game, ["undress basil", "release basil saturday"])
  var untouched = after_parties(2)
  expect say(edit game, "rack") == say(edit untouched, "rack")
    .replace("9 black cape", "9 black cape reserved for Jasper the actor, Friday")
}
