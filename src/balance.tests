// A robot shopkeeper plays whole seasons, to show that the lease can be met, and that it takes
// care.
import random { Rng }
import ./garments { Color, Garment, Kind, Slot, fancy_trims }
import ./guests { Guest }
import ./receipts { receipt, verdict }
import ./season { Season, gossip_price, lease }
import ./shop { Shop }
import ./wishes { choose_disguise }

// Fits a spare piece of one of these kinds, or else perhaps buys one. Returns its position.
fn find_piece(edit shop: Shop, kinds: [Kind], color: Color, edit rng: Rng) -> Size? {
  spare = List.filled_by(shop.pieces.size, at => at).filter(at => {
    piece = shop.pieces[at]
    piece.place is :rack | :laundry(_) and kinds.has(piece.garment.kind)
  })

  if rng.choice(spare) is some(at) {
    if shop.pieces[at].place != :rack { shop.rush(at) }
    return at
  }

  kind = try rng.choice(kinds)
  if rng.below(2) == 0 { shop.buy(Garment { kind, color }) } else { none }
}

// Tries one outfit at random, loosely guided by the wish. It fails if the money runs out.
fn improvise(edit shop: Shop, guest: Guest, edit rng: Rng) {
  wish = guest.wish
  kinds = match wish {
    :imitate(memory) => memory.look.outfit.garments().map(garment => garment.kind)
    :disguise(wanted) => copy wanted.kinds
    else => copy choose_disguise(guest.party, edit rng).kinds
  }

  color = if wish is :color(wanted) { wanted } else { Color.all[rng.below(Color.all.size)] }
  trim = if wish is :trim(wanted) { wanted } else { fancy_trims[rng.below(fancy_trims.size)] }
  (dye_odds, trim_odds) = (rng.below(4), rng.below(3))
  for slot in Slot.all {
    at = find_piece(edit shop, kinds.filter(kind => kind.slot == slot), color, edit rng)
      else continue
    shop.fit(guest.person, at)
    had = shop.pieces[at].garment
    if had.color != color and rng.below(4) < dye_odds { shop.alter(at, :dye(color)) }
    if had.trim != trim and rng.below(4) < trim_odds { shop.alter(at, :trim(trim)) }
  }
}

// Money in the till, with some credit for renown and for stock that can be rented again.
fn worth(season: Season, guest: Guest) -> Int {
  paid = receipt(guest.person, verdict(guest, season.room(), season.past), [])
  season.shop.crowns + paid.crowns + 2 * paid.renown + 2 * season.shop.pieces.size
}

// Keeps the best of this many tries for each customer.
fn play(seed: Int, tries: Int) -> Season {
  var season = Season.new(seed), rng = random.new(seed)
  while not season.is_over {
    if season.shop.crowns >= gossip_price { season.buy_gossip() }
    for guest in season.customers_at(season.tonight) {
      var best = copy season, best_worth = worth(season, guest)
      for _ in 0..tries {
        var draft = copy season
        improvise(edit draft.shop, guest, edit rng) catch _ { continue }
        draft_worth = worth(draft, guest)
        if draft_worth > best_worth {
          best = draft
          best_worth = draft_worth
        }
      }

      season = best
    }

    _ = season.pass_night()
  }

  season
}

test "a careful shopkeeper meets the lease" {
  set_time_limit(120s)
  expect play(each(0..4), tries: 300).shop.crowns >= lease
}

test "one who sends out the first thing that comes to hand doesn't" {
  expect play(each(0..4), tries: 1).shop.crowns < lease
}
