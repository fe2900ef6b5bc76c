// What the handbook says, and whether what `rules` promises is what happens.
import random
import ./game { Game }
import ./garments { Garment, are_twins }
import ./helpers { buy_outfit, flat, say }
import ./mirror { reflection }
import ./season { Season }

test "the handbook fits a terminal" {
  page = each(welcome(:isolde), help(), calendar(), catalog(), disguises(), rules())
  for line in page.lines { expect line.size < 80 }
}

test "the handbook takes its figures from the rules" {
  expect "{catalog()}".contains("back  cape 8, wings 9, tail 5")
  expect "{disguises()}".contains("fangs, cape, tailcoat/gown, goblet")
  expect rules().lines.join(" ").contains("rushed for 2 crowns each, lowest number first")
  expect "{help()}".contains("reserve NAME DAY NUMBER...")
  expect "{calendar()}".contains("Week 4  Sat  the Grand Masquerade")
}

test "the handbook mentions suggestions, and their price" {
  expect "{help()}".contains("suggest [NAME MODEL]")
  expect "{rules()}".contains("For 2 crowns, `suggest NAME MODEL`")
  expect "{catalog()}".contains("Sherry (2) is poured each time that you `suggest`")
}

const no_praise_for_twins = "a look with a twin is never praised."
const blind_spot = "without `gossip`, the mirror can miss a twin from Grimsby's."

test "the rules explain a stylish ghost who gets neither a warning nor praise" {
  var game = Game.new(18)
  answer = say(edit game, "dress jasper 3 8 14")
  expect answer.contains("a white ghost.") and answer.contains("Style 6:")
  expect not answer.contains("TWINS!")
  expect say(edit game, "party anyway").contains("Jasper the actor met a twin")
  expect game.season.past[0].praised.map(look => look.wearer) == [:greta]
  expect say(edit game, "rules").contains(each(no_praise_for_twins, blind_spot))
}

// Each night of a season in which the customers wear other guests' outfits, give or take a piece.
fn nights_of_copies(seed: Int) -> List<Season> {
  var season = Season.new(seed), rng = random.new(seed), nights = List<Season>()
  season.shop.earn(10_000)
  while not season.is_over {
    if rng.below(2) == 0 { season.buy_gossip() }
    for guest in season.customers_at(season.tonight) {
      model = rng.choice(season.room().looks) else panic("Grimsby's always has customers")
      stray = Garment { kind: Kind.all[rng.below(Kind.all.size)], color: :black }
      buy_outfit(edit season, guest, model.outfit.garments() + [stray])
    }

    nights.push(season)
    _ = season.pass_night()
  }

  nights
}

test "a look only goes without praise for a reason that the rules give" (seed: Int) {
  text = flat(rules())
  for season in nights_of_copies(seed) {
    room = season.room()
    praised = room.praised(season.past)
    for look in room.looks {
      if praised.has(look) { continue }
      style = room.style_of(look, season.past)
      if style < 5 or praised.count(other => room.style_of(other, season.past) >= style) == 2 {
        expect text.contains("two most stylish looks of 5 or more")
      } else {
        expect not room.twins_of(look).is_empty() and text.contains(no_praise_for_twins)
      }
    }
  }
}

test "the mirror only misses a twin where the rules say that it can" (seed: Int) {
  text = flat(rules())
  for season in nights_of_copies(seed) {
    for guest in season.customers_at(season.tonight) {
      shown = reflection(season, guest).lines
      for other in season.guests_at(season.tonight) {
        is_twin = other != guest and are_twins(season.outfit_of(guest), season.outfit_of(other))
        is_shown = shown.any(line => line.contains("TWINS!") and line.contains(other.person.title))
        if is_twin and not is_shown {
          expect not season.has_gossip and not other.is_customer() and text.contains(blind_spot)
        }
      }
    }
  }
}
