// A referee scores whole seasons by the words of the handbook and NOTES.md, and the game has to
// agree. It takes the town's tables and people's memories from the game, and none of its rules.
import random { Rng }
import ../disguises { Disguise }
import ../fashion { Fashion }
import ../garments { Color, Garment, Outfit, Slot, Trim, fancy_trims, resemblance }
import ../guests { Guest }
import ../helpers { buy_outfit }
import ../memory { Look, memories }
import ../receipts { Receipt, Verdict }
import ../season { Season }
import ../town { Party, Person }

fn percent_alike(first: Outfit, second: Outfit) -> Int {
  var points = 0
  for a in first.garments() {
    for b in second.garments() {
      if a.kind.slot != b.kind.slot { continue }
      points += 50 * Int(a.kind == b.kind)
        + 40 * Int(a.color == b.color)
        + 10 * Int(a.trim == b.trim)
    }
  }

  points / Set.of((first.garments() + second.garments()).map(piece => piece.kind.slot)).size
}

fn color_of(outfit: Outfit) -> Color? {
  Color.all.first_where(color => outfit.garments().count(piece => piece.color == color) >= 3)
}

fn trims_of(outfit: Outfit) -> List<Trim> {
  fancy_trims.filter(trim => outfit.garments().count(piece => piece.trim == trim) >= 2)
}

fn disguise_of(outfit: Outfit) -> Disguise? {
  signs = Disguise.all.map(disguise => {
    outfit.garments().count(piece => disguise.kinds.has(piece.kind))
      + Int(color_of(outfit) == disguise.color)
  })

  Disguise.all.first_where(disguise => {
    own = signs[Int(disguise)]
    own >= 3 and signs.count(other => other >= own) == 1
  })
}

// The season just before a party, and what everyone is about to wear.
type Night { season: Season, looks: List<Look> }

fn Night.of(season: Season) -> Night {
  looks = season.guests_at(season.tonight).filter_map(guest => {
    fitted = season.shop.pieces.filter(piece => piece.place == :fitted(guest.person))
    if guest.is_customer() and fitted.is_empty() { return none }
    outfit = guest.from_rival else Outfit.of(fitted.map(piece => piece.garment))
    Look { wearer: guest.person, outfit }
  })

  Night { season, looks }
}

fn Night.recalls(self, person: Person, outfit: Outfit, percent: Int) -> Bool {
  memories(person, @season.past).any(known => percent_alike(known.look.outfit, outfit) >= percent)
}

fn Night.has_twin(self, look: Look) -> Bool {
  @looks.count(other => percent_alike(look.outfit, other.outfit) >= 70) > 1
}

fn Night.style(self, look: Look) -> Int {
  outfit = look.outfit
  fashion = @season.fashion
  var points = Int(outfit.garments().size == 5) + Int(not trims_of(outfit).is_empty())
  if disguise_of(outfit) is some(disguise) {
    points += 3 + 2 * Int(@season.tonight.theme.has(disguise)) + Int(fashion.disguise == disguise)
  }

  if color_of(outfit) is some(color) {
    points += 1 + Int(color == look.wearer.favorite) + Int(fashion.color == color)
  }

  points += trims_of(outfit).count(trim => fashion.trim == trim)
  bored = @looks.count(other => @recalls(other.wearer, outfit, 70))
  if @recalls(look.wearer, outfit, 70) or 2 * bored >= @looks.size { points - 2 } else { points }
}

fn Night.best_looks(self) -> List<Look> {
  var best = List<Look>()
  for _ in 0..2 {
    left = @looks.filter(look => not best.has(look) and not @has_twin(look) and @style(look) >= 5)
    if left.max_by(look => 100 * @style(look) + look.wearer.fee) is some(look) { best.push(look) }
  }

  best
}

fn Night.grants(self, guest: Guest, outfit: Outfit) -> Bool {
  is_whole = disguise_of(outfit) is not none
  match guest.wish {
    :disguise(wanted) => disguise_of(outfit) == wanted
    :color(color) => is_whole and color_of(outfit) == color
    :trim(trim) => is_whole and trims_of(outfit).has(trim)
    :imitate(memory) => percent_alike(outfit, memory.look.outfit) >= 55
    :novelty => is_whole and not @recalls(guest.person, outfit, 55)
  }
}

// The verdict, and what it's worth in crowns and in renown.
fn Night.judge(self, guest: Guest) -> (Verdict, Int, Int) {
  fee = guest.person.fee
  look = @looks.first_where(one => one.wearer == guest.person) else return (:stayed_home, 0, -2)
  if @has_twin(look) { return (:mortified, 0, -3) }
  if not @grants(guest, look.outfit) { return (:disappointed, fee / 2, -1) }
  if @style(look) < 8 { (:pleased, fee, 1) } else { (:delighted, fee + fee / 2, 2) }
}

fn Night.receipts(self) -> List<Receipt> {
  stars = @best_looks().map(look => look.wearer)
  @season.customers_at(@season.tonight).map(guest => {
    customer = guest.person
    (verdict, crowns, renown) = @judge(guest)
    bonus = 2 * Int(stars.get(0) == customer) + Int(stars.get(1) == customer)
    Receipt { customer, verdict, crowns, renown: renown + bonus }
  })
}

fn most_voted<T: Equal + Copy>(votes: [T], current: T?) -> T? {
  latest_first = votes.reversed().filter(vote => current != some(vote))
  latest_first.max_by(vote => votes.count(other => other == vote))
}

// Each evening's ballots are its best look, its second, and its best again.
fn next_fashion(ballots: [Outfit], current: Fashion) -> Fashion {
  Fashion {
    disguise: most_voted(ballots.filter_map(outfit => disguise_of(outfit)), current.disguise),
    color: most_voted(ballots.filter_map(outfit => color_of(outfit)), current.color),
    trim: most_voted(ballots.flat_map(outfit => trims_of(outfit)), current.trim),
  }
}

// An outfit that's near to what was asked for. Each kind of slip is made one time in `care`.
fn sketch(season: Season, guest: Guest, care: Int, edit rng: Rng) -> List<Garment> {
  if rng.below(care) == 0 { return [] }
  if rng.below(care) == 0 and rng.choice(Night.of(season).looks) is some(look) {
    return look.outfit.garments()
  }

  wish = guest.wish
  if wish is :imitate(memory) {
    return memory.look.outfit.garments().filter(_ => rng.below(care) > 0)
  }

  disguise = if wish is :disguise(wanted) {
    wanted
  } else {
    Disguise.all[rng.below(Disguise.all.size)]
  }

  color = if wish is :color(wanted) { wanted } else { Color.all[rng.below(Color.all.size)] }
  trim = if wish is :trim(wanted) { wanted } else { Trim.all[rng.below(Trim.all.size)] }
  Slot.all.filter_map(slot => {
    kind = try rng.choice(disguise.kinds.filter(kind => kind.slot == slot))
    if rng.below(care) == 0 { return none }
    Garment { kind, color: if rng.below(care) == 0 { :white } else { color }, trim }
  })
}

// Plays a season with no thought for the cost. Returns its receipts, and how many parties had an
// extra customer.
fn refereed_season(seed: Int) -> (List<Receipt>, Int) {
  var season = Season.new(seed), rng = random.new(seed)
  var receipts = List<Receipt>(), ballots = List<Outfit>(), extra = 0, busy_parties = 0
  care = [3, 10, 100][seed.floor_mod(3)]
  season.shop.earn(10_000)
  for party in Party.all {
    expect season.customers_at(party).size == party.customers + extra
    busy_parties += extra
    for guest in season.customers_at(party) {
      buy_outfit(edit season, guest, sketch(season, guest, care, edit rng))
    }

    night = Night.of(season)
    for look in night.looks {
      expect season.room().style_of(look, season.past) == night.style(look)
    }

    due = night.receipts()
    expect season.pass_night() == due
    receipts.extend(due)
    expect season.shop.crowns == night.season.shop.crowns + due.sum(paid => paid.crowns)
    expect season.renown == receipts.sum(paid => paid.renown)

    best = night.best_looks()
    expect season.past.last()?.looks == night.looks and season.past.last()?.praised == best
    for place in [0, 1, 0] {
      if best.get(place) is some(look) { ballots.push(look.outfit) }
    }

    if party is :regatta | :garden | :grotto {
      expect season.fashion == next_fashion(ballots, night.season.fashion)
      ballots.clear()
      extra = Int(season.renown >= 12 * party.week())
    } else {
      expect season.fashion == night.season.fashion
    }
  }

  (receipts, busy_parties)
}

test "the game scores a season as the referee does" (seed: Int) { _ = refereed_season(seed) }

test "the referee's seasons reach every verdict, with and without the column's notice" {
  set_time_limit(120s)
  seasons = List.filled_by(12, seed => refereed_season(seed))
  outcomes = Set.of(seasons.flat_map(season => season.0).map(paid => (paid.verdict, paid.renown)))
  expect Verdict.all.all(verdict => outcomes.has((verdict, verdict.renown)))
  expect outcomes.has((:delighted, 3)) and outcomes.has((:delighted, 4))
  expect seasons.any(season => season.1 == 0) and seasons.any(season => season.1 > 3)
}

test "any two outfits are as alike as the handbook says" (
  first: List<Garment>,
  second: List<Garment>,
) {
  (a, b) = (Outfit.of(first), Outfit.of(second))
  expect resemblance(a, b) == if a.is_empty() and b.is_empty() { 100 } else { percent_alike(a, b) }
}
