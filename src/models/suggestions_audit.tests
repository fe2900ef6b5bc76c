// Works out the looks on offer, who would take each, and what each suggestion should do. It goes by
// the columns as they were printed, and the audit's record of what each person knows.
import random { Rng }
import ../game { Game }
import ../guests { Guest }
import ../helpers { ask, paragraphs, pick, say, till }
import ../memory { Look, Memory }
import ../page { Page, in_prose }
import ../season { Season }
import ../town { Party, Person }
import ./audit { Ledger, commands_per_day, describes }

type Archive {
  ledger: Ledger = Ledger.new(),
  printed: List<(Party, Look)> = [],  // the praised looks, in the order of their notices
}

fn Archive.play_party(edit self, edit game: Game) {
  @ledger.play_party(edit game)
  column = ask(edit game, "column")
  evening = game.season.past.last() else panic("a party was just held")
  for item in paragraphs(column) {
    for look in evening.looks {
      if describes(Page.of(item), look) { @printed.push((evening.party, look)) }
    }
  }
}

type Pitch = taken | no_customer | not_praised | own_look | unheard_of | already_wanted | too_dear

fn Archive.latest_praise(self, model: Person, tonight: Party) -> (Party, Look)? {
  @printed.last_where(
    ((party, look)) => party.week() + 1 == tonight.week() and look.wearer == model
  )
}

// Those of tonight's customers for whom only the till could stand in the way.
fn Archive.takers(self, season: Season, model: Person) -> Text {
  var names = List<Text>()
  for guest in season.customers_at(season.tonight) {
    var guests = copy season.guests
    if @pitch(season, guest.person, model, edit guests) is :taken | :too_dear {
      names.push(guest.person.title)
    }
  }

  if names.is_empty() { "nobody tonight" } else { in_prose(names) }
}

// `suggest` lists what last week's columns printed, less the looks whose wearers had later praise.
fn Archive.check_offers(self, edit game: Game) {
  entries = @printed
    .filter(notice => @latest_praise(notice.1.wearer, game.season.tonight) == notice)
    .map(((party, look)) => {
      takers = @takers(game.season, look.wearer)
      "{look.wearer.title}, at {party.title}: {look.outfit} Can be suggested to {takers}."
    })

  page = say(edit game, "suggest")
  if entries.is_empty() {
    expect page.starts_with("There's nothing to suggest")
  } else {
    expect page.ends_with("= {entries.join(" ")}")
  }
}

// Changes the customer's request in `guests` as the suggestion should, or says why it's refused.
fn Archive.pitch(
  self,
  season: Season,
  name: Person,
  model: Person,
  edit guests: List<Guest>,
) -> Pitch {
  at = guests.find_where(
    one => one.person == name and one.party == season.tonight and one.is_customer()
  ) else return :no_customer
  (party, look) = @latest_praise(model, season.tonight) else return :not_praised
  if name == model { return :own_look }
  seen = Memory { look, party, source: :saw }
  memory = if @ledger.known.has((name, seen)) {
    seen
  } else {
    Memory { look, party, source: :read }
  }

  if not @ledger.known.has((name, memory)) { return :unheard_of }
  if guests[at].wish == :imitate(memory) { return :already_wanted }
  if season.shop.crowns < 2 { return :too_dear }
  guests[at].wish = :imitate(memory)
  :taken
}

// Most suggestions name a customer and someone who was praised lately, so that many are taken.
fn Archive.check_suggestion(self, edit game: Game, edit rng: Rng) -> Pitch {
  before = copy game.season
  customers = before.customers_at(before.tonight).map(guest => guest.person)
  stars = @printed.last_items(8).map(notice => notice.1.wearer)
  name = pick(customers + [pick(Person.all, edit rng)], edit rng)
  model = pick(stars + [pick(Person.all, edit rng)], edit rng)

  var guests = copy before.guests
  outcome = @pitch(before, name, model, edit guests)
  page = ask(edit game, "suggest {name.name} {model.name}")
  expect page.lines.all(row => row.size < 80)
  expect game.season.guests == guests and game.season.shop.pieces == before.shop.pieces
  expect till(game) == before.shop.crowns - if outcome == :taken { 2 } else { 0 }
  outcome
}

test "each day's offers agree with the printed columns" {
  seed = each(0..40)
  var game = Game.new(seed), archive = Archive {}, rng = random.new(seed)
  for _ in Party.all {
    archive.check_offers(edit game)
    for _ in 0..commands_per_day { archive.ledger.play_command(edit game, edit rng) }
    archive.play_party(edit game)
  }
}

// Returns how each suggestion went.
fn season_of_suggestions(seed: Int) -> List<Pitch> {
  var game = Game.new(seed), archive = Archive {}, rng = random.new(seed), pitches = List<Pitch>()
  for _ in Party.all {
    archive.check_offers(edit game)
    for _ in 0..commands_per_day {
      if rng.below(6) == 0 {
        archive.check_offers(edit game)
        pitches.push(archive.check_suggestion(edit game, edit rng))
      }

      archive.ledger.play_command(edit game, edit rng)
    }

    archive.play_party(edit game)
  }

  archive.ledger.check_ending(game)
  pitches
}

test "suggestions agree with the printed columns, and are taken or refused in every way" {
  set_time_limit(120s)
  pitches = List.filled_by(20, seed => season_of_suggestions(seed)).flat_map(all => all)
  expect Pitch.all.all(outcome => pitches.count(pitch => pitch == outcome) >= 20)
}
