// A plain stock book follows random commands, and the shop has to agree with it after each one:
// where every piece is, what it looks like, whom it's promised to, and what's in the till. So a
// command that's wrongly refused is caught too. The prices and days come from the handbook's words.
import random { Rng }
import ../alterations { families }
import ../game { Game }
import ../garments { Color, Garment, Kind, Trim }
import ../helpers { after_parties, ask, pick, say, till }
import ../shop { Piece }
import ../town { Party, Person, weekday }

type Order =
  | buy(Color, Kind, customer: Person?)
  | dye(Int, Color)
  | trim(Int, Trim)
  | recut(Int, Kind)
  | dress(Person, List<Int>)
  | undress(Person, List<Int>)
  | rush(List<Int>)
  | gossip
  | reserve(Booking, List<Int>)
  | release(Booking, List<Int>)
  | buy_ahead(Color, Kind, Booking)

data Booking { customer: Person, party: Party }

fn Booking.words(self) -> Text { "{@customer.name} {weekday(@party.day)}" }

fn Order.line(self) -> Text {
  match self {
    :buy(color, kind, none) => "buy {color.name} {kind.name}"
    :buy(color, kind, some(person)) => "buy {color.name} {kind.name} for {person.name}"
    :dye(number, color) => "dye {number} {color.name}"
    :trim(number, trim) => "trim {number} {trim.name}"
    :recut(number, kind) => "recut {number} {kind.name}"
    :dress(person, numbers) => "dress {person.name} {spelled(numbers)}"
    :undress(person, numbers) => "undress {person.name} {spelled(numbers)}"
    :rush(numbers) => "rush {spelled(numbers)}"
    :gossip => "gossip"
    :reserve(booking, numbers) => "reserve {booking.words()} {spelled(numbers)}"
    :release(booking, numbers) => "release {booking.words()} {spelled(numbers)}"
    :buy_ahead(color, kind, booking) => "buy {color.name} {kind.name} for {booking.words()}"
  }
}

fn spelled(numbers: [Int]) -> Text { numbers.map(number => "{number}").join(" ") }

data Entry {
  garment: Garment,
  fitted_to: Person? = none,
  loan: Loan? = none,
  promises: List<Booking> = [],
}

data Loan { customer: Person, back: Int }
data Refused {}

type Book {
  entries: List<Entry>,
  till: Int,
  today: Int,
  customers: List<Person>,
  later: List<Booking> = [],  // the customers of this week's later parties
  has_gossip: Bool = false,
}

fn refuse_unless(is_allowed: Bool) {
  if not is_allowed { fail Refused {} }
}

fn Book.pieces(self) -> List<Piece> {
  @entries.map(entry => Piece {
    garment: entry.garment,
    place: match (entry.loan, entry.fitted_to) {
      (some(loan), _) if @today < loan.back => :out(loan.customer, loan.back)
      (some(loan), _) => :laundry(loan.back + 2)
      (none, some(person)) => :fitted(person)
      (none, none) => :rack
    },
    reserved: Map.of(entry.promises, promise => (promise.party, promise.customer)),
  })
}

fn Book.entry(self, number: Int) -> Entry { @entries.get(number - 1) else fail Refused {} }

fn Book.dress(edit self, person: Person, numbers: [Int]) {
  slots = Set.of(numbers.map(number => @entry(number).garment.kind.slot))
  refuse_unless(@customers.has(person) and slots.size == Set.of(numbers).size)
  for at, edit entry in @entries {
    if numbers.has(at + 1) {
      refuse_unless(entry.loan is none)
      entry.fitted_to = person
    } else if entry.fitted_to == person and slots.has(entry.garment.kind.slot) {
      entry.fitted_to = none
    }
  }
}

fn Book.reserve(edit self, booking: Booking, numbers: [Int]) {
  slots = Set.of(numbers.map(number => @entry(number).garment.kind.slot))
  refuse_unless(@later.has(booking) and slots.size == Set.of(numbers).size)
  for at, edit entry in @entries {
    if numbers.has(at + 1) {
      entry.promises.retain(promise => promise.party != booking.party)
      entry.promises.push(booking)
    } else if slots.has(entry.garment.kind.slot) {
      entry.promises.retain(promise => promise != booking)
    }
  }
}

fn Book.release(edit self, booking: Booking, numbers: [Int]) {
  refuse_unless(@later.has(booking) and numbers.all(number => @entry(number).promises.has(booking)))
  for at, edit entry in @entries {
    if numbers.is_empty() or numbers.has(at + 1) {
      entry.promises.retain(promise => promise != booking)
    }
  }
}

fn day_back(wearer: Person, worn_on: Int) -> Int {
  worn_on + if wearer.tardy { 3 } else { 1 }
}

fn Entry.is_back_by(self, day: Int, today: Int) -> Bool {
  if @loan is some(loan) and loan.back > day { return false }
  if @fitted_to is some(wearer) and day_back(wearer, today) > day { return false }
  not @promises.any(other => other.party.day < day < day_back(other.customer, other.party.day))
}

fn Book.alter(edit self, number: Int, altered: Garment, price: Int) {
  refuse_unless(@entry(number).loan is none and @entry(number).garment != altered)
  @entries[number - 1].garment = altered
  @till -= price
}

// Fails if the order should be refused, and then the book is to be thrown away.
fn Book.enter(edit self, order: Order) {
  match order {
    :buy(color, kind, customer) => {
      @entries.push(Entry { garment: Garment { kind, color } })
      @till -= kind.price
      if customer is some(person) { @dress(person, [@entries.size]) }
    }
    :dye(number, color) => @alter(number, Garment { ..@entry(number).garment, color }, 2)
    :trim(number, trim) =>
      @alter(number, Garment { ..@entry(number).garment, trim }, if trim == :plain { 0 } else { 3 })
    :recut(number, kind) => {
      was = @entry(number).garment
      refuse_unless(families.any(family => family.has(was.kind) and family.has(kind)))
      @alter(number, Garment { ..was, kind }, 3)
    }
    :dress(person, numbers) => @dress(person, numbers)
    :undress(person, numbers) => {
      refuse_unless(
        @customers.has(person) and numbers.all(number => @entry(number).fitted_to == person)
      )
      for at, edit entry in @entries {
        if entry.fitted_to == person and (numbers.is_empty() or numbers.has(at + 1)) {
          entry.fitted_to = none
        }
      }
    }
    :rush(numbers) => for number in Set.of(numbers) {
      refuse_unless(@entry(number).loan is some(loan) and loan.back <= @today)
      @entries[number - 1].loan = none
      @till -= 2
    }
    :gossip => {
      if not @has_gossip { @till -= 3 }
      @has_gossip = true
    }
    :reserve(booking, numbers) => @reserve(booking, numbers)
    :release(booking, numbers) => @release(booking, numbers)
    :buy_ahead(color, kind, booking) => {
      @enter(:buy(color, kind, none))
      @reserve(booking, [@entries.size])
    }
  }

  refuse_unless(@till >= 0)
  for entry in @entries {
    refuse_unless(entry.promises.all(promise => entry.is_back_by(promise.party.day, @today)))
  }
}

fn Book.hold_party(edit self, next_day: Int) {
  for edit entry in @entries {
    if entry.fitted_to.take() is some(customer) {
      entry.loan = Loan { customer, back: day_back(customer, @today) }
    }

    if entry.loan is some(loan) and loan.back + 2 <= next_day { entry.loan = none }
  }

  @today = next_day
  @has_gossip = false
}

fn Book.keep_promises(edit self) {
  for edit entry in @entries {
    due = entry.promises.find_where(promise => promise.party.day == @today) else continue
    customer = entry.promises.remove(due).customer
    if entry.loan is some(loan) {
      expect loan.back <= @today
      if @till < 2 { continue }
      @till -= 2
      entry.loan = none
    }

    entry.fitted_to = customer
  }
}

// Most orders name a customer, and pieces that suit them, so that many are accepted.
fn Book.random_order(self, edit rng: Rng) -> Order {
  person = if rng.below(10) == 0 { pick(Person.all, edit rng) } else { pick(@customers, edit rng) }
  every_number = List.filled_by(@entries.size + 2, number => number)
  number = pick(every_number, edit rng)
  worn = every_number.filter(one => @entries.get(one - 1)?.fitted_to == person)
  lent = every_number.filter(one => @entries.get(one - 1)?.loan is not none)
  match rng.below(24) {
    0 => :buy(
      pick(Color.all, edit rng),
      pick(Kind.all, edit rng),
      if rng.below(2) == 0 { person } else { none },
    )
    1 => :dye(number, pick(Color.all, edit rng))
    2 => :trim(number, pick(Trim.all, edit rng))
    3 | 4 => :recut(number, pick(Kind.all, edit rng))
    5 => :gossip
    6..=9 => :undress(person, rng.sample(worn + [number], rng.below(3)))
    10..=12 => :rush(rng.sample(lent + [number], 1 + rng.below(3)))
    else => :dress(person, List.filled_by(1 + rng.below(3), _ => pick(every_number, edit rng)))
  }
}

// Half of these go for pieces that are already spoken for, so that promises meet.
fn Book.random_reservation(self, edit rng: Rng) -> Order {
  var booking = pick(@later, edit rng)
  if rng.below(10) == 0 { booking.customer = pick(Person.all, edit rng) }
  every_number = List.filled_by(@entries.size + 2, number => number)
  busy = every_number.filter(one => {
    @entries.get(one - 1) is some(entry)
      and (entry.fitted_to is not none or not entry.promises.is_empty())
  })

  numbers = if busy.is_empty() or rng.below(2) == 0 { every_number } else { busy }
  match rng.below(8) {
    0 => :buy_ahead(pick(Color.all, edit rng), pick(Kind.all, edit rng), booking)
    1 | 2 => :release(booking, rng.sample(numbers, rng.below(3)))
    else => :reserve(booking, List.filled_by(1 + rng.below(3), _ => pick(numbers, edit rng)))
  }
}

// Reads the mirror's forecasts, and plays on to their day without changing anything.
fn check_forecasts(take game: Game, booking: Booking) {
  mirror = say(edit game, "mirror {booking.words()}")
  pieces = game.season.shop.pieces
  var report = ""
  while game.season.tonight != booking.party { report = say(edit game, "party anyway") }

  for at, piece in pieces {
    if piece.reserved.get(booking.party) != booking.customer { continue }
    is_fitted = game.season.shop.pieces[at].place == :fitted(booking.customer)
    was_rushed = report.contains("Piece {at + 1} was rushed")
    if mirror.contains("Piece {at + 1}, {piece.garment}: ready.") {
      expect is_fitted and not was_rushed
    } else {
      expect mirror.contains("Piece {at + 1}, {piece.garment}: needs a rush.")
      expect is_fitted == was_rushed and (is_fitted or till(game) < 2)
    }

    expect report.contains("{booking.customer.title} is missing piece {at + 1},") != is_fitted
  }
}

// Returns the orders that were accepted.
fn booked_season(seed: Int, reserves: Bool = false) -> List<Order> {
  var game = Game.new(seed), rng = random.new(seed), accepted = List<Order>()
  entries = game.season.shop.pieces.map(piece => Entry { garment: piece.garment })
  var book = Book { entries, till: 40, today: Party.supper.day, customers: [] }
  for party in Party.all {
    book.customers = game.season.customers_at(party).map(guest => guest.person)
    book.later = game.season.guests
      .filter(guest => guest.is_customer() and guest.party.day > party.day)
      .map(guest => Booking { customer: guest.person, party: guest.party })
    plans_ahead = reserves and not book.later.is_empty()
    orders = if plans_ahead { 30 } else { 15 }
    for _ in 0..orders {
      order = if plans_ahead and rng.below(2) == 0 {
        book.random_reservation(edit rng)
      } else {
        book.random_order(edit rng)
      }

      _ = ask(edit game, order.line())
      var draft = copy book
      {
        draft.enter(order)
        book = draft
        accepted.push(order)
      } catch _ {}

      expect game.season.shop.pieces == book.pieces() and till(game) == book.till
    }

    if plans_ahead { check_forecasts(game, pick(book.later, edit rng)) }
    report = ask(edit game, "party anyway")
    book.hold_party((party.next() else party).day)
    book.till += printed_takings(report.lines)
    book.keep_promises()
    expect game.season.shop.pieces == book.pieces() and till(game) == book.till
  }

  accepted
}

// Adds up the rows such as "  Lady Ada is pleased  22 crowns  +1 renown".
fn printed_takings(lines: [Text]) -> Int {
  lines.sum(line => match line.words().list() {
    [.., amount, "crowns", _, "renown"] => amount.to_int() else panic("it's a number")
    else => 0
  })
}

test "the shop agrees with a plain stock book" (seed: Int) { _ = booked_season(seed) }

test "the stock book's seasons reach the orders that are seldom accepted" {
  accepted = List.filled_by(20, seed => booked_season(seed)).flat_map(orders => orders)
  expect accepted.any(order => order is :rush([_, _, ..]))
  expect accepted.any(order => order is :undress(_, [_, _]))
  expect accepted.any(order => order is :dress(_, [_, _, _]))
  expect accepted.any(order => order is :recut(_, _))
  expect accepted.any(order => order is :buy(_, _, some(_)))
}

test "reservations agree with the stock book, and their forecasts come true" (seed: Int) {
  _ = booked_season(seed, reserves: true)
}

test "the stock book's seasons reach each kind of reservation" {
  accepted =
    List.filled_by(20, seed => booked_season(seed, reserves: true)).flat_map(orders => orders)
  expect accepted.any(order => order is :reserve(_, [_, _, _]))
  expect accepted.any(order => order is :release(_, [_, ..]))
  expect accepted.any(order => order is :buy_ahead(_, _, _))
}

// Random orders seldom leave the till this empty.
test "Saturday's forecast comes true even if Friday's reservation lapses" {
  var lapses = 0
  for seed in 0..30 {
    var game = after_parties(2, seed)
    season = game.season
    late = season.customers_at(:seance).first_where(guest => guest.person.tardy) else continue
    prompt = season.customers_at(:opera).first_where(guest => not guest.person.tardy) else continue
    friday = Booking { customer: prompt.person, party: :opera }
    saturday = Booking { customer: season.customers_at(:garden)[0].person, party: :garden }

    numbers: List<Int> = [1, 6, 9, 12, 16]
    orders: List<Order> = [
      :reserve(friday, numbers),
      :reserve(saturday, numbers),
      :dress(late.person, numbers),
    ]
    for order in orders { _ = ask(edit game, order.line()) }
    for _ in 0..5 { _ = ask(edit game, "buy gold cape") }
    for booking in [friday, saturday] { check_forecasts(game, booking) }

    _ = ask(edit game, "party anyway")
    pieces = game.season.shop.pieces
    expect pieces.count(piece => piece.reserved.has(:garden)) == 5
    lapses += pieces.count(piece => piece.place is :laundry(_))
  }

  expect lapses > 0
}
