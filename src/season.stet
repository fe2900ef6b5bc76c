// The whole game's state, and how it moves from one party to the next.
import random { Rng }
import ./fashion { Fashion }
import ./garments { Color, Garment, Kind, Outfit }
import ./guests { Guest, invite, nobody_comes_twice }
import ./judging { Room, has_one_look_each, has_twin }
import ./memory { Evening, Look }
import ./receipts { Receipt, receipt, verdict }
import ./reservations { check_promises, is_always_back }
import ./shop { Piece, Place, Shop, days_kept, kept_schedule }
import ./suggestions { can_persuade, persuade, sherry_price }
import ./town { Party, Person }
import ./wishes { is_informed }

const opening_crowns = 40

// What the landlord wants when the season ends.
pub const lease = 400

pub const gossip_price = 3

const opening_stock: List<(Color, Kind)> = [
  (:black, :tophat),
  (:blue, :tricorn),
  (:white, :hood),
  (:black, :ears),
  (:gold, :tiara),
  (:black, :domino),
  (:white, :fangs),
  (:white, :veil),
  (:black, :cape),
  (:crimson, :cape),
  (:gold, :tail),
  (:black, :tailcoat),
  (:crimson, :gown),
  (:white, :robe),
  (:blue, :leotard),
  (:violet, :wand),
  (:crimson, :goblet),
  (:blue, :cutlass),
]

pub type Season {
  pub shop: Shop,
  pub readonly tonight: Party = :supper,
  pub readonly is_over: Bool = false,
  pub readonly has_gossip: Bool = false,  // about tonight
  pub readonly renown: Int = 0,
  pub readonly fashion: Fashion = Fashion {},
  pub readonly guests: List<Guest> = [],  // for all of this week's parties
  pub readonly past: List<Evening> = [],
  rng: Rng,
}
  // Nobody asks to copy an outfit that they neither saw nor read about.
  claim every guest in @guests { is_informed(guest.wish, guest.person, @past) }
  claim nobody_comes_twice(@guests)
  // The requests follow last week's looks and this week's fashion.
  claim every guest in @guests {
    guest.wish.is_prompted(guest.person, guest.party, @past, @fashion)
  }
  // The column only describes looks that were there, and has room for two.
  claim every evening in @past {
    evening.praised.size <= 2 and every look in evening.praised { evening.looks.has(look) }
  }
  // Its two places go to different people.
  claim every evening in @past {
    if evening.praised is [best, second] { best.wearer != second.wearer }
  }

pub fn Season.new(seed: Int) -> Season {
  garments = opening_stock.map(((color, kind)) => Garment { kind, color })
  var season = Season { shop: Shop.new(garments, opening_crowns), rng: random.new(seed) }
  season.take_bookings()
  season
}

// The renown that brings an extra customer to each of a week's parties.
pub fn renown_for_extra_custom(week: Int) -> Int { 12 * max(week - 1, 1) }

fn Season.take_bookings(edit self) {
  require @guests.is_empty()

  week = @tonight.week()
  extra = if @renown >= renown_for_extra_custom(week) { 1 } else { 0 }
  for done, party in Party.all {
    invariant every guest in @guests { Int(guest.party) < done }

    if party.week() != week { continue }
    @guests.extend(invite(party, party.customers + extra, @past, @fashion, edit @rng))
  }
}

pub fn Season.guests_at(self, party: Party) -> List<Guest> {
  @guests.filter(guest => guest.party == party)
}

pub fn Season.customers_at(self, party: Party) -> List<Guest> {
  @guests_at(party).filter(guest => guest.is_customer())
}

pub spec fn Season.serves(self, person: Person, party: Party) -> Bool {
  any guest in @guests {
    guest.person == person and guest.party == party and guest.from_rival is none
  }
}

pub spec fn Season.serves_tonight(self, person: Person) -> Bool { @serves(person, @tonight) }

pub spec fn Season.serves_later(self, person: Person, party: Party) -> Bool {
  party.week() == @tonight.week() and party.day > @tonight.day and @serves(person, party)
}

pub spec fn Season.is_yet_to_serve(self, guest: Guest) -> Bool {
  if guest.party == @tonight { return @serves_tonight(guest.person) }
  @serves_later(guest.person, guest.party)
}

// Where a piece is while tonight's party lasts. The days are the handbook's.
pub spec fn Season.during_party(self, place: Place) -> Place {
  if place is :fitted(person) and @serves_tonight(person) {
    return :out(person, @tonight.day + if person.tardy { 3 } else { 1 })
  }

  place
}

// Asking again about the same party is free.
pub fn Season.buy_gossip(edit self) {
  if not @has_gossip { @shop.pay(gossip_price) }
  @has_gossip = true
}

// Those of tonight's customers who could be talked into the model's look.
pub fn Season.takers(self, model: Person) -> List<Person> {
  claim every person in result { @serves_tonight(person) }
  claim every guest in @guests {
    if guest.party == @tonight and guest.is_customer() {
      result.has(guest.person) == can_persuade(guest, model, @past)
    }
  }

  willing = @customers_at(@tonight).filter(guest => can_persuade(guest, model, @past))
  prove every taker in willing {
    @guests.has(taker) and taker.party == @tonight and can_persuade(taker, model, @past)
  }

  prove every taker in willing {
    every guest in @guests {
      if guest.party == @tonight and guest.person == taker.person { identical(guest, taker) }
    }
  }

  willing.map(guest => guest.person)
}

// Has a customer ask for a copy of the model's look, in place of their own request.
pub fn Season.suggest(edit self, customer: Guest, model: Person) {
  // Only the shop and the guests change. No dice are thrown, so later weeks draw the same numbers.
  claim identical(self, Season { ..old self, shop: @shop, guests: @guests })
  claim succeeds == (old @shop.crowns >= 2 and can_persuade(customer, model, @past))

  at = @guests.find(customer) else panic("the customer is one of this week's guests")
  wish = persuade(customer, model, @past)
  @shop.pay(sherry_price)
  @guests[at].wish = wish
}

// Whether each reserved piece is back from every earlier wearer by its day.
pub spec fn Season.can_keep_promises(self) -> Bool {
  every piece in @shop.pieces { is_always_back(piece, @tonight) }
}

// Who is to wear the piece at the party. A customer holds a piece for tonight by a fitting, and for
// a later party by a reservation.
pub inline fn Season.holder(self, party: Party, at: Size) -> Person? {
  piece = @shop.pieces[at]
  if party != @tonight { return piece.reserved.get(party) }
  if piece.place is :fitted(person) { person } else { none }
}

// This and `holder` are inline because they run for each number in a command, however long it is.
pub inline fn Season.give(edit self, customer: Guest, at: Size) {
  // Nobody else is fitted with anything new.
  claim every other, piece in @shop.pieces {
    if piece.place is :fitted(person) and piece.place != (old @shop.pieces)[other].place {
      person == customer.person and customer.party == @tonight
    }
  }

  if customer.party == @tonight {
    @fit(customer.person, at)
  } else {
    @reserve(customer.person, customer.party, at)
  }
}

pub fn Season.take_back(edit self, party: Party, at: Size) {
  claim if (old self).can_keep_promises() { @can_keep_promises() }

  if party == @tonight { @shop.unfit(at) } else { @shop.release(party, at) }
}

// Fits a piece for tonight, unless it would then be back too late for a reservation.
pub fn Season.fit(edit self, person: Person, at: Size) {
  claim if (old self).can_keep_promises() { @can_keep_promises() }
  claim @shop.pieces.size == (old @shop.pieces).size
  claim every other, piece in old @shop.pieces {
    now = @shop.pieces[other]
    if piece.place.is_in_shop() { now.place.is_in_shop() } else { identical(now, piece) }
  }

  check_promises(at, Piece { ..@shop.pieces[at], place: :fitted(person) }, @tonight)
  @shop.fit(person, at)
}

// Reserves a piece, unless it would be back too late for this reservation or another.
pub fn Season.reserve(edit self, person: Person, party: Party, at: Size) {
  claim if (old self).can_keep_promises() { @can_keep_promises() }

  var promised = copy @shop.pieces[at]
  promised.reserved[party] = person
  check_promises(at, promised, @tonight)
  @shop.reserve(person, party, at)
}

// Tonight's room, as the fittings stand. A customer with nothing to wear stays home.
pub fn Season.room(self) -> Room {
  claim result.party == @tonight and result.fashion == @fashion

  // Only tonight's guests are there, and each customer wears just what's fitted to them.
  claim every look in result.looks {
    any guest in @guests {
      guest.person == look.wearer
        and guest.party == @tonight
        and look.outfit == (guest.from_rival else @shop.fitting(guest.person))
    }
  }

  // Nobody is there twice.
  claim has_one_look_each(result.looks)

  // Nobody who has something to wear is left out.
  claim every guest in @guests {
    outfit = guest.from_rival else @shop.fitting(guest.person)
    if guest.party == @tonight and not outfit.is_empty() {
      result.looks.has(Look { wearer: guest.person, outfit })
    }
  }

  @room_at(@tonight)
}

pub fn Season.room_at(self, party: Party) -> Room {
  looks = @guests_at(party).map(guest => Look { wearer: guest.person, outfit: @outfit_of(guest) })
  Room { party, fashion: @fashion, looks: looks.filter(look => not look.outfit.is_empty()) }
}

// What the guest will wear, as the fittings and reservations stand.
pub fn Season.outfit_of(self, guest: Guest) -> Outfit {
  if guest.from_rival is some(outfit) { return outfit }
  if guest.party == @tonight { return @shop.fitting(guest.person) }
  @shop.reserved_outfit(guest.person, guest.party)
}

// Judges tonight's party, takes its fees, and moves on to the morning of the next. That day's
// reservations are left unfitted, for `reservations.hand_over_all`.
pub fn Season.pass_night(edit self) -> List<Receipt> {
  require not @is_over

  // The evening is remembered as it was.
  claim @past.size == (old @past).size + 1 and @past[..@past.size - 1] == old @past
  claim @past[@past.size - 1].looks == (old self).room().looks
  claim @past[@past.size - 1].party == old @tonight
  claim @past[@past.size - 1].praised == (old self).room().praised(old @past)

  // Each customer is judged in that room, and the shop gains just what the receipts say.
  claim result.size == (old self).customers_at(old @tonight).size
  claim every at, guest in (old self).customers_at(old @tonight) {
    judged = verdict(guest, (old self).room(), old @past)
    result[at] == receipt(guest.person, judged, @past[@past.size - 1].praised)
  }

  // Whoever was in the room with a twin is mortified, and nobody else is.
  claim every paid in result {
    looks = @past[@past.size - 1].looks
    (paid.verdict == :mortified)
      == any look in looks { look.wearer == paid.customer and has_twin(look, looks) }
  }

  claim @shop.crowns == old @shop.crowns + result.sum(paid => paid.crowns)
  claim @renown == old @renown + result.sum(paid => paid.renown)

  // A week's requests stand until it ends.
  claim if @tonight.week() == (old @tonight).week() { @guests == old @guests }

  // The fashion only changes with the week, and follows from that week's evenings alone.
  claim @fashion
    == if @tonight.week() == (old @tonight).week() {
      old @fashion
    } else {
      (old @fashion).after(@past.filter(evening => evening.party.week() == @tonight.week() - 1))
    }

  // The season ends with its last party, so that none is held or paid for twice.
  claim @is_over == ((old @tonight).next() is none)

  // Every piece worn goes out, and all of them keep to their days until the next party.
  claim @tonight == ((old @tonight).next() else old @tonight)
  claim @shop.pieces.size == (old @shop.pieces).size
  claim every at, piece in old @shop.pieces {
    sent = (old self).during_party(piece.place)
    @shop.pieces[at].garment == piece.garment
      and identical(@shop.pieces[at].reserved, piece.reserved)
      and kept_schedule(sent, @shop.pieces[at].place, (old @tonight).day, @tonight.day)
  }

  room = @room()
  praised = room.praised(@past)
  receipts = @customers_at(@tonight)
    .map(guest => { receipt(guest.person, verdict(guest, room, @past), praised) })
  prove every person: Person {
    receipts.any(paid => paid.customer == person) == @serves_tonight(person)
  }

  settle(edit @shop, receipts, @tonight)
  @renown += receipts.sum(paid => paid.renown)
  @past.push(Evening { party: @tonight, looks: room.looks, praised })
  @move_on()
  receipts
}

// Sends each customer off in their pieces, and takes their money.
fn settle(edit shop: Shop, receipts: [Receipt], party: Party) {
  claim shop.crowns == old shop.crowns + receipts.sum(paid => paid.crowns)
  claim shop.pieces.size == (old shop.pieces).size
  claim every at, piece in old shop.pieces { is_settled(piece, shop.pieces[at], receipts, party) }

  for done, paid in receipts {
    invariant every at, piece in old shop.pieces {
      is_settled(piece, shop.pieces[at], receipts[..done], party)
    }

    shop.rent(paid.customer, due: party.day + days_kept(paid.customer))
    shop.earn(paid.crowns)
  }
}

spec fn is_settled(was: Piece, now: Piece, receipts: [Receipt], party: Party) -> Bool {
  if was.place is :fitted(person) and receipts.any(paid => paid.customer == person) {
    return identical(now, Piece { ..was, place: :out(person, party.day + days_kept(person)) })
  }

  identical(now, was)
}

fn Season.move_on(edit self) {
  last = @tonight
  next = last.next() else {
    @is_over = true
    return
  }

  pass_days(edit @shop, last.day, next.day)
  @tonight = next
  @has_gossip = false
  if last.ends_week() {
    @guests.clear()
    @fashion = @fashion.after(@past.filter(evening => evening.party.week() == last.week()))
    @take_bookings()
  }
}

fn pass_days(edit shop: Shop, first: Int, last: Int) {
  claim shop.pieces.size == (old shop.pieces).size
  claim every at, piece in old shop.pieces {
    shop.pieces[at].garment == piece.garment
      and identical(shop.pieces[at].reserved, piece.reserved)
      and kept_schedule(piece.place, shop.pieces[at].place, first, last)
  }

  for eve in first..last { shop.start_day(eve + 1) }
}
