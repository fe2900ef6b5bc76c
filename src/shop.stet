// The shop's pieces and its till. A piece goes from the rack to a fitting, out with a customer,
// through the laundry and back to the rack.
import ./alterations { Alteration }
import ./garments { Garment, Outfit, Slot }
import ./town { Party, Person }

pub const laundry_days = 2
pub const rush_price = 2

pub fn days_kept(customer: Person) -> Int {
  if customer.tardy { 3 } else { 1 }
}

pub type Place =
  | rack
  | fitted(Person)  // Set aside for a customer, but still in the shop.
  | out(customer: Person, due: Int)
  | laundry(ready: Int)

pub fn Place.is_in_shop(self) -> Bool { self is :rack | :fitted(_) }

pub data Piece {
  garment: Garment,
  place: Place = :rack,
  reserved: Map<Party, Person> = Map(),  // whom it's promised to at each later party
}

pub fn Piece.is_reserved(self, person: Person, party: Party) -> Bool {
  @reserved.get(party) == person
}

pub type Refusal = too_dear | away(at: Size) | not_in_laundry(at: Size)

// The only moves that a piece can make. There's no way from a customer to the rack, or to another
// customer, except through the laundry.
spec fn may_move(from: Place, to: Place) -> Bool {
  from == to or match from {
    :rack => to is :fitted(_)
    :fitted(person) => to is :rack | :fitted(_) or (to is :out(customer, _) and customer == person)
    :out(_, _) => to is :laundry(_)
    :laundry(_) => to is :rack
  }
}

spec fn compete(a: Piece, b: Piece) -> Bool {
  a.place is :fitted(_) and a.place == b.place and a.garment.kind.slot == b.garment.kind.slot
}

spec fn compete_at(a: Piece, b: Piece, party: Party) -> Bool {
  a.reserved.has(party)
    and a.reserved.get(party) == b.reserved.get(party)
    and a.garment.kind.slot == b.garment.kind.slot
}

// A piece is known by its position, which never changes.
pub type Shop { pub readonly pieces: List<Piece>, pub readonly crowns: Int }
  claim @crowns >= 0
  // Nobody is fitted with two pieces for one slot.
  claim every i, a in @pieces {
    every j, b in @pieces { i == j or not compete(a, b) }
  }
  // Nor is anybody promised two for one slot at one party.
  claim every i, a in @pieces {
    every j, b in @pieces {
      every party: Party { i == j or not compete_at(a, b, party) }
    }
  }
  claim every method {
    @pieces.size >= (old @pieces).size
      and every at, piece in old @pieces { may_move(piece.place, @pieces[at].place) }
  }
  claim every method {
    if fails { identical(self, old self) }
  }

pub fn Shop.new(garments: [Garment], crowns: Size) -> Shop {
  Shop { pieces: garments.map(garment => Piece { garment }), crowns }
}

pub fn Shop.earn(edit self, amount: Size) { @crowns += amount }

pub fn Shop.pay(edit self, price: Int) {
  require price >= 0
  claim fails == (price > old @crowns)
  claim if succeeds { @crowns == old @crowns - price }

  if price > @crowns { fail Refusal.too_dear }
  @crowns -= price
}

// Returns the new piece's position.
pub fn Shop.buy(edit self, garment: Garment) -> Size {
  @pay(garment.kind.price)
  @pieces.push(Piece { garment })
  @pieces.size - 1
}

// The piece that was fitted to the same slot, if any, goes back on the rack.
pub fn Shop.fit(edit self, person: Person, at: Size) {
  require at < @pieces.size
  claim succeeds == (old @pieces)[at].place.is_in_shop()
  claim if succeeds { @pieces[at].place == :fitted(person) }
  claim @pieces.size == (old @pieces).size
  claim every other, piece in old @pieces {
    is_displaced = piece.is_fitted(person, (old @pieces)[at].garment.kind.slot)
    @pieces[other].garment == piece.garment
      and identical(@pieces[other].reserved, piece.reserved)
      and @pieces[other].place.is_in_shop() == piece.place.is_in_shop()
      and (other == at or is_displaced or @pieces[other] == piece)
  }

  if not @pieces[at].place.is_in_shop() { fail Refusal.away(at) }
  @clear_slot(person, @pieces[at].garment.kind.slot)
  @pieces[at].place = :fitted(person)
}

pub fn Shop.unfit(edit self, at: Size) {
  require at < @pieces.size and @pieces[at].place is :fitted(_)
  claim @pieces.size == (old @pieces).size
  claim every other, piece in old @pieces {
    identical(@pieces[other], if other == at { Piece { ..piece, place: :rack } } else { piece })
  }

  @pieces[at].place = :rack
}

fn Shop.clear_slot(edit self, person: Person, slot: Slot) {
  claim @pieces == (old @pieces).map(piece => if piece.is_fitted(person, slot) {
    Piece { ..piece, place: :rack }
  } else {
    piece
  })

  for edit piece in @pieces {
    if piece.is_fitted(person, slot) { piece.place = :rack }
  }
}

fn Piece.is_fitted(self, person: Person, slot: Slot) -> Bool {
  @place == :fitted(person) and @garment.kind.slot == slot
}

pub fn Shop.fitting(self, person: Person) -> Outfit {
  // The outfit has every piece that's fitted to this person, and nothing else.
  claim every piece in @pieces {
    if piece.place == :fitted(person) { result.at(piece.garment.kind.slot) == piece.garment }
  }

  claim every slot: Slot {
    result.at(slot) is none or any piece in @pieces {
      piece.place == :fitted(person) and result.at(slot) == piece.garment
    }
  }

  var outfit = Outfit.of([])
  for piece in @pieces {
    if piece.place == :fitted(person) { outfit.put_on(piece.garment) }
  }

  outfit
}

// Takes the piece from any other customer of that party, and releases the one that was reserved
// for the same slot.
pub fn Shop.reserve(edit self, person: Person, party: Party, at: Size) {
  require at < @pieces.size
  claim @pieces.size == (old @pieces).size and @pieces[at].is_reserved(person, party)

  // Nothing moves, and no other promise is made.
  claim every other, piece in old @pieces {
    now = @pieces[other]
    now.garment == piece.garment
      and now.place == piece.place
      and every booked, customer in now.reserved {
        (other == at and booked == party) or piece.is_reserved(customer, booked)
      }
  }

  slot = @pieces[at].garment.kind.slot
  displaced = @pieces.find_where(
    piece => piece.is_reserved(person, party) and piece.garment.kind.slot == slot
  )
  if displaced is some(other) { @release(party, other) }
  @pieces[at].reserved[party] = person
}

pub fn Shop.release(edit self, party: Party, at: Size) {
  require at < @pieces.size

  _ = @pieces[at].reserved.swap_remove(party)
}

pub fn Shop.reserved_outfit(self, person: Person, party: Party) -> Outfit {
  var outfit = Outfit.of([])
  for piece in @pieces {
    if piece.is_reserved(person, party) { outfit.put_on(piece.garment) }
  }

  outfit
}

// Sends the customer off in the pieces that were fitted to them.
pub fn Shop.rent(edit self, person: Person, due: Int) {
  claim every at, piece in old @pieces {
    @pieces[at].place
      == if piece.place == :fitted(person) { :out(person, due) } else { piece.place }
  }

  for edit piece in @pieces {
    if piece.place == :fitted(person) { piece.place = :out(person, due) }
  }
}

// Takes in the pieces that are due back, and hangs up those that are clean.
pub fn Shop.start_day(edit self, day: Int) {
  claim every at, piece in old @pieces {
    now = @pieces[at].place
    match piece.place {
      :out(_, due) if due <= day => now is :laundry(ready) and ready == day + laundry_days
      :laundry(ready) if ready <= day => now == :rack
      else => now == piece.place
    }
  }

  for edit piece in @pieces {
    match piece.place {
      :out(_, due) => if due <= day { piece.place = :laundry(day + laundry_days) }
      :laundry(ready) => if ready <= day { piece.place = :rack }
      :rack | :fitted(_) => {}
    }
  }
}

// Whether a piece that was in one place on the first day is where it should be on the last, if
// nobody touched it in between. One that's overdue comes back the next morning.
pub spec fn kept_schedule(was: Place, now: Place, first: Int, last: Int) -> Bool {
  if last <= first { return now == was }
  match was {
    :out(_, due) => {
      back = max(due, first + 1)
      if last < back { return now == was }
      if last < back + 2 { now is :laundry(ready) and ready == back + 2 } else { now == :rack }
    }
    :laundry(ready) => if last < ready { now == was } else { now == :rack }
    :rack | :fitted(_) => now == was
  }
}

// Pays to have a piece that's in the laundry cleaned at once.
pub fn Shop.rush(edit self, at: Size) {
  require at < @pieces.size
  claim every other, piece in old @pieces {
    @pieces[other] == piece or (other == at and piece.place is :laundry(_))
  }

  claim succeeds == ((old @pieces)[at].place is :laundry(_) and old @crowns >= 2)
  claim if succeeds {
    @pieces[at] == Piece { ..(old @pieces)[at], place: :rack } and @crowns == old @crowns - 2
  }

  if @pieces[at].place is not :laundry(_) { fail Refusal.not_in_laundry(at) }
  @pay(rush_price)
  @pieces[at].place = :rack
}

pub fn Shop.alter(edit self, at: Size, alteration: Alteration) {
  require at < @pieces.size
  claim if succeeds { (old @pieces)[at].place.is_in_shop() }

  if not @pieces[at].place.is_in_shop() { fail Refusal.away(at) }
  altered = alteration.applied_to(@pieces[at].garment)
  @pay(alteration.price())
  @pieces[at].garment = altered
}
