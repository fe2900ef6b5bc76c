// Whether a reserved piece will be back and clean by its day, and what becomes of it then.
import ./shop { Piece, Place, Shop, days_kept, kept_schedule, laundry_days }
import ./town { Party, Person, Weekday }

pub type Forecast = ready | needs_rush | still_out(wearer: Person, due: Int)

pub Forecast is Shown {
  fn text(self) -> Text {
    match self {
      :ready => "ready"
      :needs_rush => "needs a rush"
      :still_out(_, _) => "still out"
    }
  }
}

// Supposes that tonight's fitting and the piece's earlier reservations are worn as they stand.
pub fn forecast(piece: Piece, tonight: Party, party: Party) -> Forecast {
  match after_last_wearing(piece, tonight, party) {
    :out(wearer, due) if party.day < due => :still_out(wearer, due)
    :out(_, due) if party.day < due + laundry_days => :needs_rush
    :laundry(clean) if party.day < clean => :needs_rush
    else => :ready
  }
}

// Where the piece is left by the last person to wear it before the party.
fn after_last_wearing(piece: Piece, tonight: Party, party: Party) -> Place {
  last = Party.all.last_where(earlier => earlier.day < party.day and piece.reserved.has(earlier))
  if last is some(earlier) { return sent_out(piece.reserved[earlier], earlier) }
  if piece.place is :fitted(wearer) { sent_out(wearer, tonight) } else { piece.place }
}

fn sent_out(wearer: Person, party: Party) -> Place { :out(wearer, party.day + days_kept(wearer)) }

// The wearer would still have the piece when the customer needs it.
pub data Clash { at: Size, wearer: Person, due: Int, customer: Person, party: Party }

// The days are the handbook's.
spec fn day_back(wearer: Person, party: Party) -> Int {
  party.day + if wearer.tardy { 3 } else { 1 }
}

// Whether everyone who has the piece before the party, or is to have it, returns it in time.
spec fn is_back_for(piece: Piece, tonight: Party, party: Party) -> Bool {
  if piece.place is :out(_, due) and due > party.day { return false }
  if piece.place is :fitted(wearer) and day_back(wearer, tonight) > party.day { return false }
  every earlier, wearer in piece.reserved {
    not earlier.day < party.day < day_back(wearer, earlier)
  }
}

pub spec fn is_always_back(piece: Piece, tonight: Party) -> Bool {
  every party, _ in piece.reserved { is_back_for(piece, tonight, party) }
}

// Fails unless the piece will be back for each of its reservations.
pub fn check_promises(at: Size, piece: Piece, tonight: Party) {
  claim succeeds == is_always_back(piece, tonight)

  for party, customer in piece.reserved {
    if forecast(piece, tonight, party) is :still_out(wearer, due) {
      fail Clash { at, wearer, due, customer, party }
    }
  }

  // A piece that's back from where it is now for its first reservation is back for the others.
  prove if Party.all.first_where(party => piece.reserved.has(party)) is some(first) {
    is_back_for(piece, tonight, first)
      and every party, _ in piece.reserved { first.day <= party.day }
  }
}

pub type Outcome = fitted | rushed | lapsed

pub data Handover { at: Size, customer: Person, outcome: Outcome }

pub spec fn has_no_fittings(shop: Shop) -> Bool {
  every piece in shop.pieces { piece.place is not :fitted(_) }
}

pub spec fn rushes_needed(pieces: [Piece], party: Party) -> Int {
  pieces.count(piece => piece.reserved.has(party) and piece.place is :laundry(_))
}

// Whether just this party's reservation has ended, and in a fitting unless its rush went unpaid.
pub spec fn is_handed_over(was: Piece, now: Piece, party: Party, can_pay: Bool) -> Bool {
  keeps_the_rest = now.garment == was.garment and every other: Party {
    now.reserved.get(other) == if other == party { none } else { was.reserved.get(other) }
  }

  customer = was.reserved.get(party) else return keeps_the_rest and now.place == was.place
  keeps_the_rest and match was.place {
    :rack | :fitted(_) => now.place == :fitted(customer)
    :laundry(_) => now.place == if can_pay { :fitted(customer) } else { was.place }
    :out(_, _) => false
  }
}

spec fn outcome_for(piece: Piece, can_pay: Bool) -> Outcome {
  if piece.place is not :laundry(_) { :fitted } else if can_pay { :rushed } else { :lapsed }
}

// Turns the party's reservations into fittings. The lowest numbers have first call on the till.
pub fn hand_over_all(edit shop: Shop, party: Party) -> List<Handover> {
  claim shop.pieces.size == (old shop.pieces).size
  claim if has_no_fittings(old shop) {
    every at, piece in old shop.pieces {
      can_pay = rushes_needed((old shop.pieces)[..at], party) < old shop.crowns / 2
      is_handed_over(piece, shop.pieces[at], party, can_pay)
    }
  }

  // What's left in the book was there before, and is for other parties.
  claim if has_no_fittings(old shop) {
    every at, piece in shop.pieces {
      every other, customer in piece.reserved {
        other != party and (old shop.pieces)[at].is_reserved(customer, other)
      }
    }
  }

  // Each rush costs two crowns, and nothing else costs anything.
  claim if has_no_fittings(old shop) {
    shop.crowns
      == old shop.crowns - 2 * min(rushes_needed(old shop.pieces, party), old shop.crowns / 2)
  }

  var handovers = List<Handover>()
  for at in 0..shop.pieces.size {
    invariant if has_no_fittings(old shop) {
      every other, piece in old shop.pieces {
        can_pay = rushes_needed((old shop.pieces)[..other], party) < old shop.crowns / 2
        if other < at {
          is_handed_over(piece, shop.pieces[other], party, can_pay)
        } else {
          identical(shop.pieces[other], piece)
        }
      }
    }

    invariant if has_no_fittings(old shop) {
      shop.crowns
        == old shop.crowns
          - 2 * min(rushes_needed((old shop.pieces)[..at], party), old shop.crowns / 2)
    }

    customer = shop.pieces[at].reserved.get(party) else continue
    handovers.push(Handover { at, customer, outcome: hand_over(edit shop, customer, party, at) })
  }

  handovers
}

fn hand_over(edit shop: Shop, customer: Person, party: Party, at: Size) -> Outcome {
  proved require at < shop.pieces.size and shop.pieces[at].is_reserved(customer, party)
  claim shop.pieces.size == (old shop.pieces).size
  claim shop.crowns == old shop.crowns - if result == :rushed { 2 } else { 0 }
  claim result == outcome_for((old shop.pieces)[at], old shop.crowns >= 2)
  claim is_handed_over((old shop.pieces)[at], shop.pieces[at], party, old shop.crowns >= 2)
  claim every other, piece in old shop.pieces {
    is_displaced = piece.place == :fitted(customer)
      and piece.garment.kind.slot == (old shop.pieces)[at].garment.kind.slot
    other == at or is_displaced or identical(shop.pieces[other], piece)
  }

  shop.release(party, at)
  needs_rush = shop.pieces[at].place is :laundry(_)
  if needs_rush {
    shop.rush(at) catch _ { return :lapsed }
  }

  shop.fit(customer, at) catch _ { panic("a reserved piece is back by its day") }
  if needs_rush { :rushed } else { :fitted }
}

// No piece is overdue. None is due on a Thursday either, or it would come clean on Saturday, and a
// reservation that lapsed on Friday would leave it ready when it was forecast to need a rush.
pub spec fn fits_calendar(place: Place, tonight: Party) -> Bool {
  match place {
    :out(_, due) => due > tonight.day and due % 7 != Int(Weekday.thursday)
    :laundry(clean) => clean % 7 != Int(Weekday.saturday)
    :rack | :fitted(_) => true
  }
}

// Whether each forecast for the next party has come true by that morning, and each later one still
// stands once the next party's pieces have been handed over.
pub spec fn bears_out_forecasts(
  was: Piece,
  morning: Place,
  now: Piece,
  last: Party,
  next: Party,
) -> Bool {
  every party, customer in was.reserved {
    promised = forecast(was, last, party)
    if party != next {
      now.is_reserved(customer, party) and forecast(now, next, party) == promised
    } else if promised == :ready {
      morning == :rack and now.place == :fitted(customer)
    } else {
      promised == :needs_rush and morning is :laundry(_)
    }
  }
}

// Whether the piece went through the last party and the days after it as the handbook says.
pub spec fn is_next_morning(was: Piece, morning: Piece, last: Party, next: Party) -> Bool {
  sent = if was.place is :fitted(wearer) { sent_out(wearer, last) } else { was.place }
  identical(morning.reserved, was.reserved)
    and kept_schedule(sent, morning.place, last.day, next.day)
}

pub proof fn forecasts_come_true(was: Piece, morning: Piece, now: Piece, last: Party, next: Party) {
  require next == (last.next() else last)
  require every party, _ in was.reserved { party.week() == last.week() and party.day > last.day }
  require is_always_back(was, last) and fits_calendar(was.place, last)
  require is_next_morning(was, morning, last, next)
  require is_handed_over(morning, now, next, true) or is_handed_over(morning, now, next, false)
  claim bears_out_forecasts(was, morning.place, now, last, next)
  claim is_always_back(now, next) and fits_calendar(now.place, next)
}
