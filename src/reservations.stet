// Whether a reserved piece will be back and clean by its day, and what becomes of it then.
import ./shop { Piece, Place, Shop, days_kept, laundry_days }
import ./town { Party, Person }

pub type Forecast = ready | needs_rush | still_out(wearer: Person, due: Int)

pub Forecast is Shown {
  fn text(self) -> Text {
    match self {
      :ready => "ready"
      :needs_rush => "needs a rush"
      :still_out(_, _) => "still out"
    }
  }
}

// Supposes that tonight's fitting and the piece's earlier reservations are worn as they stand.
pub fn forecast(piece: Piece, tonight: Party, party: Party) -> Forecast {
  match after_last_wearing(piece, tonight, party) {
    :out(wearer, due) if party.day < due => :still_out(wearer, due)
    :out(_, due) if party.day < due + laundry_days => :needs_rush
    :laundry(clean) if party.day < clean => :needs_rush
    else => :ready
  }
}

// Where the piece is left by the last person to wear it before the party.
fn after_last_wearing(piece: Piece, tonight: Party, party: Party) -> Place {
  var place = piece.place
  if place is :fitted(wearer) { place = :out(wearer, tonight.day + days_kept(wearer)) }
  for earlier in Party.all {
    if earlier.day < party.day and piece.reserved.get(earlier) is some(wearer) {
      place = :out(wearer, earlier.day + days_kept(wearer))
    }
  }

  place
}

// The wearer would still have the piece when the customer needs it.
pub data Clash { at: Size, wearer: Person, due: Int, customer: Person, party: Party }

// Fails unless the piece will be back for each of its reservations.
pub fn check_promises(at: Size, piece: Piece, tonight: Party) {
  for party, customer in piece.reserved {
    if forecast(piece, tonight, party) is :still_out(wearer, due) {
      fail Clash { at, wearer, due, customer, party }
    }
  }
}

pub type Outcome = fitted | rushed | lapsed

pub data Handover { at: Size, customer: Person, outcome: Outcome }

// Turns the party's reservations into fittings. The lowest numbers have first call on the till.
pub fn hand_over_all(edit shop: Shop, party: Party) -> List<Handover> {
  var handovers = List<Handover>()
  for at in 0..shop.pieces.size {
    customer = shop.pieces[at].reserved.get(party) else continue
    handovers.push(Handover { at, customer, outcome: hand_over(edit shop, customer, party, at) })
  }

  handovers
}

fn hand_over(edit shop: Shop, customer: Person, party: Party, at: Size) -> Outcome {
  shop.release(party, at)
  needs_rush = shop.pieces[at].place is :laundry(_)
  if needs_rush {
    shop.rush(at) catch _ { return :lapsed }
  }

  shop.fit(customer, at) catch _ { panic("a reserved piece is back by its day") }
  if needs_rush { :rushed } else { :fitted }
}
