// Carries out the player's commands.
import ./alterations { Objection }
import ./column
import ./commands { Command, Customer, View, parse }
import ./garments { Garment, Slot }
import ./guests { Guest }
import ./handbook
import ./mirror
import ./page { Page, crowns }
import ./refusals { Mistake }
import ./reports { Loss }
import ./reservations {
  Clash, bears_out_forecasts, fits_calendar, forecasts_come_true, hand_over_all, is_always_back,
}
import ./screens
import ./season { Season }
import ./shop { Piece, Refusal, Shop }
import ./suggestions { Rebuff, is_latest_praise }
import ./town { Person }

pub type Game { pub readonly season: Season, latest_column: Page? = none, has_quit: Bool = false }
  // Only tonight's customers are fitted, so no piece is left in a fitting after the party.
  claim every piece in @season.shop.pieces {
    if piece.place is :fitted(person) { @season.serves_tonight(person) }
  }
  // A reservation is for a customer of a later party, and so none outlasts its day.
  claim every piece in @season.shop.pieces {
    every party, customer in piece.reserved { @season.serves_later(customer, party) }
  }
  // A reserved piece is back from every earlier wearer by its day.
  claim @season.can_keep_promises()
  // The forecast relies on this.
  claim every piece in @season.shop.pieces { fits_calendar(piece.place, @season.tonight) }
  // No command, now or added later, gets a piece back early or skips the laundry unpaid.
  claim every method { keeps_pieces_away(old @season, @season) }
  // Only a party changes what the town remembers, or puts money in the till.
  claim every method {
    @season.past.size > (old @season.past).size
      or (@season.past == old @season.past
        and @season.tonight == old @season.tonight
        and @season.shop.crowns <= old @season.shop.crowns)
  }

spec fn keeps_pieces_away(before: Season, after: Season) -> Bool {
  today = after.tonight.day
  has_paid = after.shop.crowns <= before.shop.crowns - 2
  after.shop.pieces.size >= before.shop.pieces.size and every at, piece in before.shop.pieces {
    now = after.shop.pieces[at].place

    // The takings hide what a rush costs on the day, so `hand_over_all` claims that.
    is_handed_over = after.tonight != before.tonight
      and now is :fitted(customer)
      and piece.is_reserved(customer, after.tonight)
    now == piece.place or match piece.place {
      :out(_, due) => (now is :laundry(ready) and due <= today and due + 2 <= ready)
        or (now == :rack and due + 2 <= today)
        or (is_handed_over and due <= today)
      :laundry(ready) => (now == :rack and (ready <= today or has_paid)) or is_handed_over
      :rack | :fitted(_) => true
    }
  }
}

spec fn nothing_comes_or_goes(before: Shop, after: Shop) -> Bool {
  after.pieces.size >= before.pieces.size and every at, piece in before.pieces {
    now = after.pieces[at]
    if piece.place.is_in_shop() {
      now.place.is_in_shop()
    } else {
      now.place == piece.place and now.garment == piece.garment
    }
  }
}

spec fn keeps_reservations(before: Shop, after: Shop) -> Bool {
  after.pieces.size >= before.pieces.size
    and every at, piece in before.pieces { after.pieces[at].reserved == piece.reserved }
}

spec fn is_order_for_later(command: Command) -> Bool {
  command is :give(customer, _) | :take_back(customer, _) | :buy(_, some(customer))
    and customer.day is not none
}

pub fn Game.new(seed: Int) -> Game { Game { season: Season.new(seed) } }

pub fn Game.is_finished(self) -> Bool { @has_quit or @season.is_over }

pub fn Game.opening(self) -> Page {
  var page = handbook.welcome(@season.customers_at(@season.tonight)[0].person)
  page.append(screens.tonight(@season))
  page
}

// Returns none for a blank line.
pub fn Game.respond(edit self, line: Str) -> Page? {
  command = try (parse(line) catch e { return Page.of(e.advice) })
  @obey(command) catch e {
    return Page.of(match e {
      Mistake(mistake) => refusals.explain_mistake(mistake)
      Refusal(refusal) => refusals.explain_refusal(refusal, @season.shop)
      Clash(clash) => refusals.explain_clash(clash)
      Rebuff(rebuff) => refusals.explain_rebuff(rebuff)
      Objection(objection) => refusals.explain_objection(objection)
    })
  }
}

// A command works on a draft, so one that's refused halfway changes nothing.
fn Game.obey(edit self, command: Command) -> Page {
  claim if fails { identical(self, old self) }

  // Only a party sends a piece out, and only a party or a rush touches one that's away.
  claim command is :party(_) | :rush(_) or nothing_comes_or_goes(old @season.shop, @season.shop)

  // Only a party, or an order for a later day, touches a reservation.
  claim command is :party(_)
    or is_order_for_later(command)
    or keeps_reservations(old @season.shop, @season.shop)

  // Only a suggestion, or the party that ends a week, changes what anyone asks for.
  claim command is :suggest(_, _)
    or @season.tonight.week() != (old @season.tonight).week()
    or @season.guests == old @season.guests

  var draft = copy self
  page = draft.carry_out(command)
  self = draft
  page
}

fn Game.carry_out(edit self, command: Command) -> Page {
  match command {
    :show(view) => @show(view)
    :who(person) => screens.who(@season, person)
    :mirror(customer) => mirror.reflection(@season, @guest(customer))
    :give(customer, numbers) => @give(@guest(customer), numbers)
    :take_back(customer, numbers) => @take_back(@guest(customer), numbers)
    :buy(garment, customer) => @buy(garment, customer)
    :alter(number, alteration) => {
      at = @position(number)
      @season.shop.alter(at, alteration)
      reports.altered(@season, at)
    }
    :rush(numbers) => @rush(numbers)
    :gossip => {
      @season.buy_gossip()
      screens.tonight(@season)
    }
    :suggest(person, model) => @suggest(person, model)
    :party(is_forced) => @hold_party(is_forced)
    :quit => {
      @has_quit = true
      reports.closed()
    }
  }
}

fn Game.show(self, view: View) -> Page {
  match view {
    :tonight => screens.tonight(@season)
    :week => screens.week(@season)
    :rack => screens.rack(@season)
    :suggest => screens.offers(@season)
    :column => @latest_column else column.none_yet()
    :calendar => handbook.calendar()
    :catalog => handbook.catalog()
    :disguises => handbook.disguises()
    :rules => handbook.rules()
    :help => handbook.help()
  }
}

fn Game.guest(self, customer: Customer) -> Guest {
  claim if succeeds { @season.is_yet_to_serve(result) }
  claim if succeeds { (result.party == @season.tonight) == (customer.day is none) }

  party = match customer.day {
    none => @season.tonight
    some(day) => @season.tonight.later_on(day) else fail Mistake.no_later_party(day)
  }

  @season.customers_at(party).first_where(guest => guest.person == customer.person)
    else fail Mistake.no_such_customer(customer)
}

fn Game.position(self, number: Int) -> Size {
  if not 1 <= number <= @season.shop.pieces.size { fail Mistake.no_such_piece(number) }

  number - 1
}

// One command can't name two pieces for the same slot.
fn choose(edit chosen: Map<Slot, Int>, slot: Slot, number: Int) {
  earlier = chosen.get_or_insert(slot, number)
  if earlier != number { fail Mistake.same_slot(earlier, number, slot) }
}

fn Game.give(edit self, guest: Guest, numbers: [Int]) -> Page {
  proved require @season.is_yet_to_serve(guest)
  claim nothing_comes_or_goes(old @season.shop, @season.shop)
  claim if guest.party == @season.tonight { keeps_reservations(old @season.shop, @season.shop) }
  claim if succeeds and guest.party == @season.tonight {
    every number in numbers {
      @season.shop.pieces.get(number - 1)?.place == :fitted(guest.person)
    }
  }

  var chosen = Map<Slot, Int>(), losses = List<Loss>()
  for done, number in numbers {
    invariant nothing_comes_or_goes(old @season.shop, @season.shop)
    invariant if guest.party == @season.tonight {
      every fitted in numbers[..done] {
        @season.shop.pieces.get(fitted - 1) is some(piece)
          and piece.place == :fitted(guest.person)
          and chosen.get(piece.garment.kind.slot) == fitted
      }
    }

    at = @position(number)
    choose(edit chosen, @season.shop.pieces[at].garment.kind.slot, number)
    if @season.holder(guest.party, at) is some(other) and other != guest.person {
      losses.push(Loss { number, customer: other })
    }

    @season.give(guest, at)
  }

  reports.given(@season, guest, losses)
}

// With no numbers, it takes back everything.
fn Game.take_back(edit self, guest: Guest, numbers: [Int]) -> Page {
  claim nothing_comes_or_goes(old @season.shop, @season.shop)
  claim if guest.party == @season.tonight { keeps_reservations(old @season.shop, @season.shop) }

  // The set keeps the order of typing, so a refusal is about the first piece that isn't theirs.
  named = Set.of(numbers.map(number => @position(number)))
  for at in named {
    if @season.holder(guest.party, at) == guest.person { continue }
    if guest.party == @season.tonight { fail Mistake.not_wearing(guest.person) }
    fail Mistake.not_reserved(at, guest.person, guest.party)
  }

  for at in 0..@season.shop.pieces.size {
    is_theirs = @season.holder(guest.party, at) == guest.person
    if is_theirs and (named.is_empty() or named.has(at)) { @season.take_back(guest.party, at) }
  }

  mirror.reflection(@season, guest)
}

fn Game.buy(edit self, garment: Garment, customer: Customer?) -> Page {
  claim nothing_comes_or_goes(old @season.shop, @season.shop)
  claim if customer?.day is none { keeps_reservations(old @season.shop, @season.shop) }

  // A wrong name or day for a later party is refused ahead of the price, and a wrong name for
  // tonight after it.
  if customer is some(named) and named.day is not none { _ = @guest(named) }

  at = @season.shop.buy(garment)
  wearer = customer else return reports.bought(@season.shop, at)
  guest = @guest(wearer)
  @season.give(guest, at)
  reports.bought_for(@season, guest, at)
}

spec fn obeys_rush(was: Piece, now: Piece, is_named: Bool) -> Bool {
  if not is_named { return now == was }
  was.place is :laundry(_) and now == Piece { ..was, place: :rack }
}

fn Game.rush(edit self, numbers: [Int]) -> Page {
  // Just the pieces named go from the laundry to the rack, at two crowns each.
  claim @season.shop.pieces.size == (old @season.shop.pieces).size
  claim if succeeds {
    every at, piece in old @season.shop.pieces {
      obeys_rush(piece, @season.shop.pieces[at], numbers.has(at + 1))
    }
  }

  claim if succeeds {
    @season.shop.crowns == old @season.shop.crowns - 2 * Set.of(numbers).size
  }

  distinct = Set.of(numbers).keys()
  for done, number in distinct {
    // Each piece so far has been paid for.
    invariant @season.shop.crowns == old @season.shop.crowns - 2 * done
    invariant every at, piece in old @season.shop.pieces {
      obeys_rush(piece, @season.shop.pieces[at], distinct[..done].has(at + 1))
    }

    @season.shop.rush(@position(number))
  }

  reports.rushed(@season.shop)
}

fn Game.suggest(edit self, person: Person, model: Person) -> Page {
  // Given two crowns, it's accepted for just the customers whom the list names under the look.
  claim succeeds == (old @season.shop.crowns >= 2 and (old @season).takers(model).has(person))

  // It takes two crowns, and no piece is moved, altered, reserved or released.
  claim if succeeds { @season.shop.crowns == old @season.shop.crowns - 2 }
  claim identical(@season.shop.pieces, old @season.shop.pieces)

  // One of tonight's customers now wants the model's latest look, and no other request changes.
  claim if succeeds { (old @season).serves_tonight(person) }
  claim @season.guests.size == (old @season.guests).size
  claim if succeeds {
    every at, was in old @season.guests {
      now = @season.guests[at]
      if was.person == person and was.party == @season.tonight {
        now == Guest { ..was, wish: now.wish }
          and now.wish != was.wish
          and now.wish is :imitate(memory)
          and memory.look.wearer == model
          and is_latest_praise(memory.look, memory.party, was.party.week() - 1, @season.past)
      } else {
        now == was
      }
    }
  }

  customer = Customer { person }
  @season.suggest(@guest(customer), model)
  reports.persuaded(@season, @guest(customer))
}

// The day of the next party, with the takings in and its reservations yet to be fitted.
spec fn next_morning(season: Season) -> Season {
  var next = season
  _ = next.pass_night()
  next
}

spec fn after_party(season: Season) -> Season {
  var next = next_morning(season)
  _ = hand_over_all(edit next.shop, next.tonight)
  next
}

fn Game.hold_party(edit self, is_forced: Bool) -> Page {
  // Nobody is made to stay home unless the player says so, and nothing else holds up a party.
  claim succeeds
    == (is_forced or every guest in (old @season).customers_at(old @season.tonight) {
      not (old @season.shop).fitting(guest.person).is_empty()
    })

  // The season holds one party and fits the next one's reservations. Nothing else touches the till
  // or the pieces.
  claim if succeeds { identical(@season, after_party(old @season)) }

  // The forecast is true.
  claim if succeeds {
    every at, piece in old @season.shop.pieces {
      morning = next_morning(old @season).shop.pieces[at].place
      bears_out_forecasts(
        piece,
        morning,
        @season.shop.pieces[at],
        old @season.tonight,
        @season.tonight,
      )
    }
  }

  // Each look that readers will remember is in the column that the player is shown.
  claim if succeeds {
    evening = @season.past[@season.past.size - 1]
    guests = (old @season).guests_at(evening.party)
    every place, look in evening.praised {
      result.includes(Page.of(column.notice(place, look, evening.party, guests)))
    }
  }

  if not is_forced { @check_all_dressed() }

  // The column has to be written first. It goes by the fittings, the guests, the fashion and the
  // earlier evenings, and passing the night can change all of those.
  party = @season.tonight
  var review = column.review(@season.room(), @season.guests_at(party), @season.past)
  receipts = @season.pass_night()
  spec morning = @season
  handovers = hand_over_all(edit @season.shop, @season.tonight)
  proof reservations_survive_the_night(old @season, morning, @season.shop)

  // Its last item has to wait until the night has set the new fashion.
  if party.ends_week() and not @season.is_over { review.append(column.decree(@season.fashion)) }
  @latest_column = review
  reports.party_held(@season, review, receipts, handovers)
}

fn Game.check_all_dressed(self) {
  customers = @season.customers_at(@season.tonight)
  waiting = customers.filter(guest => @season.shop.fitting(guest.person).is_empty())
  if not waiting.is_empty() { fail Mistake.undressed(waiting.map(guest => guest.person)) }
}

// Why a Game's claims about its pieces hold again in `shop`, once the morning's handovers are done.
proof fn reservations_survive_the_night(eve: Season, morning: Season, shop: Shop) {
  require morning.tonight == (eve.tonight.next() else eve.tonight)
  require eve.shop.pieces.size == morning.shop.pieces.size == shop.pieces.size
  require eve.can_keep_promises()
  require every piece in eve.shop.pieces {
    fits_calendar(piece.place, eve.tonight)
      and every party, customer in piece.reserved { eve.serves_later(customer, party) }
  }

  require every at, piece in morning.shop.pieces {
    reservations.is_next_morning(eve.shop.pieces[at], piece, eve.tonight, morning.tonight)
      and (reservations.is_handed_over(piece, shop.pieces[at], morning.tonight, true)
        or reservations.is_handed_over(piece, shop.pieces[at], morning.tonight, false))
  }

  claim every at, was in eve.shop.pieces {
    now = shop.pieces[at]
    bears_out_forecasts(was, morning.shop.pieces[at].place, now, eve.tonight, morning.tonight)
      and is_always_back(now, morning.tonight)
      and fits_calendar(now.place, morning.tonight)
  } by {
    forecasts_come_true(was, morning.shop.pieces[at], shop.pieces[at], eve.tonight, morning.tonight)
  }

  // Only reservations have been fitted, and those were for the new day's customers.
  claim every at, piece in shop.pieces {
    if piece.place is :fitted(customer) {
      eve.shop.pieces[at].is_reserved(customer, morning.tonight)
    }
  }
}
