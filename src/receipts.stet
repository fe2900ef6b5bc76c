// What a customer makes of their evening, and what that earns the shop.
import ./guests { Guest }
import ./judging { Room, has_twin }
import ./memory { Evening, Look }
import ./town { Person }

// The least style that earns a tip.
pub const delight_threshold = 8

pub table Verdict | renown: Int | fee_percent: Size {
  mortified       | -3          | 0
  stayed_home     | -2          | 0
  disappointed    | -1          | 50
  pleased         | 1           | 100
  delighted       | 2           | 150
}

pub fn verdict(guest: Guest, room: Room, past: [Evening]) -> Verdict {
  claim (result == :mortified)
    == (room.look_of(guest.person) is some(look) and has_twin(look, room.looks))
  claim (result == :stayed_home) == every look in room.looks { look.wearer != guest.person }

  // The full fee is paid for a wish that the outfit worn grants, and a tip takes eight style.
  claim if room.look_of(guest.person) is some(look) and result != :mortified {
    (result is :pleased | :delighted) == guest.wish.is_granted(look.outfit, guest.person, past)
      and (result == :disappointed or (result == :delighted) == (room.style_of(look, past) >= 8))
  }

  look = room.look_of(guest.person) else return :stayed_home
  if not room.twins_of(look).is_empty() { return :mortified }
  if not guest.wish.is_granted(look.outfit, guest.person, past) { return :disappointed }
  if room.style_of(look, past) >= delight_threshold { :delighted } else { :pleased }
}

pub data Receipt { customer: Person, verdict: Verdict, crowns: Size, renown: Int }

// The column's best look adds two renown, and its second one.
pub fn receipt(customer: Person, verdict: Verdict, praised: [Look]) -> Receipt {
  claim result.customer == customer and result.verdict == verdict
  claim result.crowns == match verdict {
    :mortified | :stayed_home => 0
    :disappointed => customer.fee / 2
    :pleased => customer.fee
    :delighted => customer.fee + customer.fee / 2
  }

  claim if praised.size <= 2 {
    is_best = praised.get(0)?.wearer == customer
    is_second = praised.get(1)?.wearer == customer
    result.renown == verdict.renown + if is_best { 2 } else if is_second { 1 } else { 0 }
  }

  rank = praised.find_where(look => look.wearer == customer)
  publicity = if rank is some(place) { 2 - place } else { 0 }
  crowns = customer.fee * verdict.fee_percent / 100
  Receipt { customer, verdict, crowns, renown: verdict.renown + publicity }
}
