// What the player is told when a command is understood but refused.
import ./alterations { Objection }
import ./commands { Customer }
import ./garments { Slot }
import ./page { crowns, in_prose }
import ./reservations { Clash }
import ./screens { whereabouts }
import ./shop { Refusal, Shop }
import ./suggestions { Rebuff }
import ./town { Party, Person, Weekday, weekday }

// The reasons that game.stet finds for itself. The others come from the module whose rule is
// broken.
pub type Mistake =
  | no_such_customer(Customer)
  | no_later_party(Weekday)
  | no_such_piece(number: Int)
  | same_slot(first: Int, second: Int, Slot)
  | not_wearing(Person)
  | not_reserved(at: Size, Person, Party)
  | undressed(customers: List<Person>)

pub fn explain_mistake(mistake: Mistake) -> Text {
  match mistake {
    :no_such_customer(customer) =>
      "{customer.person.title} isn't one of {customer.day?.title else "tonight"}'s customers."
    :no_later_party(day) => "{day.title} isn't the day of a later party this week."
    :no_such_piece(number) => "There's no piece {number}."
    :same_slot(first, second, slot) => "Pieces {first} and {second} are both for the {slot.name}."
    :not_wearing(person) => "You can only take off what {person.title} is wearing."
    :not_reserved(at, person, party) =>
      "Piece {at + 1} isn't reserved for {person.title} on {weekday(party.day)}."
    :undressed(customers) => {
      names = in_prose(customers.map(person => "{person.title}"))
      "{names} would have to stay home. To allow that, say `party anyway`."
    }
  }
}

pub fn explain_refusal(refusal: Refusal, shop: Shop) -> Text {
  match refusal {
    :too_dear => "You can't afford that with {crowns(shop.crowns)}."
    :away(at) => "{locate(shop, at)} It has to be back and clean first."
    :not_in_laundry(at) => "{locate(shop, at)} Only a piece in the laundry can be rushed."
  }
}

fn locate(shop: Shop, at: Size) -> Text {
  "Piece {at + 1} is {whereabouts(shop.pieces[at].place)}."
}

pub fn explain_clash(clash: Clash) -> Text {
  """
    Piece {clash.at + 1} would be out with {clash.wearer.title} until {weekday(clash.due)}, too late
    for {clash.customer.title} on {weekday(clash.party.day)}. They can't both have it.
    """
}

pub fn explain_rebuff(rebuff: Rebuff) -> Text {
  match rebuff {
    :not_praised(model) => "{model.title} wasn't praised last week. `suggest` lists those who were."
    :own_look(customer) => "That's {customer.title}'s own look."
    :unheard_of(customer, offer) => """
      {customer.title} neither saw nor read about {offer.look.wearer.title}'s look from
      {offer.party.title}, and so can't copy it.
      """
    :already_wanted(customer) => "{customer.title} is already asking for that very look."
  }
}

pub fn explain_objection(objection: Objection) -> Text {
  match objection {
    :no_change => "It's like that already."
    :unrelated(from, to) => "There's no way to recut {from.name} into {to.name}."
  }
}
