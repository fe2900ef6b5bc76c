// Whom a customer's outfit is too much like, as far as the player may know.
import ./disguises { at_a_glance, recognize }
import ./garments { Outfit, Percent, resemblance, twin_threshold }
import ./guests { Guest }
import ./season { Season }
import ./town { Party, Person }
import ./wishes { copy_threshold }

pub type Warning =
  | twin(Person, Percent)
  | close(Person, Percent)
  | rumor(Person, glance: Text)
  | twin_left(customer: Person, other: Person, Percent)  // for when their mirror isn't shown

pub Warning is Shown {
  fn text(self) -> Text {
    match self {
      :twin(other, percent) => "TWINS! {percent}% like {other.title}."
      :close(other, percent) => "Close, but safe: {percent}% like {other.title}."
      :rumor(other, glance) => "Careful: {other.title} is said to be going as {glance}."
      :twin_left(customer, other, percent) =>
        "TWINS! {customer.title} is left {percent}% like {other.title}."
    }
  }
}

// Whether the other is a fellow guest whose pieces the player may know.
spec fn is_in_view(season: Season, guest: Guest, other: Guest) -> Bool {
  other.party == guest.party
    and other.person != guest.person
    and (other.from_rival is none or (season.has_gossip and other.party == season.tonight))
}

// How much of a guest's outfit the player may know.
type Sight = every_piece | at_a_glance | hidden

fn sight_of(season: Season, guest: Guest) -> Sight {
  if guest.is_customer() { return :every_piece }
  if guest.party != season.tonight { return :hidden }
  if season.has_gossip { :every_piece } else { :at_a_glance }
}

pub fn warnings_for(season: Season, guest: Guest) -> List<Warning> {
  claim every warning in result { warning is not :twin_left(_, _, _) }

  // No twin who's in view is missed.
  claim every other in season.guests {
    ours = season.outfit_of(guest)
    percent = resemblance(ours, season.outfit_of(other))
    if is_in_view(season, guest, other) and not ours.is_empty() and percent >= 70 {
      result.has(:twin(other.person, percent))
    }
  }

  // Each percentage is true, and gives away nothing from Grimsby's.
  claim every warning in result {
    if warning is :twin(person, percent) | :close(person, percent) {
      (warning is :twin(_, _)) == (percent >= 70) and any other in season.guests {
        other.person == person
          and is_in_view(season, guest, other)
          and percent == resemblance(season.outfit_of(guest), season.outfit_of(other))
      }
    }
  }

  outfit = season.outfit_of(guest)
  if outfit.is_empty() { return [] }  // Two empty outfits are alike, but their wearers stay home.

  season.guests_at(guest.party).filter_map(other => {
    if other.person == guest.person { return none }
    match sight_of(season, other) {
      :every_piece => compare_pieces(outfit, other.person, season.outfit_of(other))
      :at_a_glance => compare_at_a_glance(outfit, other.person, season.outfit_of(other))
      :hidden => none
    }
  })
}

fn compare_pieces(ours: Outfit, other: Person, theirs: Outfit) -> Warning? {
  percent = resemblance(ours, theirs)
  if percent >= twin_threshold { return :twin(other, percent) }
  if percent >= copy_threshold { :close(other, percent) } else { none }
}

fn compare_at_a_glance(ours: Outfit, other: Person, theirs: Outfit) -> Warning? {
  if recognize(theirs) == recognize(ours) { :rumor(other, at_a_glance(theirs)) } else { none }
}

// Each twin that this customer of the party is left with, now that they've lost a piece.
pub fn twins_left(season: Season, party: Party, customer: Person) -> List<Warning> {
  guest = season.customers_at(party).first_where(one => one.person == customer)
    else panic("only the party's customers have pieces to lose")
  warnings_for(season, guest).filter_map(warning => {
    :twin(other, percent) = warning else return none
    Warning.twin_left(customer, other, percent)
  })
}
