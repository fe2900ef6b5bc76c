// How a room receives each outfit in it.
import ./disguises { recognize }
import ./fashion { Fashion }
import ./garments { Slot, are_twins, fancy_trims }
import ./memory { Evening, Look, remembers_twin }
import ./town { Party, Person }

pub data Room { party: Party, fashion: Fashion, looks: List<Look> }

pub spec fn has_one_look_each(looks: [Look]) -> Bool {
  every i, a in looks {
    every j, b in looks { i == j or a.wearer != b.wearer }
  }
}

pub fn Room.look_of(self, person: Person) -> Look? {
  @looks.first_where(look => look.wearer == person)
}

pub table Remark       | points: Int | label: Str {
  whole                | 3           | "whole disguise"
  on_theme             | 2           | "on theme"
  head_to_toe          | 1           | "all five slots"
  coordinated          | 1           | "a main color"
  trimmed              | 1           | "a trim"
  favorite_color       | 1           | "favorite color"
  fashionable_disguise | 1           | "disguise in fashion"
  fashionable_color    | 1           | "color in fashion"
  fashionable_trim     | 1           | "trim in fashion"
  stale                | -2          | "seen it before"
}

// The least style that the column will praise.
pub const praise_threshold = 5

// An outfit is stale if its wearer, or half of the room, remembers its twin.
fn is_stale(look: Look, company: [Person], past: [Evening]) -> Bool {
  reminded = company.filter(person => remembers_twin(person, past, look.outfit))
  reminded.has(look.wearer) or reminded.size * 2 >= company.size
}

pub fn Room.remarks(self, look: Look, past: [Evening]) -> List<Remark> {
  @remarks_from(@looks.map(guest => guest.wearer), look, past)
}

// What would be said of the look if just these people came.
pub fn Room.remarks_from(self, company: [Person], look: Look, past: [Evening]) -> List<Remark> {
  outfit = look.outfit
  disguise = recognize(outfit).disguise()
  color = outfit.main_color()
  Remark.all.filter(remark => match remark {
    :whole => disguise is not none
    :on_theme => disguise is some(worn) and @party.theme.has(worn)
    :head_to_toe => outfit.garments().size == Slot.all.size
    :coordinated => color is not none
    :trimmed => fancy_trims.any(trim => outfit.shows(trim))
    :favorite_color => color == look.wearer.favorite
    :fashionable_disguise => disguise is not none and disguise == @fashion.disguise
    :fashionable_color => color is not none and color == @fashion.color
    :fashionable_trim => @fashion.trim is some(trim) and outfit.shows(trim)
    :stale => is_stale(look, company, past)
  })
}

pub fn style(remarks: [Remark]) -> Int { remarks.sum(remark => remark.points) }

// The other guests' looks that are close enough to this one to be its twins.
pub fn Room.twins_of(self, look: Look) -> List<Look> {
  claim result.is_empty() != has_twin(look, @looks)
  claim every twin in result {
    @looks.has(twin) and twin.wearer != look.wearer and are_twins(look.outfit, twin.outfit)
  }

  @looks.filter(other => other.wearer != look.wearer and are_twins(look.outfit, other.outfit))
}

pub spec fn has_twin(look: Look, looks: [Look]) -> Bool {
  any other in looks {
    other.wearer != look.wearer and are_twins(look.outfit, other.outfit)
  }
}

pub proof fn nobody_is_mortified_alone(room: Room, look: Look, twin: Look) {
  require room.looks.has(look) and room.twins_of(look).has(twin)
  claim not room.twins_of(twin).is_empty()

  garments.resemblance_is_mutual(look.outfit, twin.outfit)
}

pub fn Room.style_of(self, look: Look, past: [Evening]) -> Int { style(@remarks(look, past)) }

spec fn Room.outranks(self, look: Look, other: Look, past: [Evening]) -> Bool {
  lead = @style_of(look, past) - @style_of(other, past)
  lead > 0 or (lead == 0 and look.wearer.fee > other.wearer.fee)
}

// The two most stylish looks that are good enough, with the best first. A tie goes to the wearer
// who pays more for their clothes, since the column is a snob.
pub fn Room.praised(self, past: [Evening]) -> List<Look> {
  claim every look in result { @looks.has(look) and not has_twin(look, @looks) }
  claim every look in result { @style_of(look, past) >= 5 }
  claim result.size <= 2
  claim if result.size == 2 { not @outranks(result[1], result[0], past) }

  // One guest's look doesn't take both places.
  claim if has_one_look_each(@looks) { has_one_look_each(result) }

  // A worthy look is only passed over for two that are at least as good.
  claim every look in @looks {
    if not has_twin(look, @looks) and @style_of(look, past) >= 5 and not result.has(look) {
      result.size == 2 and not @outranks(look, result[1], past)
    }
  }

  var worthy = @looks.filter(look => {
    @twins_of(look).is_empty() and @style_of(look, past) >= praise_threshold
  })

  worthy.sort_by(look => (-@style_of(look, past), -look.wearer.fee))
  worthy.truncate(2)
  worthy
}
