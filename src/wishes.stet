// What a guest wants to wear, and whether an outfit grants it.
import random { Rng }
import ./disguises { Disguise, recognize }
import ./fashion { Fashion }
import ./garments { Color, Outfit, Trim, resemblance }
import ./memory { Evening, Memory, admired, is_admirable, memories, truly_knows }
import ./town { Party, Person }

// It's below the threshold for twins, so a copy can share a room with its model.
pub const copy_threshold = 55

pub type Wish =
  | disguise(Disguise)
  | color(Color)  // any whole disguise that's mostly this color
  | trim(Trim)    // any whole disguise that shows this trim
  | imitate(Memory)
  | novelty  // any whole disguise that couldn't pass for a copy of one that they know

// Whether the wish only draws on what this person saw or read about.
pub spec fn is_informed(wish: Wish, person: Person, past: [Evening]) -> Bool {
  if wish is :imitate(memory) { truly_knows(person, past, memory) }
}

// Whether last week gave this person cause for the wish. Anyone may ask for a disguise.
pub spec fn Wish.is_prompted(
  self,
  person: Person,
  party: Party,
  past: [Evening],
  fashion: Fashion,
) -> Bool {
  match self {
    :imitate(memory) => memory.party.week() == party.week() - 1
      and memory.look.wearer != person
      and is_admirable(person, past, memory)
    :color(color) => person.reads and fashion.color == color
    :trim(trim) => person.reads and fashion.trim == trim
    :disguise(_) | :novelty => true
  }
}

pub fn make_wish(
  person: Person,
  party: Party,
  past: [Evening],
  fashion: Fashion,
  edit rng: Rng,
) -> Wish {
  claim is_informed(result, person, past)
  claim result.is_prompted(person, party, past, fashion)

  models = admired(person, past).filter(memory => memory.party.week() == party.week() - 1)
  if not models.is_empty() and rng.below(100) < 45 {
    return :imitate(models[rng.below(models.size)])
  }

  if person.reads and rng.below(100) < 60 {
    match rng.below(3) {
      0 => if fashion.disguise is some(disguise) { return :disguise(disguise) }
      1 => if fashion.color is some(color) { return :color(color) }
      else => if fashion.trim is some(trim) { return :trim(trim) }
    }
  }

  if not memories(person, past).is_empty() and rng.below(100) < 25 { return :novelty }
  :disguise(choose_disguise(party, edit rng))
}

// Most guests follow the party's theme.
pub fn choose_disguise(party: Party, edit rng: Rng) -> Disguise {
  if rng.below(100) < 75 {
    party.theme[rng.below(party.theme.size)]
  } else {
    Disguise.all[rng.below(Disguise.all.size)]
  }
}

// The look that this person knows of and that's most like the outfit.
pub fn closest_memory(person: Person, past: [Evening], outfit: Outfit) -> Memory? {
  memories(person, past).max_by(memory => resemblance(memory.look.outfit, outfit))
}

pub fn Wish.is_granted(self, outfit: Outfit, person: Person, past: [Evening]) -> Bool {
  claim if self is :disguise(wanted) { result == disguises.is_unmistakable(outfit, wanted) }

  worn = recognize(outfit).disguise()
  match self {
    :disguise(wanted) => worn == wanted
    :color(color) => worn is not none and outfit.main_color() == color
    :trim(trim) => worn is not none and outfit.shows(trim)
    :imitate(memory) => passes_for(outfit, memory)
    :novelty =>
      worn is not none and not memories(person, past).any(known => passes_for(outfit, known))
  }
}

fn passes_for(outfit: Outfit, memory: Memory) -> Bool {
  resemblance(outfit, memory.look.outfit) >= copy_threshold
}
