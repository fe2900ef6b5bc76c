// The evenings so far, and what each person knows of them.
import ./garments { Outfit, are_twins }
import ./town { Party, Person }

pub data Look { wearer: Person, outfit: Outfit }

pub data Evening {
  party: Party,
  looks: List<Look>,    // everyone who came
  praised: List<Look>,  // the looks that the column describes piece by piece, with the best first
}

pub fn Evening.was_attended_by(self, person: Person) -> Bool {
  @looks.any(look => look.wearer == person)
}

pub type Source = saw | read

pub data Memory { look: Look, party: Party, source: Source }

// Whether the person was in the room with that look, or takes the paper that described it.
pub spec fn truly_knows(person: Person, past: [Evening], memory: Memory) -> Bool {
  any evening in past {
    evening.party == memory.party and match memory.source {
      :saw => evening.looks.has(memory.look) and any look in evening.looks { look.wearer == person }
      :read => evening.praised.has(memory.look) and person.reads
    }
  }
}

// A guest takes away the whole room, and a reader who wasn't there all that was praised.
spec fn holds_all_of(known: [Memory], person: Person, evening: Evening) -> Bool {
  party = evening.party
  if any look in evening.looks { look.wearer == person } {
    return every look in evening.looks { known.has(Memory { look, party, source: :saw }) }
  }

  not person.reads
    or every look in evening.praised { known.has(Memory { look, party, source: :read }) }
}

// Oldest first. They include the person's own outfits.
pub fn memories(person: Person, past: [Evening]) -> List<Memory> {
  claim every memory in result { truly_knows(person, past, memory) }

  // Nothing is forgotten.
  claim every evening in past { holds_all_of(result, person, evening) }

  var known = List<Memory>()
  for evening in past {
    party = evening.party
    if evening.was_attended_by(person) {
      for look in evening.looks { known.push(Memory { look, party, source: :saw }) }
    } else if person.reads {
      for look in evening.praised { known.push(Memory { look, party, source: :read }) }
    }
  }

  known
}

// Whether this person knows of a look that they'd take for the outfit's twin.
pub fn remembers_twin(person: Person, past: [Evening], outfit: Outfit) -> Bool {
  // Copies are of recent looks, so it's quicker to start with the latest.
  for memory in reverse memories(person, past) {
    if are_twins(memory.look.outfit, outfit) { return true }
  }

  false
}

pub spec fn is_admirable(person: Person, past: [Evening], memory: Memory) -> Bool {
  memory.look.wearer == person.idol or any evening in past {
    evening.party == memory.party and evening.praised.has(memory.look)
  }
}

// The looks by others that this person knows of and admires: their idol's, and the praised ones.
pub fn admired(person: Person, past: [Evening]) -> List<Memory> {
  claim every memory in result {
    truly_knows(person, past, memory) and memory.look.wearer != person
  }

  claim every memory in result { is_admirable(person, past, memory) }

  memories(person, past).filter(memory => {
    wearer = memory.look.wearer
    wearer != person and (wearer == person.idol or was_praised(memory, past))
  })
}

fn was_praised(memory: Memory, past: [Evening]) -> Bool {
  past.any(evening => evening.party == memory.party and evening.praised.has(memory.look))
}
