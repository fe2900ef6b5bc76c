import ./helpers { outfit }
import ./memory { Memory, Look }

test "nobody is invited twice, and Grimsby dresses all but the customers" (
  seed: u32,
  party: Party,
) {
  var rng = random.new(seed)
  guests = invite(party, 3, [], Fashion {}, edit rng)
  expect Set.of(guests.map(guest => guest.person)).size == party.guests
  expect guests.count(guest => guest.is_customer()) == 3
  expect not guests.any(guest => guest.from_rival is some(worn) and worn.is_empty())
}

test "Grimsby's copy is always close enough to count" (seed: u32, person: Person) {
  var rng = random.new(seed)
  look = Look { wearer: :ada, outfit: outfit(:gold, [:tiara, :cape, :gown], :lace) }
  wish = Wish.imitate(Memory { look, party: :supper, source: :read })
  expect wish.is_granted(rival_outfit(wish, person, :seance, edit rng), person, [])
}
