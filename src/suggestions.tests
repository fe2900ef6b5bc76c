import ./helpers { outfit }
import ./memory { Memory }

fn evening(party: Party, stars: [Person]) -> Evening {
  praised = stars.map(wearer => Look { wearer, outfit: outfit(wearer.favorite, [:cape]) })
  also_ran = Look { wearer: :nell, outfit: outfit(:white, [:veil]) }
  Evening { party, looks: copy praised + [also_ran], praised }
}

fn offered(past: [Evening], tonight: Party) -> List<(Person, Party)> {
  on_offer(past, tonight).map(offer => (offer.look.wearer, offer.party))
}

test "only last week's praised looks are on offer" {
  past = [
    evening(:regatta, [:ada]),
    evening(:seance, [:kit, :basil]),
    evening(:opera, []),
    evening(:garden, [:cora]),
    evening(:rogues, [:kit, :hugo]),
  ]
  expect offered(past, :crypt) == [(:kit, :seance), (:basil, :seance), (:cora, :garden)]
}

test "someone who was praised twice is listed once, in the later evening's place" {
  past = [evening(:supper, [:ada, :kit]), evening(:regatta, [:hugo, :ada])]
  expect offered(past, :seance) == [(:kit, :supper), (:hugo, :regatta), (:ada, :regatta)]
}

test "a week without praise leaves nothing on offer, whatever came before it" {
  expect offered([evening(:regatta, [:ada]), evening(:seance, [])], :rogues).is_empty()
}

// Ada is praised for the same outfit at both parties, and Kit, who never reads, misses the second.
fn encore() -> List<Evening> { [evening(:supper, [:ada, :kit]), evening(:regatta, [:ada])] }

fn customer(person: Person, wish: Wish) -> Guest {
  Guest { person, party: :seance, wish, from_rival: none }
}

test "an earlier look doesn't stand in for a latest one that the customer missed" {
  expect persuade(customer(:kit, :novelty), :ada, encore()) fails :unheard_of(:kit, _)
}

test "someone who wants a wearer's earlier look can be talked into the latest, once" {
  earlier = Memory { look: encore()[0].praised[0], party: :supper, source: :read }
  wish = persuade(customer(:hugo, :imitate(earlier)), :ada, encore())
  expect wish == :imitate(Memory { ..earlier, party: :regatta })
  expect persuade(customer(:hugo, wish), :ada, encore()) fails :already_wanted(:hugo)
}
