import ./helpers { outfit }
import ./town { Person }

fn evening(party: Party, stars: [Person]) -> Evening {
  praised = stars.map(wearer => Look { wearer, outfit: outfit(wearer.favorite, [:cape]) })
  also_ran = Look { wearer: :nell, outfit: outfit(:white, [:veil]) }
  Evening { party, looks: copy praised + [also_ran], praised }
}

fn offered(past: [Evening], tonight: Party) -> List<(Person, Party)> {
  on_offer(past, tonight).map(offer => (offer.look.wearer, offer.party))
}

test "only last week's praised looks are on offer" {
  past = [
    evening(:regatta, [:ada]),
    evening(:seance, [:kit, :basil]),
    evening(:opera, []),
    evening(:garden, [:cora]),
    evening(:rogues, [:kit, :hugo]),
  ]
  expect offered(past, :crypt) == [(:kit, :seance), (:basil, :seance), (:cora, :garden)]
}

test "someone who was praised twice is listed once, in the later evening's place" {
  past = [evening(:supper, [:ada, :kit]), evening(:regatta, [:hugo, :ada])]
  expect offered(past, :seance) == [(:kit, :supper), (:hugo, :regatta), (:ada, :regatta)]
}

test "a week without praise leaves nothing on offer, whatever came before it" {
  expect offered([evening(:regatta, [:ada]), evening(:seance, [])], :rogues).is_empty()
}
