import ./helpers { after_parties, ask, expect_refusal, outfit, play, say, till }
import ./memory { Memory }

fn evening(party: Party, stars: [Person]) -> Evening {
  praised = stars.map(wearer => Look { wearer, outfit: outfit(wearer.favorite, [:cape]) })
  also_ran = Look { wearer: :nell, outfit: outfit(:white, [:veil]) }
  Evening { party, looks: copy praised + [also_ran], praised }
}

fn offered(past: [Evening], tonight: Party) -> List<(Person, Party)> {
  on_offer(past, tonight).map(offer => (offer.look.wearer, offer.party))
}

test "only last week's praised looks are on offer" {
  past = [
    evening(:regatta, [:ada]),
    evening(:seance, [:kit, :basil]),
    evening(:opera, []),
    evening(:garden, [:cora]),
    evening(:rogues, [:kit, :hugo]),
  ]
  expect offered(past, :crypt) == [(:kit, :seance), (:basil, :seance), (:cora, :garden)]
}

test "someone who was praised twice is listed once, in the later evening's place" {
  past = [evening(:supper, [:ada, :kit]), evening(:regatta, [:hugo, :ada])]
  expect offered(past, :seance) == [(:kit, :supper), (:hugo, :regatta), (:ada, :regatta)]
}

test "a week without praise leaves nothing on offer, whatever came before it" {
  expect offered([evening(:regatta, [:ada]), evening(:seance, [])], :rogues).is_empty()
}

// Ada is praised for the same outfit at both parties, and Kit, who never reads, misses the second.
fn encore() -> List<Evening> { [evening(:supper, [:ada, :kit]), evening(:regatta, [:ada])] }

fn customer(person: Person, wish: Wish) -> Guest {
  Guest { person, party: :seance, wish, from_rival: none }
}

test "an earlier look doesn't stand in for a latest one that the customer missed" {
  expect persuade(customer(:kit, :novelty), :ada, encore()) fails :unheard_of(:kit, _)
}

test "someone who wants a wearer's earlier look can be talked into the latest, once" {
  earlier = Memory { look: encore()[0].praised[0], party: :supper, source: :read }
  wish = persuade(customer(:hugo, :imitate(earlier)), :ada, encore())
  expect wish == :imitate(Memory { ..earlier, party: :regatta })
  expect persuade(customer(:hugo, wish), :ada, encore()) fails :already_wanted(:hugo)
}

// The rest are about suggestions as the player meets them, mostly in season 3.

test "there's nothing to suggest in week 1" {
  var game = after_parties(each(0, 1))
  expect say(edit game, "suggest").starts_with("There's nothing to suggest")
}

test "all through week 2, it's free to list the latest looks of those praised in week 1" {
  (parties, for_cora, for_isolde, for_edith) = each(
    (2, "Judge Lucius and Mayor Hugo", "Mayor Hugo", "Judge Lucius and Mayor Hugo"),
    (
      3,
      "Madame Isolde",
      "Nell the florist and Jasper the actor",
      "Nell the florist, Jasper the actor and Madame Isolde",
    ),
    (4, "Jasper the actor", "Jasper the actor", "Jasper the actor"),
  )
  var game = after_parties(parties)
  expect "{ask(edit game, "suggest")}" == """
    == Last week's looks ==========================================================
    Cora the baker, at the Lamplighters' Supper:
      lacy violet tophat, violet domino, violet cape, violet tailcoat, lacy gold
      wand
      Can be suggested to {for_cora}.
    Madame Isolde, at the Harbor Hop:
      crimson tricorn, tattered crimson eyepatch, tattered crimson tailcoat,
      crimson cutlass
      Can be suggested to {for_isolde}.
    Dr. Edith, at the Harbor Hop:
      tattered green ears, green whiskers, tattered green tail, green leotard
      Can be suggested to {for_edith}.
    """
  expect till(game) == 40
}

test "a customer isn't named under the look that they've taken, and the till doesn't matter" {
  var game = after_parties(2)
  _ = say(edit game, "suggest hugo cora")
  list = say(edit game, "suggest")
  expect list.contains("lacy gold wand Can be suggested to Judge Lucius. Madame Isolde, at")
  for _ in 0..3 { _ = say(edit game, "buy gold gown") }
  _ = say(edit game, "dye 1 gold")
  expect till(game) == 0 and say(edit game, "suggest") == list
}

test "a look that nobody would take is still listed, and an earlier one is no substitute" {
  var game = after_parties(2, seed: 27)
  (model, takers) = each(
    ("Colonel Basil", "Aunt Mabel and Captain Greta."),
    ("Dr. Edith", "nobody tonight."),
    ("Aunt Mabel", "nobody tonight."),
  )
  list = say(edit game, "suggest")
  entry = list.cut_text("{model}, at ").1 else panic("the look is listed")
  expect entry.cut_text("Can be suggested to ").1 is some(rest) and rest.starts_with(takers)

  expect say(edit game, "who greta").contains("Aunt Mabel as a black vampire")
  expect_refusal(
    edit game,
    "suggest greta mabel",
    "Captain Greta neither saw nor read about Aunt Mabel's look from the Harbor Hop,"
      + " and so can't copy it.",
  )
  expect till(game) == 40
}

test "no suggestion can be made on the first night" {
  var game = after_parties(0)
  expect_refusal(
    edit game,
    "suggest jasper cora",
    "Cora the baker wasn't praised last week. `suggest` lists those who were.",
  )
}

test "a suggested copy is worded, judged, reported and paid for like any other" {
  var game = after_parties(2)
  answer = say(edit game, "suggest hugo cora")
  expect answer == "The sherry does its work. You have 38 crowns. {say(edit game, "mirror hugo")}"
  expect answer.contains(
    "I read about Cora the baker's look from the Lamplighters' Supper, and I must have it"
  )
  expect say(edit game, "dress hugo 1 6 9 12 16").contains("Wish granted: 56% like it")

  report = say(edit game, "party anyway")
  expect report.contains("Mayor Hugo owed a good deal to Cora the baker")
  expect report.contains("Mayor Hugo is pleased 20 crowns") and till(game) == 58
}

test "a customer keeps their fitting, wants the latest look, and can be talked round again" {
  var game = after_parties(2)
  expect say(edit game, "dress hugo 2 12 18").contains("pirate. Wish granted.")

  answer = say(edit game, "suggest hugo isolde")
  expect answer.contains("Isolde's look from the Harbor Hop, and I must have it\": crimson tricorn")
  expect answer.contains("Wearing: blue tricorn, black tailcoat, blue cutlass.")
  expect answer.contains("WISH NOT MET: 42% like it")

  expect say(edit game, "suggest hugo edith")
    .contains("Edith's look from the Harbor Hop, and I must have it\": tattered green ears")
  expect till(game) == 36
}

test "a refused suggestion says why, and changes nothing" {
  var game = after_parties(2)
  (line, reason) = each(
    ("suggest jasper edith", "Jasper the actor isn't one of tonight's customers."),
    ("suggest nell edith", "Nell the florist isn't one of tonight's customers."),
    (
      "suggest hugo dorian",
      "Dorian the poet wasn't praised last week. `suggest` lists those who were.",
    ),
    ("suggest lucius isolde", "Judge Lucius is already asking for that very look."),
    ("suggest hugo", "Say it like this: suggest [NAME MODEL]"),
    ("suggest hugo cora edith", "Say it like this: suggest [NAME MODEL]"),
  )
  expect_refusal(edit game, line, reason)
}

test "on Friday, a look has to be someone else's, and from last week" {
  var game = after_parties(3)
  expect_refusal(edit game, "suggest isolde isolde", "That's Madame Isolde's own look.")
  expect_refusal(
    edit game,
    "suggest jasper felix",
    "Felix the clerk wasn't praised last week. `suggest` lists those who were.",
  )
  expect say(edit game, "suggest isolde edith")
    .contains("I saw Dr. Edith's look from the Harbor Hop")
  expect till(game) == 38
}

test "a suggestion leaves the customer's later request and reservations alone" {
  var game = after_parties(3)
  play(edit game, ["reserve jasper saturday 5 15 16", "suggest jasper edith"])
  expect say(edit game, "tonight").contains(
    "Jasper the actor (pays 13, likes violet) \"I read about Dr. Edith's look from the Harbor Hop"
  )

  week = say(edit game, "week")
  expect week.contains(say(edit game, "mirror jasper saturday"))
  expect say(edit game, "mirror jasper saturday").contains("I mean to go as a fairy.")
  expect week.contains("fairy. Wish granted.") and week.count(": ready.") == 3
}

test "one crown won't pay for the sherry" {
  var game = after_parties(2)
  for kind in ["gown", "gown", "cape", "leotard"] { _ = say(edit game, "buy gold {kind}") }
  expect_refusal(edit game, "suggest hugo cora", "You can't afford that with 1 crown.")
  expect say(edit game, "mirror hugo").contains("I mean to go as a pirate.")
}

test "the last two crowns will" {
  var game = after_parties(2)
  for kind in ["gown", "tailcoat", "cape", "leotard"] { _ = say(edit game, "buy gold {kind}") }
  expect say(edit game, "suggest hugo cora")
    .starts_with("The sherry does its work. You have 0 crowns.")
}

// Neither Basil nor Nell reads the column, and Nell was at the Harbor Hop but not the Supper.
test "nobody is talked into a look that they neither saw nor read about" {
  var tuesday = after_parties(2), friday = after_parties(3)
  unknown = "neither saw nor read about Cora the baker's look from the Lamplighters' Supper"
  expect_refusal(
    edit tuesday,
    "suggest basil cora",
    "Colonel Basil {unknown}, and so can't copy it.",
  )
  expect_refusal(
    edit friday,
    "suggest nell cora",
    "Nell the florist {unknown}, and so can't copy it.",
  )
  expect say(edit friday, "suggest nell edith")
    .contains("I saw Dr. Edith's look from the Harbor Hop")
}
