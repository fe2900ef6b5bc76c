# The Costume Rental Shop

A game for the terminal. You outfit a town's masquerade season, eleven parties in four weeks, from a
rack of reusable pieces. Every admired disguise inspires copies, and nobody wants to meet their
twin. End the season with 400 crowns and you keep the shop.

    stet build
    tmp/main             # a random season
    tmp/main --seed 3    # the same season each time

Type one command on each line. `help` lists them, and `rules` explains the scoring. Season 3 opens
with two customers who both want to be a magician, and this gets them through the night:

    rack
    dress jasper 1 6 9
    dress ada 10 12 16
    dye 10 violet
    buy violet domino for ada
    gossip
    party

Each fitting shows what the town will take the outfit for. After the party, Mrs. Magpie's column
gives Lady Ada a nod, and next week some of those who saw or read about her will want the same.

`week` shows who is coming later in the week, and you can reserve pieces for them ahead. On that
same Tuesday, before the party:

    reserve hugo friday 2 12 18
    buy blue eyepatch for hugo friday
    mirror hugo friday
    release hugo friday 18

Each reserved piece is forecast as "ready" or "needs a rush", and a command that would leave one
still out on its day is refused. On the day, reservations become fittings, and those in the laundry
are rushed while the till can pay.

If a command gives any customer a twin that their mirror shows, tonight or later in the week, its
answer says "TWINS!". The mirror only shows a twin from Grimsby's on the day, and after `gossip`.

From week 2, you can talk one of tonight's customers into a look that the column praised last week:

    suggest
    suggest hugo cora

The first lists the looks on offer, and who would take each. The second costs two crowns, for a
glass of sherry, and Hugo then wants a copy of Cora's look in place of what he came in for. It only
works on a customer who saw the look or read about it.

Nothing is saved, but the same seed and commands always replay the same season.

## What's proved
- **Renting.** A party sends out every piece worn, and no other. A piece comes back the next day, or
  in three from a tardy customer, and no command brings it back sooner. It then spends two days in
  the laundry, and can't be fitted until it's clean. Only `party` and `rush` can move or alter a
  piece that's out or in the laundry. A rush cleans just the pieces that it names, at two crowns
  each.
- **Fitting.** Only tonight's customers are fitted, and `dress` fits every piece that it names.
- **Reserving.** Pieces are reserved only for the customers of this week's later parties. At one
  party, a piece has at most one customer, and a customer at most one piece for each slot. A
  reserved piece is back from every earlier wearer by its day. Fitting, altering or rushing it
  leaves its reservations alone. It's only tested that reserving is free, and that `reserve`,
  `release` and `buy` promise or cancel just what was asked.
- **The forecast is true.** An earlier party changes neither a reservation nor its forecast. On its
  day, a "ready" piece is fitted free. Those that need a rush are rushed and fitted once the
  previous party's takings are in, at two crowns each and lowest number first. If the till runs out,
  the rest stay in the laundry, and those reservations lapse.
- **Recognition.** A customer wears exactly the pieces fitted to them, and is remembered that way.
  Each piece that belongs to a disguise is one sign of it, and three pieces in its color are one
  more. A whole disguise takes at least three signs, and more than any other disguise has. Only that
  grants a request for the disguise. Half a disguise is two signs, where no other has more. Granting
  the other kinds of request is only tested.
- **Copying.** People remember every look that they saw, and readers of the column also remember
  every look that it praised. Nobody remembers or asks to copy any other. A copy is of someone
  else's look from the week before, which the column praised or the copier's idol wore. A copy from
  Grimsby's has the same pieces, each in its original color or the wearer's favorite. That people do
  copy, and how often, is only tested.
- **Suggesting.** The looks on offer are last week's praised ones, the latest for each wearer. Their
  order is only tested. A suggestion takes exactly two crowns, and the named customer then wants
  that look tonight. It's always one that they saw or read about, and never their own or the one
  that they wanted already. No other request, piece or reservation changes. Within a week, nothing
  but a suggestion changes a request. With two crowns in the till, a suggestion is accepted for
  exactly the customers whom `suggest` picks out for that look. Printing their names, and that it
  picks everyone whom the rules above allow, are only tested.
- **The column** praises the two most stylish looks that have at least five style and no twin, or as
  many as there are. A tie goes to the wearer with the higher fee, and nobody takes both places.
  Each praised look is printed with its wearer and its outfit. Counting style, spelling out the
  outfit, whom the column mocks, and that it gives no other look piece by piece are only tested.
- **Fashion.** A party changes the fashion only at the end of a week, and goes by that week alone.
  Nothing comes in unless it was praised that week, and nothing lasts two weeks. Only readers ask
  for a color or a trim, and only for the one in fashion. Counting the votes, breaking ties, and
  that readers do follow the fashion are only tested.
- **Resemblance** is the same in both directions, and an exact copy is always a twin. The
  percentages in between, and the 70% that makes twins, are only tested.
- **Twins.** A customer is mortified exactly when they have a twin in the room. If you're my twin
  then I'm yours, and the column praises neither of us.
- **Warnings.** A dressed customer's warnings name every twin among that party's customers, and
  after gossip among tonight's guests from Grimsby's. Each percentage is the true one, and none is
  about any other outfit. It's only tested that the mirror and each command that makes twins print
  them, and that a "Careful" tells no more than a glance would.
- **Money and renown.** The till never goes below zero, only a party adds to it, and a refused
  command changes nothing. At a party, each customer's verdict decides how much of their fee they
  pay, and the renown that you get. You get two more renown for the column's best look, and one for
  its second. Nothing else is added, and only the next party's rushes are taken out. The last party
  ends the season, and no earlier one does. What each verdict is worth in renown, and what buying,
  altering and gossip cost, are only tested.

These gaps are shared by the rules above:
- The proofs say what a command does once it's accepted. That `dress`, `rush`, `suggest` and the
  other orders are accepted whenever the rules allow is only tested.
- Reading a typed line, passing it to the proved code and showing the answer are only tested.
- The proofs cover what happens, and not what the game says about it, except for the column's
  praise. The printed takings, forecasts, offers, refusals and other text are only tested.
- It isn't proved that commands other than `party` leave the fashion and your renown alone, or that
  they can't end the season early. Only `quit` is meant to.
- The proofs take the tables of people, parties and disguises as given. They don't rule out a crash:
  indexes and arithmetic that aren't proved safe are checked as the game runs.

## What's only tested
Each module has example tests, which are all that check the parsing of commands, the rest of the
mirror, the other screens and the rest of Grimsby's outfits. These files play through seasons:
- src/models/scoring_referee.tests scores them from the handbook's words, and compares style, praise, verdicts,
  pay, renown, fashion and extra customers.
- src/models/stockbook.tests follows random orders in a plain stock book, and compares every piece, its
  reservations and the till after each. It also plays the printed forecasts out to their day.
- src/models/audit.tests checks renting and wearing against its own records, and everyone's memories
  against the rooms that they were in and the columns as they were printed. From those records it
  also works out the looks on offer, who would take each, and what each random suggestion should do.
- src/models/warnings_lookout.tests reads every mirror after each random command of the first two weeks. The answer
  has to warn of each new twin, and may give no warning that the mirrors don't.
- src/handbook.tests checks that `rules` gives the reason whenever a look isn't praised, or the
  mirror misses a twin.
- In src/balance.tests, a careful robot meets the lease in four set seasons, and a careless one
  doesn't. Nothing checks that every season can be won.

## The code
src/season.stet holds the state, over the rules in garments, disguises, shop, reservations, memory,
wishes, suggestions, judging and receipts. src/game.stet carries out commands, and src/column.stet,
mirror, screens and handbook write the text. Only src/main.stet reads or prints.
