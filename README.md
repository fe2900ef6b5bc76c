# The Costume Rental Shop

A game for the terminal. You outfit a town's masquerade season, eleven parties in four weeks, from a
rack of reusable pieces. Every admired disguise inspires copies, and nobody wants to meet their
twin. End the season with 400 crowns and you keep the shop.

    stet build
    tmp/main             # a random season
    tmp/main --seed 3    # the same season each time

Type one command on each line. `help` lists them, and `rules` explains the scoring. Season 3 opens
with two customers who both want to be a magician, and this gets them through the night:

    rack
    dress jasper 1 6 9
    dress ada 10 12 16
    dye 10 violet
    buy violet domino for ada
    gossip
    party

Each fitting shows what the town will take the outfit for. After the party, Mrs. Magpie's column
gives Lady Ada a nod, and next week some of those who saw or read about her will want the same.

`week` shows who is coming later in the week, and you can reserve pieces for them ahead:

    reserve hugo friday 2 12 18
    buy blue eyepatch for hugo friday
    mirror hugo friday
    release hugo friday 18

Each reserved piece is forecast as "ready" or "needs a rush", and a command that would leave one
still out on its day is refused. On the day, reservations become fittings, and those in the laundry
are rushed while the till can pay.

From week 2, you can talk one of tonight's customers into a look that the column praised last week:

    suggest
    suggest hugo cora

The first lists the looks on offer. The second costs two crowns, for a glass of sherry, and Hugo
then wants a copy of Cora's look in place of what he came in for. It only works on a customer who
saw the look or read about it, which `who` shows.

Nothing is saved, but the same seed and commands always replay the same season.

## What's proved
- **Renting.** A party sends out every piece worn and no other, due back the next day, or in three
  from a tardy customer. It comes back on that day, and spends two more in the laundry. No command
  gets it back sooner, and it can't be fitted until it's clean. No command but `party` and `rush`
  sends a piece out, or moves or alters one that's away. A rush that's accepted cleans just the
  pieces that it names, at two crowns each.
- **Fitting.** Only tonight's customers are fitted, and a `dress` that's accepted fits every piece
  that it names. That `dress`, `rush` and the other orders are accepted when they should be is only
  tested.
- **Reserving.** A piece is promised to at most one customer at each party, who is a customer of a
  later party this week and has no other piece reserved in that slot. It's back from every earlier
  wearer by its day. Fitting, altering and rushing it leave its reservations alone. That `reserve`,
  `release` and `buy` promise or cancel just what was asked, and that reserving is free, are only
  tested.
- **The forecast is true.** An earlier party changes neither a reservation nor its forecast. On its
  day, a "ready" piece is on the rack and is fitted free, and one that "needs a rush" is in the
  laundry. Once the takings are in, those are rushed at two crowns each and fitted, lowest number
  first, while the till can pay. The rest stay in the laundry, and those reservations lapse. What
  the player is told of forecasts, refusals, rushes and lapses is only tested.
- **Recognition.** A customer's outfit is exactly the pieces fitted to them, and is remembered as it
  was worn. A disguise's signs are the pieces worn that belong to it, and one more if three pieces
  have its color. An outfit is taken for a whole disguise exactly when it has three signs of that
  one and fewer of any other, and only that grants a request for the disguise. It's half of one only
  if no disguise has more than its two signs. Granting the other kinds of request is only tested.
- **Copying.** People remember all that they saw, and readers who weren't there all that was
  praised, and nobody remembers or asks to copy anything else. A copy is of someone else's look from
  the week before, which the column praised or their idol wore. Grimsby's copy has the model's
  pieces, each in its own color or the wearer's favorite. That people do copy, and how often, is
  only tested.
- **Suggesting.** A suggestion that's accepted takes exactly two crowns, and changes one request,
  that of the named customer for tonight. They then want the model's latest praised look of last
  week, which they saw or read about, and which is neither their own nor what they wanted already.
  No piece or reservation changes. Within a week, no other command changes a request. The looks on
  offer are those latest ones, one for each wearer who was praised. Their order, and that a
  suggestion is accepted when it should be, are only tested.
- **The column** praises the two most stylish looks that have five style and no twin, or as many as
  there are. A tie goes to the higher fee, and nobody takes both places. Those are the looks that
  readers remember, and each has a notice on the party's page that gives its wearer and its outfit.
  Counting style, spelling out an outfit, wrapping the lines, whom it mocks and that no other look
  is given piece by piece are only tested.
- **Fashion** changes only with the week, and follows from the week just ended alone. Nothing comes
  in unless it was praised that week, and nothing lasts two. Only readers ask for a color or a trim,
  and only for the one in fashion. Counting the votes, ties, and that readers do follow the fashion
  are only tested.
- **Resemblance** is the same in both directions, and an exact copy is always a twin. The
  percentages in between, and the 70% that makes twins, are only tested.
- **Twins.** A customer's receipt says "mortified" exactly when they had a twin in the room. That
  twin has a twin too, and the column praises neither. That it names both is only tested.
- **Money and renown.** The till never goes below zero, and a refused command changes nothing. A
  party adds just what its receipts say: each customer's share of their fee, their verdict's renown,
  and two or one more for the column's best or second look. Then only the next party's rushes are
  paid for. The season ends with its last party, and no sooner. What each verdict is worth in
  renown, and what buying, altering and gossip cost, are only tested.

What's said of `dress`, `rush`, `suggest` and `party` is proved of the method that carries each out.
Parsing a line, handing it to that method and printing the page that it returns are only tested. The
proofs take the tables of people, parties and disguises as given, and say nothing of a call that
panics. Indexes and arithmetic that aren't proved safe are checked at run time.

## What's only tested
Each module has example tests, which are all that check the parsing of commands, the mirror, the
other screens and the rest of Grimsby's outfits. Four files play whole seasons:
- src/referee.tests scores them from the handbook's words, and compares style, praise, verdicts,
  pay, renown, fashion and extra customers.
- src/stockbook.tests follows random orders in a plain stock book, and compares every piece, its
  reservations and the till after each. It also plays the printed forecasts out to their day.
- src/audit.tests checks renting and wearing against its own records, and everyone's memories
  against the rooms that they were in and the columns as they were printed. From those records it
  also works out the looks on offer, and what each random suggestion should do.
- In src/balance.tests, a careful robot meets the lease in four set seasons, and a careless one
  doesn't. Nothing checks that every season can be won.

## The code
src/season.stet holds the state, over the rules in garments, disguises, shop, reservations, memory,
wishes, suggestions, judging and receipts. src/game.stet carries out commands, and src/column.stet,
mirror, screens and handbook write the text. Only src/main.stet reads or prints.
