# The Costume Rental Shop

A game for the terminal. You outfit a town's masquerade season, eleven parties in four weeks, from a
rack of reusable pieces. Every admired disguise inspires copies, and nobody wants to meet their
twin. End the season with 400 crowns and you keep the shop.

    stet build
    tmp/main             # a random season
    tmp/main --seed 3    # the same season each time

Type one command on each line. `help` lists them, and `rules` explains the scoring. Season 3 opens
with two customers who both want to be a magician, and this gets them through the night:

    rack
    dress jasper 1 6 9
    dress ada 10 12 16
    dye 10 violet
    buy violet domino for ada
    gossip
    party

Each fitting shows what the town will take the outfit for. After the party, Mrs. Magpie's column
gives Lady Ada a nod, and next week some of those who saw or read about her will want the same.

Nothing is saved, but the same seed and commands always replay the same season.

## What's proved
- **Renting.** A piece that's out can only go to the laundry, and from there to the rack, before it's
  fitted or rented again. It comes back no sooner than it's due, and the laundry takes two days
  unless it's rushed. That a party sends out every piece worn, with the right due day, is only
  tested.
- **Recognition.** A customer's outfit is exactly the pieces fitted to them, and is remembered as it
  was worn. It's taken for a whole disguise exactly when it has three signs of that one and fewer of
  any other, and only that grants a request for the disguise. Counting the signs, and half
  disguises, are only tested.
- **Copying.** Nobody asks to copy an outfit unless they were at the party where it was worn, or it
  was praised there and they read the column. That the column prints those outfits, and that people
  do copy, are only tested.
- **Resemblance** is the same in both directions, and an exact copy is always a twin. The
  percentages in between are only tested.
- **Twins.** A customer's verdict is "mortified" exactly when they have a twin in the room. That
  twin has a twin too, and the column praises neither.
- **Money.** The till never goes below zero, and a refused command changes nothing.

## What's only tested
Style, fashion, pay, the rival shop, the parsing of commands and all that's printed have example
tests. src/audit.tests plays seasons of random commands and checks renting, wearing and copying
against its own records. In src/balance.tests, a careful robot meets the lease and a careless one
doesn't. Indexes and arithmetic that aren't proved safe are checked at run time.

## The code
src/season.stet holds the state, over the rules in garments, disguises, shop, memory, wishes, judging
and receipts. src/game.stet carries out commands, and src/column.stet, mirror, screens and handbook
write the text. Only src/main.stet reads or prints.
