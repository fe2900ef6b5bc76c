# The Costume Rental Shop

This is a game for the terminal, in which you run a costume shop through a town's masquerade season.
There are eleven parties in four weeks, and you dress your customers from a rack of reusable pieces.
Every admired disguise inspires copies, and nobody wants to meet their twin. If you end the season
with 400 crowns, you keep the shop.

## Your first night
Build the game, and start season 3. Without `--seed`, you get a random season.

    stet build
    tmp/main --seed 3

Your first two customers, Jasper and Lady Ada, both want to be a magician. Type one command on each
line. The first of these lists your pieces by number, and the second fits three of them to Jasper.

    rack
    dress jasper 1 6 9

The shop's mirror shows what the town will take the outfit for. Its answer ends like this:

    Wearing: black tophat, black domino, black cape.
    Looks like a black magician. Wish granted.
    Style 6: whole disguise +3, on theme +2, a main color +1.
    Careful: Cora the baker is said to be going as a violet magician.

Now dress Lady Ada, mostly in violet, which is her favorite color. Cora is dressed by Grimsby's, the
rival shop, so you have to pay for gossip to learn just what she is wearing.

    dress ada 10 12 16
    dye 10 violet
    buy violet domino for ada
    gossip

Two guests who are 70% alike are twins, and a twin pays you nothing. Lady Ada's mirror now says:

    Close, but safe: 62% like Cora the baker.

Type `party` to send them off. The society column reviews the evening, and then you are paid.

    A nod, too, to Lady Ada, a violet magician from the little rental shop: violet
    domino, violet cape, black tailcoat, violet wand.

    == The takings ================================================================
      Jasper the actor is pleased  13 crowns  +1 renown
      Lady Ada is pleased          22 crowns  +2 renown

Next week, some of those who saw or read about Lady Ada will want the same.

## The rest of the season
`help` lists the commands, and `rules` explains the scoring.

`week` shows who is coming later in the week, and you can reserve pieces for them. Before that first
party, `reserve hugo friday 2 12 18` promises Mayor Hugo a pirate. Each reserved piece is forecast
as "ready", or as "needs a rush" if it will still be in the laundry on its day.

From week 2, `suggest` lists the looks that the column praised last week, and which of tonight's
customers would take each. `suggest hugo cora` then talks Hugo into wanting a copy of Cora's look.

The game ends after the last party, at `quit` or at the end of input. Nothing is saved, but the same
seed and commands always replay the same season.

## What's proved
`stet prove --thorough` proves these rules for every season. They are about what happens in the game
once a command is accepted, and not what is printed, unless they say so.

### Renting and reserving
- Only tonight's customers are fitted, and `dress` fits every piece that it names.
- A party sends out every piece worn, and no other. A piece comes back the next day, or in three
  from a tardy customer, and no command brings it back sooner.
- It then spends two days in the laundry, and can't be fitted or altered until it's back and clean.
  A rush cleans just the pieces that it names, at two crowns each.
- Pieces are reserved only for the customers of this week's later parties. At one party, a piece has
  at most one customer, and a customer has at most one piece for each slot.
- A reserved piece is back from every earlier wearer by its day. Fitting, altering or rushing it
  leaves its reservations alone, and an earlier party changes neither them nor their forecasts.
- On its day, a "ready" piece is fitted free. The others are rushed and fitted once the last takings
  are in, at two crowns each and lowest number first. If the till runs out, the rest stay in the
  laundry, and those reservations lapse.

### Disguises and twins
- A customer wears exactly the pieces fitted to them, and is remembered that way.
- Each piece that belongs to a disguise is one sign of it, and three pieces in its color are one
  more. Half a disguise is two signs, where no other has more.
- A whole disguise takes at least three signs, and more than any other disguise has. Only that
  grants a request for the disguise.
- Resemblance is the same in both directions, and an exact copy is always a twin.
- A customer is mortified exactly when they have a twin in the room.
- A dressed customer's warnings name every twin among that party's customers, and after gossip among
  tonight's guests from Grimsby's. Each percentage is true, and none is about any other outfit.

### Copies and suggestions
- People remember every look that they saw, and readers of the column also remember every look that
  it praised. Nobody remembers or asks to copy any other.
- A copy is of someone else's look from the week before, which the column praised or the copier's
  idol wore. One from Grimsby's has the same pieces, each in its own color or the wearer's favorite.
- The looks on offer are last week's praised ones, the latest for each wearer. With two crowns in
  the till, a suggestion is accepted for exactly the customers whom `suggest` picks for that look.
- A suggestion takes two crowns, and the customer then wants that look tonight. It's one that they
  saw or read about, and never their own or the one that they wanted already.
- It changes no other request, piece or reservation. Within a week, nothing else changes a request.

### The column and fashion
- The column praises the two most stylish looks that have at least five style and no twin, or as
  many as there are. A tie goes to the wearer with the higher fee, and nobody takes both places.
- Each praised look is written in the column with its wearer and its outfit.
- A party changes the fashion only at the end of a week, and goes by that week alone. Nothing comes
  in unless it was praised that week, and nothing lasts two weeks.
- Only readers ask for a color or a trim, and only for the one in fashion.

### Money and renown
- The till never goes below zero, only a party adds to it, and a refused command changes nothing.
- At a party, each customer's verdict decides how much of their fee they pay, and the renown that
  you get. You get two more renown for the column's best look, and one for its second. Nothing else
  is added, and only the next party's rushes are taken out.
- The last party ends the season, and no earlier party does.

## What's only tested
Nothing in this section is proved. `stet test --thorough --scripts` tries it on examples and on
whole seasons of random play.

- **Commands and text.** Tests check that a typed line is read and passed to the proved code, and
  that `dress`, `rush`, `suggest` and the other commands are accepted whenever the rules allow. They
  also check what is printed, including the takings, forecasts, offers and refusals.
- **Renting and reserving.** Tests check that reserving is free, and that `reserve`, `release` and
  `buy` promise or cancel just what was asked.
- **Disguises and twins.** Tests check how other kinds of request are granted, how alike two
  different outfits are, and the 70% that makes twins. They check that the mirror and each command
  that makes twins print the warnings, and that a "Careful" tells no more than a glance would.
- **Copies and suggestions.** Tests check that people do copy, how often they do, and the rest of
  Grimsby's outfits. They check the order of the offers, and that `suggest` picks everyone whom the
  rules allow.
- **The column and fashion.** Tests check how style is counted, how an outfit is spelled out, whom
  the column mocks, and that it gives no other look piece by piece. They check how the fashion's
  votes are counted and its ties are broken, and that readers do follow it.
- **Money and renown.** Tests check what each verdict is worth in renown, and what buying, altering
  and gossip cost. A careful robot meets the lease in four set seasons, and a careless one doesn't.

## What isn't promised
- The proofs take the tables of people, parties and disguises as given. They don't rule out a crash,
  since indexes and arithmetic that aren't proved safe are checked as the game runs.
- It isn't proved that commands other than `party` leave the fashion and your renown alone, or that
  only `quit` can end the season early.
- Nothing checks that every season can be won.

## The code
The modules are in src/, and NOTES.md has the rules that a change has to keep.
- main.stet is the only one that reads or prints. commands.stet parses a line, and game.stet carries
  out the command.
- season.stet holds the state, and town.stet has the people and the calendar.
- The rules about pieces are in garments, disguises, alterations, shop and reservations. Those about
  people are in guests, memory, wishes and suggestions. Those about a party are in judging, receipts
  and fashion.
- warnings.stet decides what the player may know about possible twins, and words each warning.
- reports.stet words the answer to a command that was carried out, and refusals.stet to one that was
  refused. The pages are written by mirror, column, screens and handbook, and laid out by page.

The examples for a subject are beside its module, as in reservations.tests, or at the end of a small
module. helpers.tests has what they share, and balance.tests has the robots. test/run.sh tries the
built program on very long lines.

The tests in src/models/ play random seasons, and compare the game with a separate account of the
rules. Like the spec functions, they repeat rules on purpose, so keep them apart from the code.
- scoring_referee.tests works out style, praise, verdicts, pay, renown, fashion and extra customers.
- stockbook.tests follows every piece, its reservations and the till, and plays forecasts out.
- audit.tests keeps its own records of what was rented, worn, seen and read about.
- suggestions_audit.tests works out the offers, who would take each, and what a suggestion does.
- warnings_lookout.tests reads every mirror after each command of the first two weeks. The answer
  has to warn of each new twin, and may give no warning that the mirrors don't.
