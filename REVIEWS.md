# Reviews

## 2027-01-07, at 246aea1: no bug found
Read the spec, the tickets and all the code, and then played the built program:
- Twelve whole seasons of random orders, against a separate model of the rules that isn't committed.
  The till, renown, rack, requests, mirrors, forecasts, offers, praise, twins, receipts and fashion
  agreed throughout. They included 62 suggestions, 59 rushes and 15 clashing reservations.
- By hand: the README's examples, a reservation that lapses because the till runs dry, and the same
  gossip, suggestion or piece given twice. Gossip and the suggestion were each charged once.
- Odd input: capitals, commas, tabs, CRLF, bytes that aren't UTF-8, numbers and seeds at and past
  the limits, lines of megabytes, 20,000 commands, and the game's output piped into another game.
  Each was understood or refused, at once, and nothing panicked.

### For the owner to decide
- **A suggestion can be refused for a reason that the ticket doesn't list.** With `--seed 3`, type
  `party anyway` twice and then `suggest basil cora`. Cora's look is on offer, but the answer is
  that Basil "neither saw nor read about" it. It costs nothing, and it follows SPEC.md's rule on
  copying. This is the open question in NOTES.md.

### Known gaps, which the owner has already accepted
- Without gossip, the mirror can miss a twin from Grimsby's. With `--seed 18`, `dress jasper 3 6 14`
  gives no warning. After `party anyway`, Jasper has met his twin, for no fee and -3 renown. With
  `gossip` first, the mirror does warn.
- Nothing is saved, so `quit` or the end of input ends the season.
- Nothing checks that every season can be won.

## 2027-01-07, at 8006cd1: no bug found
The last review played at random and checked the figures. This one looked at good play, the prose
and the older versions, all through the built program:
- Seeds 0 to 399, played to the end by a careful robot that isn't committed. It met the lease in
  282, and had an extra customer at the last party in 343. It made 1,598 suggestions, and no
  reservations.
- In those seasons, the text was checked against the outfits worn: every column's praise, scandals,
  mockery, copies and absences, `column`, a sample of `who` pages, and the ending. Each request for
  a copy was of a look that its customer knew, and after gossip the mirror foretold every verdict.
- The 200 of them with no suggestions were replayed on the builds from before suggestions (03c0417)
  and before reservations (bef802a). The output was the same, byte for byte. Leaving out the free
  pages and the refused suggestions changed no column or takings in any of the 400.
- By hand: altering a reserved piece, reserving what a tardy customer wears tonight, releasing
  twice, and a till that pays for two rushes of three.
- A real terminal with Ctrl-C and Ctrl-D, a line that arrives in two parts, a last line with no
  newline, a byte order mark, unreadable input, and output to a full disk. The last two end the game
  with a message and a failing exit code.

### For the owner to decide
- **Altering a reserved piece can make twins without saying so.** With `--seed 3`, type
  `party anyway` twice and `reserve jasper saturday 5 15 16`. Buy a green tiara, a green leotard and
  a green wand, each `for basil saturday`, which is "Close, but safe". `dye 19 gold` then says only
  "Wish granted", though the two are now 73% alike. Left so, both pay nothing and cost 3 renown
  each. The reservations ticket asked only for the wish, and `mirror basil saturday` and Saturday's
  own page do warn.
- **The last review's open refusal is common.** In seeds 0 to 149, on week 2's Tuesday after two
  parties with nobody dressed, 360 of the 1,503 pairs of a customer and someone else's listed look
  were refused as never seen or read about. `suggest` doesn't show who knows each look.
- **That refusal can also hit a customer who saw the model praised.** With `--seed 27`, type
  `party anyway` twice and `suggest greta mabel`. Greta saw Mabel's praised vampire at the Supper,
  but only Mabel's later mermaid is on offer, so it's refused, free. The ticket asks for the latest
  look, and NOTES.md gives this rule.
