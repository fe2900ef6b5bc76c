# Reviews

## 2027-01-07, at 246aea1: no bug found
Read the spec, the tickets and all the code, and then played the built program:
- Twelve whole seasons of random orders, against a separate model of the rules that isn't committed.
  The till, renown, rack, requests, mirrors, forecasts, offers, praise, twins, receipts and fashion
  agreed throughout. They included 62 suggestions, 59 rushes and 15 clashing reservations.
- By hand: the README's examples, a reservation that lapses because the till runs dry, and the same
  gossip, suggestion or piece given twice. Gossip and the suggestion were each charged once.
- Odd input: capitals, commas, tabs, CRLF, bytes that aren't UTF-8, numbers and seeds at and past
  the limits, lines of megabytes, 20,000 commands, and the game's output piped into another game.
  Each was understood or refused, at once, and nothing panicked.

### For the owner to decide
- **A suggestion can be refused for a reason that the ticket doesn't list.** With `--seed 3`, type
  `party anyway` twice and then `suggest basil cora`. Cora's look is on offer, but the answer is
  that Basil "neither saw nor read about" it. It costs nothing, and it follows SPEC.md's rule on
  copying. This is the open question in NOTES.md.

### Known gaps, which the owner has already accepted
- Without gossip, the mirror can miss a twin from Grimsby's. With `--seed 18`, `dress jasper 3 6 14`
  gives no warning. After `party anyway`, Jasper has met his twin, for no fee and -3 renown. With
  `gossip` first, the mirror does warn.
- Nothing is saved, so `quit` or the end of input ends the season.
- Nothing checks that every season can be won.
