# Notes

## Rules that must always hold
1. A piece isn't rented again until it has been returned and cleaned.
2. A disguise is recognized from the pieces actually worn, whatever the customer asked for.
3. Nobody copies an outfit that they neither saw nor read about, and a reader only knows what the
   column printed.
4. My outfit resembles yours exactly as much as yours resembles mine.
5. Twins in one room are both mortified, and nobody is mortified without a twin.
6. The shop never spends money that it doesn't have, and a refused command costs nothing.
7. A reserved piece is always back from its last wearer by its day, and is never promised to two
   customers at one party.
8. The forecast is true. If the player changes nothing, a "ready" piece is fitted free on its day,
   and one that "needs a rush" is fitted for two crowns if the till can pay.
9. No reservation gets a piece worn before it's returned and cleaned, or overdraws the till.
10. A suggestion changes one customer's request for tonight, and takes exactly two crowns. It
    changes no other request, and moves no piece.
11. A season with no suggestions plays and scores as it did before there were any, seed for seed.
12. If a command gives a customer a twin that their mirror shows, tonight or later this week, its
    own answer warns of it.
13. No warning gives away an outfit from Grimsby's without gossip.
14. `suggest` names a customer under a look exactly when that suggestion would be accepted, given
    two crowns.

## Other rules that a player would notice
The game's `rules`, `disguises` and `catalog` pages give the figures. These are not on them.
- A week's requests are made on its Monday, so they draw only on earlier weeks, and after that only
  a suggestion changes one. A look is copied only in the week after it was worn, and nobody asks to
  copy their own.
- `suggest` lists each wearer's latest praised look of last week, from either shop. Earlier parties
  come first, and an evening's best look before its second.
- Under each look, `suggest` names the customers who would take it, in the order of `tonight`,
  whatever is in the till. A look that nobody would take is still listed, and says so.
- A customer who neither saw nor read about a look can't be talked into it. Only the model's latest
  praised look is on offer, even to someone who knows just an earlier one.
- A suggestion is refused if the customer is already asking for that wearer's look from that party.
  The same outfit at another party counts as another look.
- A suggestion leaves the customer's fitting and all reservations as they were. Another can replace
  it, at the same price, but there's no taking one back.
- A guest remembers every outfit in the room, for the whole season. A reader who wasn't there learns
  only the looks that the column praised, and not those that it mocked.
- Only the column's readers ask for what's in fashion, though anyone earns style by wearing it.
- An evening's best look counts twice toward the next fashion, and a tie goes to the later evening,
  and there to its best look. Between two trims on that look, it goes to the later in `catalog`.
- When two looks are equally stylish, the column prefers the wearer with the higher fee, and then
  the one that `tonight` lists first.
- The column mocks one look that's no whole disguise, but none that it praised or that met its twin.
- A copy needn't be a whole disguise. A request for a color, a trim or a surprise has to be one.
- A surprise is measured against all that the customer knows on the night, even from that same week.
- Two signs each of several disguises make half of the one that `disguises` lists first.
- The column may praise a look that's no whole disguise, if it has five style.
- Only tonight's customers can be fitted. Fitting a piece takes it from any other customer's
  fitting, and leaves its reservations alone.
- A piece can be reserved wherever it is, for a customer of each later party this week. It replaces
  what they had reserved in its slot, and is taken from any other customer of that party.
- When `dress` or `reserve` takes pieces from other customers, a "TWINS!" line names each twin, old
  or new, that their mirrors show once the command is done. The lines come between the notices and
  the mirror, by each customer's first notice and then in the mirror's order. A customer who is left
  with nothing has no twin.
- A reservation follows its piece through an alteration. It ends on its day, fitted or not, so
  `undress` doesn't bring it back. One that lapses leaves the piece's later reservations standing.
- `release` with no numbers is accepted even if nothing is reserved, as `undress` is.
- `week` totals the rushes of each party that has a reservation. After a party, the book is only
  mentioned if a piece was rushed or is missing.
- A piece can be altered only while it's in the shop, and altering it changes nobody's memory.
- After an alteration, each "Reserved for" line is followed by the "TWINS!" and "Close, but safe"
  lines of that customer's mirror for that day.
- The mirror gives a look's style as if everyone invited will come. If it would differ with the
  undressed customers at home, the mirror gives that figure too.
- Without gossip, the mirror only warns of a guest from Grimsby's who gives the same impression, so
  a twin in a different disguise goes unnoticed.
- For a later party, the mirror goes by what people remember so far. Grimsby's customers count as
  part of the room, but it says nothing of their outfits, even after gossip.
- Half a fee is rounded down. The game ends after the last party, at `quit` or at the end of input.
