# Notes

## Rules that must always hold
1. A piece isn't rented again until it has been returned and cleaned, even if it's reserved.
2. A disguise is recognized from the pieces actually worn, whatever the customer asked for.
3. Nobody copies an outfit that they neither saw nor read about, and a reader only knows what the
   column printed.
4. My outfit resembles yours exactly as much as yours resembles mine.
5. Twins in one room are both mortified, and nobody is mortified without a twin.
6. The shop never spends money that it doesn't have, even to keep a reservation, and a refused
   command costs nothing.
7. A reserved piece is always back from its last wearer by its day, and is never promised to two
   customers at one party.
8. The forecast is true. If the player changes nothing, a "ready" piece is fitted free on its day,
   and one that "needs a rush" is fitted for two crowns if the till can pay.
9. A suggestion changes one customer's request for tonight, and takes exactly two crowns. It
   changes no other request, and no piece, fitting or reservation.
10. Whatever is in the till, `suggest` names a customer under a look exactly when that suggestion
    would be accepted, given two crowns. The names are in the order of `tonight`, and a look that
    nobody would take is still listed, and says so.
11. If a command gives a customer a twin that their mirror shows, tonight or later this week, its
    own answer warns of it.
12. No warning gives away an outfit from Grimsby's without gossip.

## Other rules that a player would notice
The game's `rules`, `disguises` and `catalog` pages give the figures. These are not on them.

### Fittings and reservations
- Fitting a piece takes it from any other customer's fitting.
- A piece can be reserved wherever it is, for a customer of each later party this week. It replaces
  what they had reserved in its slot, and is taken from any other customer of that party.
- A command that would leave a reserved piece still out on its day is refused.
- A reservation ends on its day, fitted or not, so `undress` doesn't bring it back. One that lapses
  leaves the piece's later reservations standing.
- With no numbers, `undress` and `release` are accepted even if the customer has nothing.
- `week` totals the rushes of each party that has a reservation. After a party, the reservation book
  is only mentioned if a piece was rushed or is missing.

### Requests and suggestions
- A week's requests are made on its Monday, so they draw only on earlier weeks.
- A copy needn't be a whole disguise. A request for a color, a trim or a surprise has to be one.
- A surprise is measured against all that the customer knows on the night, even from that same week.
- `suggest` lists looks from either shop. Earlier parties come first, and an evening's best look
  before its second. A wearer's earlier look isn't on offer, even to someone who knows no other.
- A customer already wants a suggested look if they're asking for that wearer's look from that
  party. The same outfit at another party counts as another look. One suggestion can replace
  another, at the same price, but there's no taking one back.

### The mirror and its warnings
- The mirror gives a look's style as if everyone invited will come, Grimsby's customers included. If
  it would differ with the undressed customers at home, the mirror gives that figure too. For a
  later party, it goes by what people remember so far.
- Without gossip, the mirror only warns of a guest from Grimsby's who gives the same impression, so
  a twin in a different disguise goes unnoticed. For a later party it says nothing of Grimsby's
  outfits, even after gossip.
- Commands repeat the mirror's warnings as they stand once the command is done. When `dress` or
  `reserve` takes pieces from other customers, a "TWINS!" line names each twin that those are left
  with, old or new, and someone left with nothing has none. These lines come between the notices and
  the mirror, by each customer's first notice and then in the mirror's order. After an alteration,
  each "Reserved for" line is followed by that mirror's "TWINS!" and "Close, but safe" lines.

### The party and the column
- Two signs each of several disguises make half of the one that `disguises` lists first.
- Only readers are drawn to the disguise in fashion, but anyone earns style by following a fashion.
- The column may praise a look that's no whole disguise. Between equally stylish looks whose wearers
  have the same fee, it prefers the one that `tonight` lists first.
- The column mocks one look that's no whole disguise, but none that it praised or that met its twin.
- An evening's best look counts twice toward the next fashion, and a tie goes to the later evening,
  and there to its best look. Between two trims on that look, it goes to the later in `catalog`.
- Altering a piece changes nobody's memory of it.
- Half a fee is rounded down.
