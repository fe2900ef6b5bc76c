# Notes

## Open questions
SPEC.md is a short brief, so these were decided without the owner.
- **Should a season be saved?** The brief doesn't ask for it, so the game touches no files. The same
  seed and the same commands play the same season again.
- **Does the player do the washing?** No. A returned piece goes to the laundry by itself, and the
  player only chooses whether to pay to have it cleaned sooner.
- **Should the mirror warn of every twin for free?** It doesn't, so that gossip is worth buying.
  Without gossip it only warns of a guest from Grimsby's who gives the same impression, so a twin in
  a different disguise goes unnoticed. In season 897, `dress edith 6 10 12` makes a magician who
  will be mortified by a vampire. The alternative is to say "Careful" of every twin as well.
- **Should the column praise a look that's no whole disguise?** It does, if color, trim and fashion
  bring it to five style. The alternative is to praise only whole disguises.

## Rules that must always hold
1. A piece isn't rented again until it has been returned and cleaned.
2. A disguise is recognized from the pieces actually worn, whatever the customer asked for.
3. Nobody copies an outfit that they neither saw nor read about, and a reader only knows what the
   column printed.
4. My outfit resembles yours exactly as much as yours resembles mine.
5. Twins in one room are both mortified, and nobody is mortified without a twin.
6. The shop never spends money that it doesn't have, and a refused command costs nothing.

## Other rules that a player would notice
The game's `rules`, `disguises` and `catalog` pages give the figures. These are not on them.
- A week's requests are made on its Monday, so they draw only on earlier weeks. A look is copied
  only in the week after it was worn, and nobody asks to copy their own.
- A guest remembers every outfit in the room, for the whole season. A reader who wasn't there learns
  only the looks that the column praised, and not those that it mocked.
- Only the column's readers ask for what's in fashion, though anyone earns style by wearing it.
- An evening's best look counts twice toward the next fashion, and a tie goes to the later evening,
  and there to its best look. Between two trims on that look, it goes to the later in `catalog`.
- When two looks are equally stylish, the column prefers the wearer with the higher fee, and then
  the one that `tonight` lists first.
- The column mocks one look that's no whole disguise, but none that it praised or that met its twin.
- A copy needn't be a whole disguise. A request for a color, a trim or a surprise has to be one.
- A surprise is measured against all that the customer knows on the night, even from that same week.
- Two signs each of several disguises make half of the one that `disguises` lists first.
- Only tonight's customers can be fitted. Fitting a piece takes it from any other customer's
  fitting.
- A piece can be altered only while it's in the shop, and altering it changes nobody's memory.
- The mirror gives a look's style as if everyone invited will come. If it would differ with the
  undressed customers at home, the mirror gives that figure too.
- Half a fee is rounded down. The game ends after the last party, at `quit` or at the end of input.
