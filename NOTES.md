# Notes

## Open questions
SPEC.md is a short brief, so these were decided without the owner.
- **Should a season be saved?** The brief doesn't ask for it, so the game touches no files. The same
  seed and the same commands play the same season again.
- **Does the player do the washing?** No. A returned piece goes to the laundry by itself, and the
  player only chooses whether to pay to have it cleaned sooner.

## Rules that must always hold
1. A piece isn't rented again until it has been returned and cleaned.
2. A disguise is recognized from the pieces actually worn, whatever the customer asked for.
3. Nobody copies an outfit that they neither saw nor read about.
4. My outfit resembles yours exactly as much as yours resembles mine.
5. Twins in one room are both mortified, and nobody is mortified without a twin.
6. The shop never spends money that it doesn't have, and a refused command costs nothing.
