# Notes

## Open questions
- **Which format?** The spec has "the chase", so this is limited-overs cricket: eleven a side, one innings each. Free hits, bowlers' quotas, rain rules and super overs differ by competition, and aren't applied.
- **What if the umpire miscounts an over?** The spec says that an over is six legal balls, so it always is here, though the Laws would let a five-ball over stand.
- **What does the card show while a dismissal is flagged?** The spec only says that it isn't reassigned. If the batter it names is at the crease, that batter stays out. If not, nobody is out until the scorer mends it.

## Rules that must always hold
1. The team's total is always the batters' runs plus the extras.
2. A wide or a no-ball never uses up a ball of the over.
3. Nobody is given out but the batter I recorded, and if a correction contradicts that dismissal, it's flagged.
4. Each ball goes to the batter who faced it: they swap ends after odd runs, and the bowling changes ends after each over.
5. A correction changes only the entry that I corrected. Later entries that no longer fit are highlighted, and never rewritten or dropped.
6. The target is always one more than the first innings' total, as it stands now.
7. What I've scored isn't lost when the program stops, and I'm told if it can't be saved.
