# Scorebook
A ball-by-ball cricket scorebook for the terminal. You type what happened to each delivery, and it works out who faced it, the scorecard, the bowlers' figures and the target. Type over any old cell and the match is replayed. Later entries that no longer fit turn red and get a `!`, and stay as you typed them until you mend them.

    stet build
    tmp/main match.json

The match is saved in that file as it changes, and carries on from it next time. A new match opens on the teams screen: Enter edits the overs and the names, and Esc starts scoring. The table and the scorecard fit in 80 by 24.

| Keys | What they do |
|-|-|
| `0` to `9`, `.` | Runs off the bat. On an old cell, a correction |
| `w`, `n`, `b` or `l`, then runs | Wide, no-ball, byes or leg byes: `w0`, `n4`, `l1`, `nb2` |
| `x` | A wicket, after `w` or `n` if it fell to one. It asks how |
| `o`, `O` | Choose the over's bowler, or who takes over from this ball |
| Arrows, Home, Enter | Move about, go to the first ball, go back to the next ball |
| `i`, Delete, Backspace | Insert a missed ball, delete this one, delete the one before |
| `f` | Go to the next flagged entry, and see why it doesn't fit |
| `u`, `r` | Undo, redo |
| Tab, `s`, `t`, `?`, `q` | Other innings, full scorecard, teams, all the keys, quit |

To see a correction, start a new match and press Esc. Type `1k` (a single, bowled by Away 11) and `xb` (bowled). Then press Home, `2` and `f`:

    0.2 has Home 2 out, bowled, but Home 1 was on strike.

Either put the single back, or type `xb` there to say that it was Home 1 after all.

## What's proved
For any deliveries, in any batting order (src/card.stet, in the terms of src/laws.stet):
- The total is the batters' runs plus the extras. It's also the bowlers' runs plus the byes and leg byes. The total, and each batter's and bowler's runs, are what the entries add up to.
- Wides and no-balls never use up a ball, and every other delivery in the innings uses one.
- The first two in the order open. After a ball with no wicket, the strike follows odd runs and the end of the over.
- Nobody is given out but the batter who was recorded. A dismissal is flagged unless that batter is given out, was at the crease, and was on strike if that way of being out needs it. A batter who's out never bats again, and isn't out twice.
- Every entry keeps its cell, as typed. It's counted until the overs, the wickets or the target end the innings, and flagged after that.
- The chase is played to one more than the first innings' total as it now stands (src/book.stet).
- Correcting runs or a bowler changes no dismissal, and each correction, insertion or deletion leaves the other entries alone (src/side.stet).

## What's only tested
Who comes in after a wicket and at which end, balls faced, maidens, bowlers' wickets, and the flags for a dismissal that the ball rules out are compared with an independent model (src/model.tests). Example tests cover the kinds of extras, the flags for a bowler in the wrong over, and the result. The screen, the keys that make the corrections, undo and saving are only tested, including with random keys, a full disk, signals and two scorers on one file.

A saved file is checked as it's read, and one that isn't a valid match is refused and left alone.
