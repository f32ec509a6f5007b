# Notes

## Rules that must always hold
1. The team's total is always the batters' runs plus the extras.
2. A wide or a no-ball never uses up a ball of the over, and nor does any ball once I've typed `w` or `n` for it. An event never uses one up either, or changes a bowler's figures.
3. Each ball goes to the batter who faced it: they swap ends after odd runs or when I say so, and the bowling changes ends after each over.
4. Nobody is on the card who didn't come in. A batter who has gone off faces no ball, unless they were hurt and I bring them back.
5. A correction changes only the entry that I corrected. Later entries that it contradicts are flagged, and never rewritten or dropped. So nobody is given out but the batter I recorded, and no event moves to another batter.
6. The target is always one more than the first innings' total, as it stands now.
7. What I've scored isn't lost when the program stops, and I'm told if it can't be saved.
8. Two players of a side with different names never look the same.
9. A short name stays with the player that I gave it to, and changes no entry, no score and nobody's full name.
10. Nothing that I do to the teams changes which innings I'm scoring.

## Other rules

### Balls
- Free hits, bowlers' quotas, rain rules and super overs aren't applied, and an over is six legal balls even if the umpire miscounts.
- The digit leaves out the one run for a wide or a no-ball. A 4 or 6 is a boundary, unless it was given with `x` as runs completed, even if that wicket is later withdrawn. In a match saved before boundaries were recorded, the runs of a run out or an obstruction were completed.
- Only boundaries off the bat count in a batter's 4s and 6s. A no-ball counts as a ball faced, and a wide doesn't. Byes and leg byes off a no-ball aren't charged to the bowler.
- After `w`, a `b` or an `l` leaves the ball a wide. Otherwise a second letter replaces the first, except in `lb`, and that `n` stays before `b` or `l`.
- A half-typed entry lasts through a choice of bowler, a look at another screen, or anything on the teams screen that changes nothing. Esc, Backspace, moving, Tab on the table, undo, redo or any other change drops it.

### Batters and events
- An event has the number of the ball after it, so one that follows a sixth ball opens the next over. Nobody faces or bowls it, and it has no effect on maidens, bowlers' flags or who bowls next. When one is put before an old cell, the cursor stays on that cell.
- The first in the order who's yet to bat goes to the end where the wicket fell, or that the batter left by an event. They're the new batter until the next delivery, even a wide, and so is one who comes in by `ei`. Nobody comes in once the overs are bowled, unless a correction or more overs lets the innings go on.
- `et` and `ei` are offered only while there's a new batter and the innings goes on, except that `ei` can also fill an empty end, as below. `ei` isn't offered if nobody could come in. Whoever makes way is again hurt, or yet to bat at their own place in the order. A hurt batter returns to their own row of the card.
- Each `out` is a wicket for no bowler. Retiring hurt isn't a wicket, so it doesn't narrow a win by wickets.

### How an innings ends
- An innings ends with its overs, its tenth wicket or its target, or when a batter leaves and nobody is yet to bat. Only penalty runs or a hurt batter's return can be added then. Any other entry that a correction puts there is flagged, and isn't counted.
- While balls remain and the target isn't reached, `ei` brings a hurt batter back to the empty end, even after balls that wait for him. Those stay flagged, and all sit in the over where the innings stopped for as long as he could come back.
- Penalty runs are extras. The first innings' count even after it has ended. Once the chase has ended, its own are refused, or flagged if a correction left them there. But all that come before its first ball count, even past the target, unless the side is out. So they alone can win the match.
- While the first innings is unfinished, a chase with no delivery hasn't begun: it has no target and no result, and the match reopens in the first innings. Its first ball is accepted, and is flagged if penalty runs had already reached the target.
- A result is provisional while the first innings is unfinished or anything is flagged.

### Who bowls
- A new ball goes to the bowler who's on, and a new over to whoever last bowled from that end. If there's nobody, it asks. A ball with only events after it is still the last ball, so one that's inserted there gets its bowler as a new ball does.
- The bowler chosen for an over, by `o`, by `O` or when asked, gets the first ball that's typed in it, until the scorer chooses again or undoes the choice. The choice is saved, and stays with the over's number if a correction moves the overs.
- A last ball that's taken back is retyped for the same bowler, with its takeover, which waits for the balls before it to be retyped. But one that a correction had moved in from another over goes to this over's bowler, if its own was flagged or it came before the chosen bowler's first.
- Nobody is refused for bowling two overs running. They're flagged, and the next ball goes to whoever had the over, or it asks. But a bowler who's flagged as being in another's over carries on, flagged, even if the last ball shows its dismissal's flag instead. A choice or a retyped ball comes before both.
- Each ball keeps its bowler when a correction moves the overs, and is flagged if it lands in another's. Inserting or deleting a ball clears those flags. Where a second bowler took over, the first flag is on the first ball that moved, but later ones may fall on its neighbors.
- A takeover goes with its first ball, so deleting that ball flags the rest of the spell. One that's left at the start of an over is flagged, until `o` says that the over is that bowler's.
- `o` and `O` on an event start from the next ball, and never reach outside the over that the cursor sits in. For them, a ball that waits for a hurt batter, or the empty cell after it, is in the over that it would be in had he come straight back, even if an `in` was put after it.

### Corrections
- Runs typed over a wicket keep the dismissal, and `x` retypes the whole cell. After `x-` the ball keeps its runs, and its kind of extra unless letters were typed before the `x`.
- A dismissal is flagged if its batter wasn't in, or had to be on strike and wasn't, if the ball rules it out or won the match, if it fell to a boundary, or if it's a stumping by the bowler.
- An event is flagged if its batter wasn't batting, wasn't the non-striker (`en`), wasn't the new batter (`et`) or couldn't come in (`ei`). An `ei` that names the new batter isn't flagged.
- A flagged dismissal or leaving still takes its batter off, with a `!` on the card, if they were at the crease and the match wasn't won. Otherwise nobody leaves, and any other flagged event does nothing.
- A change to the batting order is a correction like any other.
- The name under a cell is yellow if the last correction gave that batter the ball, even a flagged one, until a new ball or event, an undo or a look at the other innings.

### Undo and the teams screen
- Undo reaches back to when the program started. Choosing a bowler is a step of its own, and a short name that changes nothing is no step.
- Undo and redo go to the cell where the change was made, so `u` on the teams screen goes to a ball that it takes back, even in the other innings. For a change to the teams they do that only on the table of the same innings, and on the teams screen they show that team.
- The teams screen opens on the side that's batting. Tab there changes only which team is shown, and Esc goes back to the innings and the cell that were left.
- `n` starts with an empty answer, and stays on its row. If the row is too narrow for both names, the full one is cut.

### Names
- Questions and the line under the table show whole names. There and on the teams screen, two players with the very same name aren't numbered, as they are elsewhere.
- A surname is a name's last word, leaving out notes such as (c) or †, and is shared whatever its case or notes. A name of one word has no initial to add, and a short name never takes one.
- A surname keeps its initial even if the namesake has a short name. Under a cell, one that starts as another's short name does takes an initial too, so beside Mahi's `Mah`, Keshav Maharaj is `KMa`.
- The fielding side is told apart across the overs and both scorecards, so Shakib Al Hasan is `S Hasan` in all of them if Hasan Mahmud is `Hasan` in any.

### Saving
- A change is saved within about a tenth of a second, and on leaving. If a save fails, or another program has changed the file, a warning stays up and scoring goes on. If it still fails on leaving, the match is printed and the exit code is 1.
- On leaving, a program that has saved looks at the file once more. If it's gone, it's written again. If something else has changed it, even a second scorer who carried on, that counts as a failed save.
