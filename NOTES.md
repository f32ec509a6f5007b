# Notes

## Open questions
- **Should `u` on the teams screen go to a ball that it takes back?** It does, as on the table, so Esc then shows that cell, even in the other innings. It isn't a change to the teams, and otherwise a ball would go unseen.

The owner has settled the earlier questions, and those in REVIEWS.md, as the program answers them. The answers are among the other rules below, and under "Limits" in README.md.

## Rules that must always hold
1. The team's total is always the batters' runs plus the extras.
2. A wide or a no-ball never uses up a ball of the over. Nor does any ball once I've typed `w` or `n` for it.
3. Nobody is given out but the batter I recorded, and if a correction contradicts that dismissal, it's flagged.
4. Each ball goes to the batter who faced it: they swap ends after odd runs or when I say so, and the bowling changes ends after each over.
5. A correction changes only the entry that I corrected. Later entries that no longer fit are highlighted, and never rewritten or dropped.
6. The target is always one more than the first innings' total, as it stands now.
7. What I've scored isn't lost when the program stops, and I'm told if it can't be saved.
8. Two players of a side with different names never look the same.
9. An event never uses up a ball or changes a bowler's figures.
10. A batter who has gone off faces no ball, unless they were hurt and I bring them back.
11. No correction moves an event to another batter, and one that it contradicts is flagged.
12. A short name changes no entry, no score and nobody's full name.
13. A short name stays with the player that I gave it to.
14. Nothing that I do to the teams changes which innings I'm scoring.
15. Nobody is on the card who didn't come in.

## Other rules
- This is limited-overs cricket: eleven a side, one innings each. Free hits, bowlers' quotas, rain rules and super overs aren't applied.
- An over is always six legal balls, even if the umpire miscounts.
- An event isn't a delivery: nobody faces or bowls it, and it has no effect on maidens, bowlers' flags or who bowls next. One that follows an over's sixth ball opens the next over. It has the number of the ball that comes after it.
- After an event is put before an old cell, the cursor stays on that cell, so that several events go in in the order typed. Runs, their letters or `x` typed over an event are refused.
- A ball with only events after it is still the last ball. `o` or `O` on an event starts from the next ball. A ball that's inserted where only events follow gets its bowler as a new ball does.
- Whoever leaves by an event is replaced at the end where they stood. Each `out` is a wicket for no bowler, and "retired hurt" isn't a wicket, so it doesn't narrow a win by wickets either.
- The new batter is the latest to come in after a wicket or a retirement, even by `i`, until the next delivery, even a wide. Without one, or once the innings has ended, `t` and `i` aren't offered. Nor is `i` if nobody could come in.
- A hurt batter returns only by `i`, to the same row of the card. The batter whom `i` displaces is again yet to bat, at their own place in the order, or retired hurt.
- If a batter leaves and nobody is yet to bat, the innings ends. While balls remain and the target isn't reached, `i` is still offered, and brings a hurt batter back to the empty end. That holds even after balls that a correction has left past the end. Those stay flagged, and take no place in an over for as long as a hurt batter could come back, so they all sit in the over where the innings stopped.
- For `o` and `O`, a ball that waits for a hurt batter is in the over that it would be in had he come straight back, and so is the empty cell after it. That holds even if an `in` was put after those balls. Neither key reaches outside the over that the cursor sits in on the table.
- An event is flagged if its batter wasn't batting, wasn't the non-striker (`n`), wasn't the new batter (`t`) or couldn't come in (`i`). An `i` that names the new batter isn't flagged. A flagged leaving still takes its batter off if they were at the crease, and marks them `!` on the card. Any other flagged event does nothing.
- Penalty runs are extras. The first innings' count even after it has ended, and raise the target, so they can reopen a finished match, as any correction can. The chase's don't count after it has ended.
- Penalty runs alone can win the match, once the first innings has ended, and another `ep` is then refused. All that come before the chase's first ball count, unflagged, even those past the target.
- While the first innings is unfinished, a chase with no delivery hasn't begun: it has no target and no result, and the match reopens in the first innings. Its first ball is accepted, and is flagged if penalty runs had already reached the target.
- While a dismissal is flagged, the batter it names stays out if they were at the crease. If not, nobody is out until the scorer mends it.
- A takeover is stored on its first ball and goes with it, so deleting that ball flags the rest of the spell. If it was the last ball, retyping it brings the takeover back.
- A correction that adds or removes a legal ball moves the end of every later over. Each ball stays with its recorded bowler, and one that lands in another bowler's over is flagged. Inserting or deleting a ball clears those flags. Where a second bowler took over, the first flag is on the first ball that moved, but later ones may fall on its neighbors.
- A takeover that a correction leaves at the start of an over is flagged. If the over is really that bowler's, `o` says so.
- A bowler who bowls in two overs running is flagged, and not refused. The next ball isn't assumed to be theirs: it goes to whoever had the over, and if nobody had, it asks.
- If the last ball of an unfinished over is in another's over, the next goes to that ball's bowler and is flagged too, unless the scorer has chosen a bowler for it or is retyping it. That holds even if the last ball shows its dismissal's flag instead.
- A new over goes to whoever last bowled from that end, unless the scorer chooses. If nobody has, it asks.
- The bowler chosen for an over, by `o`, by `O` or when asked, gets the first ball that's typed in it, until the scorer chooses again or undoes the choice. The choice is saved with the match, and stays with the over's number if a correction moves the overs.
- A last ball that's taken back is retyped for the same bowler, and a takeover waits until the balls before it are retyped. But a ball that a correction had moved in from another over is retyped for the bowler of the over that it's now in, if its bowler was flagged or it came before the chosen bowler's first.
- The new batter is the first in the order who's yet to bat, and goes to the end where the wicket fell. Nobody comes in once the overs are bowled, unless a correction or more overs lets the innings go on. Changing the order on the teams screen is a correction like any other.
- Either batter can be run out, so a correction doesn't question a run out's batter or end, so long as that batter was in.
- A 4 or 6 typed over a run out or an obstruction, with any letters before it, flags the dismissal, and the batter stays out. Other runs, `x` then `-`, or retyping the cell with `x` clears the flag. In a match saved before this rule, such runs were completed.
- A stumping by the ball's own bowler is flagged, and the batter stays out.
- Typing runs over a wicket keeps the dismissal. `x` retypes the whole cell, and `x` then `-` withdraws the dismissal. The ball then keeps its runs, and takes any letters that were typed before the `x`. With none, it keeps its kind of extra too.
- All of the winning ball's runs count. A wicket off it is flagged, and isn't counted.
- No ball can be added to an innings that has ended, and nor can an event, except as above. One that a correction puts there is flagged, and isn't counted. The chase can begin before the first innings has ended, but the result is then marked provisional, as it is while anything is flagged. A result stands although a hurt batter could return.
- The digit is the runs that were run or came from a boundary, so at most 9, without the one for a wide or a no-ball. A 4 or 6 is a boundary, unless it was given with `x` as runs completed, even if that run out is later withdrawn. Only boundaries off the bat count in a batter's 4s and 6s.
- `lb` is leg byes, and `nlb` is leg byes off a no-ball. After `w`, a `b` or an `l` leaves the ball a wide. Otherwise a second letter replaces the first, except that `n` stays before `b` or `l`.
- An entry that's half typed lasts through a choice of bowler, a look at another screen, or anything on the teams screen that changes nothing. Esc, Backspace, moving, Tab on the table, undo, redo or another change, such as an event, drops it, and its prompt goes.
- The teams screen opens on the side that's batting. Tab there changes only which team is shown, and Esc goes back to the innings and the cell that were left.
- Undo and redo go to the cell where the change was made, so undoing a Backspace leaves the cursor on the restored ball. For a change to the teams, they do that only on the table of the same innings, and on the teams screen they show that team.
- Byes and leg byes off a no-ball aren't charged to the bowler. A no-ball counts as a ball faced, and a wide doesn't.
- A batter's name under a cell turns yellow if the last correction gave them that ball, even if the cell is flagged. That lasts until a new ball or event, an undo or a look at the other innings.
- A name that doesn't fit gives way to the player's short name, with all its words, beside an over, on both scorecards and in how a batter was out. If that's too long as well, it's cut with "…". Under a cell it's always the short name's first three characters, leaving out spaces. Questions and the line under the table never use it.
- With no short name, a name that doesn't fit is shortened to its last word, leaving out notes such as (c) or † that have a space between them and the name. The full scorecard's rows cut it instead. Under a cell it's the first three letters of that word. It keeps its initial even if the player who shares the surname has a short name.
- A player with no short name takes an initial if their surname is another's short name, as for a shared surname, so beside Mahi's `Mah`, Keshav Maharaj is `KMa`. A short name never takes an initial, and those that look alike are numbered, so "van der Dussen" and "van der Merwe" are `v#1` and `v#2` under a cell. The fielding side is told apart across the overs and both scorecards, so Shakib Al Hasan is `S Hasan` in all of them if Hasan Mahmud is `Hasan` in any.
- `n` on a player's row asks for their short name with an empty answer, and stays on that row. An answer that changes nothing is no step to undo. If the row is too narrow for both, the full name is cut.
- Surnames are the same whatever their case or notes. A name of one word has no initial to add, so it stays as it is unless it looks like another. Two players with the very same name are numbered too, except where whole names are shown: under the table, in questions and on the teams screen.
- Keys are lower case, except `O`.
- The banner cuts long team names. The card beside a wide table can be cut off, and `s` shows it all.
- A new match has 20 overs. Undo reaches back to when the program started, and choosing a bowler is a step of its own.
- A change is saved within about a tenth of a second, and on leaving. If a save fails, or another program has changed the file, a warning stays up and scoring goes on. If it still fails on leaving, the match is printed and the exit code is 1.
- On leaving, a program that has saved looks at the file once more. If it's gone, it's written again. If something else has changed it, even a second scorer who carried on, that counts as a failed save.
