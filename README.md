# Scorebook
A ball-by-ball cricket scorebook for the terminal. You type what happened to each delivery, and it works out who faced it, the scorecard, the bowlers' figures and the target. Type over any old cell and the match is replayed. Later entries that no longer fit turn red and get a `!`, and stay as you typed them until you mend them.

    stet build
    tmp/main match.json

The match is saved in that file as it changes, and carries on from it next time. A new match opens on the teams screen: Enter edits the overs and the names, `n` gives a player a short name, Tab shows the other team, and Esc starts scoring. The table and the scorecard fit in 80 by 24.

| Keys | What they do |
|-|-|
| `0` to `9`, `.` | Runs off the bat. On an old cell, a correction |
| `w`, `n`, `b`, `l` or `lb`, then runs | Wide, no-ball, byes or leg byes: `w0`, `n4`, `lb1`, `nb2`, `nlb1` |
| `x` | A wicket, after `w` or `n` if it fell to one. It asks how. `x-` withdraws a wicket, and `nx-` also makes that ball a no-ball |
| `e` | An event between deliveries. It asks which |
| `o`, `O` | Choose the over's bowler, or who takes over from this ball |
| Arrows, Home, Enter | Move about, go to the first ball, go back to the next ball |
| `i`, Delete, Backspace | Insert a missed ball, delete this cell, delete the one before |
| `f` | Go to the next flagged entry, and see why it doesn't fit |
| `u`, `r` | Undo, redo |
| Tab, `s`, `t`, `?`, `q` | Other innings, full scorecard, teams, all the keys, quit |

To see a correction, start a new match and press Esc. Type `1k` (a single, bowled by Away 11) and `xb` (bowled). Then press Home, `2` and `f`:

    0.2 has Home 2 out, bowled, but Home 1 was on strike.

Either put the single back, or type `xb` there to say that it was Home 1 after all.

An event gets its own cell, at the end or before the old cell that you're on. It isn't a delivery, so nobody faces or bowls it. It's deleted and undone like a ball, but can't be typed over.

| After `e` | Event | Cell |
|-|-|-|
| `h`, `r` | Retired hurt, or retired out. It asks who | `hurt`, `out` |
| `n` | The non-striker is run out before the ball. It asks which fielder | `out` |
| `t` | The new batter is timed out | `out` |
| `i` | Someone else came in, in place of the new batter. This is how a hurt batter returns, even when nobody else is left | `in` |
| `s` | The batters change ends, as after a short run | `swap` |
| `p` | Five penalty runs to the side whose innings is on show, even before the chase or after the first innings | `5pen` |

On the teams screen, `n` on a player's row asks for their short name, and an empty answer removes it. The row then reads `Quinton de Kock [de Kock]`. Where the name doesn't fit, beside an over or on a scorecard, the short name is used, and is cut with "…" if it has to be. Under a cell it's the first three characters that aren't spaces: `deK`.

With no short name, a name that doesn't fit is shortened to its surname, except in the full scorecard's rows. It takes an initial if it's another's surname or short name too: `K Yadav`. Under a cell it's three letters, or the initial and two letters if those are shared: `MMa`. Players who still look alike, even by their short names, get `#` and their place in the batting order, as the teams screen has it, and the name is cut to make room: `R Sharma#1` on the card, and `R#1` under a cell.

## Limits
- Keys are lower case, except `O`. With Caps Lock on, `W0` is a dot ball.
- Undoing a Backspace leaves you on the restored ball, so press Enter before you type the next.
- A correction doesn't question a run out's batter or end, so long as that batter was in.
- All of the winning ball's runs count, even off a no-ball whose one run would have won.
- First-innings penalty runs can reopen a finished match, as any correction can.
- A result stands, and isn't marked provisional, although a hurt batter could return.
- The banner cuts long team names, and the full scorecard's rows cut players': `Ravichandran As…`.
- Short names that look alike are numbered.
- A note such as (c) or † needs a space between it and the name, or it's taken as part of the name.
- The card beside a wide table can be cut off, and `s` shows it all.

## What's proved
These hold for any deliveries, any events and any batting order, whenever the code returns. That it never panics isn't proved.

**An innings** (src/card.stet and src/proofs/, in the terms of src/laws.stet):
- The total is the batters' runs plus the extras. It's also the bowlers' runs plus the byes, leg byes and penalty runs.
- The total, the score after each ball, each kind of extra, each batter's runs and balls faced, and each bowler's balls, runs and wickets are what the entries add up to.
- The scorecard's lists of batters and bowlers leave out nobody who has figures, and name nobody twice. The listed batters' runs and the extras make the total.
- Nobody is listed who didn't come in: each was in the middle for a counted ball or an event other than penalty runs, or is there now with the overs not yet bowled.
- The batters are listed in the order that they came in, with the openers first. A hurt batter keeps their row, even on returning. A new batter who's replaced by an `in` before batting gets a row only when they next come in.
- Wides and no-balls never use up a ball, and every other delivery in the innings uses one. An event never uses up a ball or changes a bowler's figures.
- The first two in the order open, and the strike follows odd runs, the end of the over and a `swap`. After a wicket or a retirement, the first in the order who's yet to bat comes in, and is the new batter until the next delivery. They go to the end that was recorded for the wicket, or that the batter left. Nobody comes in after the last ball of the last over.
- An `in` puts a batter who's hurt or yet to bat in the new batter's place, or at an end that was left empty. Whoever makes way goes back to being as they were.
- A batter who has gone off faces no ball, unless they retired hurt and an `in` has named them since.
- Nobody is given out but the batter who was recorded. That batter is out exactly when the ball counts, they were batting, and the ball's runs didn't win the match. A batter who's out never bats again, and isn't out twice.
- An `out` or a `hurt` takes off the batter it names exactly when it counts and they were batting. Only an `out` is a wicket.
- A counted ball's dismissal has a flag of its own exactly when the match was already won, its batter wasn't in, its batter had to be on strike and wasn't, the ball rules it out, it fell to a boundary, or it's a stumping by the bowler. The reason that's given is true.
- A counted event is flagged exactly when its batter wasn't batting, wasn't the non-striker, wasn't the new batter or couldn't come in, as that event requires. The words that explain it are only tested.
- If a bowler bowls in two overs running, or an over changes hands where nobody was said to take over, one of the two balls is flagged. So is a takeover on an over's first ball. Events between the balls make no difference.
- The reason for a bowler's flag is true. It's one of three:
  - They bowled in the over before.
  - They took over, but the over had no unflagged ball yet.
  - The over is another bowler's, who has bowled in it. That's never said of a bowler who takes over, or who carries on from an unflagged ball.
- Every entry keeps its cell, as typed. It's counted until the overs, the wickets, the target or a lack of batters end the innings, and flagged after that. But an `in` counts if only batters are lacking. Penalty runs always count where there's no target, and before a chase's first ball unless the side is out.

**The match** (src/book.stet):
- Each side bats in its own order, and the chase is played to one more than the first innings' total as it now stands. Until the first innings has ended or the chase has a delivery, the chase hasn't begun, and has no target.
- There's a result once the chase has begun and ended. The side with more runs wins, by the difference or by the wickets that it has left, which is at least one.
- The count of flags covers both innings, and the search for the next one finds a flagged entry if there is any.

**Corrections** (src/balls.stet, src/wickets.stet, src/bowlers.stet, src/insert_delete.stet, src/events.stet, src/settings.stet and src/side.stet):
- After `w` or `n`, no `b`, `l`, number of runs, wicket or "nobody was out" makes the ball a legal one. That the letters last through the questions in between is only tested.
- Typing over a ball, withdrawing its dismissal, and adding, inserting or deleting a ball or an event each change that one entry and no other. So none of them moves an event to another batter. Nothing else in the match changes, except that adding or taking back the last ball may change who bowls next.
- Runs typed over a ball keep its dismissal. A wicket typed over it replaces its runs and its kind of extra too. Either one, typed over an event, changes nothing.
- A ball whose dismissal is withdrawn keeps its runs. It keeps its kind of extra too, unless letters were typed for it.
- A 4 or 6 that's given after `x`, as runs completed, isn't a boundary. One that's typed over a ball is.
- Choosing a bowler for balls already typed gives them that over, or the rest of it, and changes no runs, no dismissal, no event and no ball of another over. Of the balls that wait for a hurt batter, it reaches only those that are due in that over. Which over they're due in is only tested.
- Changing a name, the overs or the order changes no entry, though a new order can change who faced each ball. A player's new name goes to whoever bats at that place, and to nobody else.
- Showing the other team, or changing a name, a short name, the overs or the order, keeps you in the same innings and on the same cell. It drops a half-typed entry only if the match changed. That undoing or redoing such a change keeps the innings is only tested.
- A short name is given to, or removed from, whoever bats at that place, and nobody else. That changes no entry, no full name and no figure in either innings. Retyping a name and the corrections above leave everyone's short name alone, and two batters who swap places take theirs with them.

## What's only tested
The proofs start at an action, such as "type these runs here", and stop at the replayed card. So these are only tested:
- **From a key to its action** (src/view_tests/):
  - which kind of extra the letters make, and that a half-typed entry outlasts a choice of bowler or another screen
  - what the questions offer, and which batter, end and fielder their answers record
  - whether a new ball or event is accepted, and all of entering a ball that has to ask "Who bowled that ball?"
  - who bowls a new or inserted ball, whether they take over, and who bowls next
  - which innings and which team are on show, which batters `+` and `-` move, and which player `n` asks about
  - undo and redo
- **Undo and bowlers** are also tried with random keys and actions (src/view_tests/). Every step is undone and redone. Each over's first ball goes to its chosen bowler, and retyped balls keep their bowlers, even after leaving and starting again. A bowler who's flagged as being in another's over carries on. Events make no difference to who bowls. While balls wait for a hurt batter, `o` and `O` do as they would with the batter back.
- **The teams screen** is tried with random actions, after which scoring goes on where it was (src/view_tests/).
- **From the card to the screen.** For generated matches, the scorecards and the table are read back off the screen, compared with the card, including the order of the batters' rows, and added up (src/screen.tests). Examples cover the banner, the wording and the colors.
- **Names.** For generated sides, with and without short names, no two players look the same in the table or on either scorecard (src/names.tests). Nor do two bowlers between the overs and a scorecard, whatever room their figures leave. Examples cover where a short name is shown, and how it's cut.
- **Maidens, fours and sixes** are compared with an independent model, along with the strike, the dismissals, the events and the order of the card's rows (src/model.tests).
- **Which ball is blamed** when one slips into a neighboring over: the first flag is on the first ball that moved (src/card.tests).
- **Saving** (src/main.tests and src/book_file.tests), including with crashes, power cuts, a full disk, signals, two scorers on one file, and files from earlier versions. So it's only tested that short names are kept.

## What's checked as it runs
A saved file is checked as it's read, and one that isn't a valid match is refused and left alone. Each save checks that no other program has changed the file, and so does leaving after a save.
