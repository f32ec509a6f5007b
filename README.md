# Scorebook
This is a ball-by-ball cricket scorebook for the terminal, for a limited-overs match with eleven a side and one innings each. You type what happened to each delivery, and it works out who faced it, the scorecard, the bowlers' figures and the target.

It's for a scorer who finds a mistake several balls later. When you type over an old ball, the match is replayed. Any later entry that no longer fits is flagged, and stays as you typed it until you mend it.

## A first match
In this example, you score two balls, correct the first, and mend the wicket that no longer fits.

1. Build the program, and start it with the name of a file that doesn't exist yet. The terminal should be at least 80 by 24.

       stet build
       tmp/main match.json

2. A new match opens on the teams screen. Press Esc to keep the names Home and Away, and start scoring.
3. Type `1` for a single. The program asks who bowled it, so type `k` for Away 11.
4. Type `x` for a wicket, and `b` for bowled. The single put Home 2 on strike, so he's the one who's out. The table shows each ball with its batter underneath:

       1 Away 11   1   W   _                       1/1
                   1   2   3                        +1

5. Now suppose that they really ran two. Press Home to go to the first ball, and type `2`. That leaves Home 1 on strike for the second ball, so the wicket turns red and gets a `!`:

       1 Away 11   2   W!  _                       2/1
                   1   1   3                        +2

6. Press `f` to go to the flag. The line under the table says what's wrong:

       0.2 has Home 2 out, bowled, but Home 1 was on strike.

7. The program never chooses another batter for you. Type `xb` again to say that it was Home 1 who was bowled. The flag goes, and the notice says:

       0.2: Home 1 out, bowled, instead of Home 2.

8. Press Enter to go back to the next ball, or `q` to quit. The match is saved as it changes, and `tmp/main match.json` carries on from where you were.

## Scoring
Each row of the table is an over, and each cell is a ball or an event. The scorecard is beside it.

| To | Type |
|-|-|
| Score runs off the bat | A digit from `0` to `9`, or `.` for a dot ball |
| Score a wide, a no-ball, byes or leg byes | `w`, `n`, `b`, or `l` or `lb`, and then the runs, as in `w0`, `n4` or `lb1`. Off a no-ball, byes are `nb2` and leg byes are `nlb1` |
| Record a wicket | `x`, after `w` or `n` if it fell to one. It asks how |
| Choose the over's bowler | `o`, or `O` for a bowler who takes over from this ball |
| Record an event | `e`. It asks which |
| Go to the other innings | Tab |
| See the full scorecard, the teams or all the keys | `s`, `t` or `?` |
| Quit | `q` |

An event is something that happens between deliveries. It gets a cell of its own, at the end or before the old cell that you're on.

| Keys | Event | Cell |
|-|-|-|
| `eh`, `er` | A batter retires hurt, or retires out. It asks who | `hurt`, `out` |
| `en` | The non-striker is run out before the ball. It asks which fielder | `out` |
| `et` | The new batter is timed out | `out` |
| `ei` | Someone else came in, in place of the new batter. This is the only way for a hurt batter to return, and it works even when nobody else is left | `in` |
| `es` | The batters change ends, as after a short run | `swap` |
| `ep` | Five penalty runs go to the side whose innings is on show, even before the chase or after the first innings | `5pen` |

## Correcting
Move to an old cell with the arrows, Home, Page Up or Page Down, and type the ball as it should have been. A notice says what that did to the total, the target and who faced the later balls. Enter takes you back to the next ball.

| To | Type |
|-|-|
| Withdraw a wicket | `x-`, or `nx-` to make that ball a no-ball too |
| Insert a ball that was missed | `i`, which puts in a dot ball for you to type over |
| Delete this cell, or the one before it | Delete, or Backspace |
| Go to the next flag, and see why it's there | `f` |
| Undo, or redo | `u`, or `r` |

An event is deleted and undone like a ball, but it can't be typed over.

## Teams and names
A new match has 20 overs. On the teams screen, Enter edits the overs, the team's name or a player's name, and `+` and `-` move a player down and up the order. Tab shows the other team, and Esc goes back to the table.

To give a player a short name, press `n` on their row, which then reads `Quinton de Kock [de Kock]`. An empty answer removes it. Wherever the whole name doesn't fit, beside an over or on a scorecard, the short name is used, and is cut with "…" if it has to be. Under a cell it's always the first three characters that aren't spaces, as in `deK`.

With no short name, a name that doesn't fit is shortened to its surname, except in the full scorecard's rows. It takes an initial if that's another's surname or short name too, as in `K Yadav`. Under a cell it's the surname's first three letters, or the initial and two letters if those are shared, as in `MMa`. Players who still look alike get `#` and their place in the batting order, and the name is cut to make room. So a card may have `R Sharma#1`, with `R#1` under a cell.

## Limits
- Keys are lower case, except `O`. With Caps Lock on, `W0` is a dot ball.
- Undoing a Backspace leaves you on the restored ball, so press Enter before you type the next.
- A correction doesn't question a run out's batter or end, so long as that batter was in.
- A correction can leave balls that wait for a hurt batter to come back. A ball that you insert among them can get an earlier over's bowler. It's flagged once he's back, and `o` mends it.
- All of the winning ball's runs count, even off a no-ball whose one run would have won.
- First-innings penalty runs can reopen a finished match, as any correction can.
- A result stands, and isn't marked provisional, although a hurt batter could return.
- The banner cuts long team names, and the full scorecard's rows cut players' names, as in `Ravichandran As…`.
- Short names that look alike are numbered.
- A note such as (c) or † needs a space between it and the name, or it's taken as part of the name.
- The card beside a wide table can be cut off, and `s` shows it all.

## What's proved
These hold for any balls, any events and any batting order, whenever the code returns. It isn't proved that it never panics. `stet prove --list-claims` lists the exact claims, whose terms are in src/laws.stet and src/app_laws.stet.

- **The figures add up.** The total is the batters' runs plus the extras. The total, each kind of extra, each batter's runs and balls, and each bowler's balls, runs and wickets are what the counted entries add up to.
- **Only a legal delivery uses up a ball.** A wide, a no-ball or an event never does, and an event never changes a bowler's figures. After `w` or `n`, no `b`, `l`, number of runs or wicket makes the ball legal.
- **The right batter faces each ball.** The strike follows odd runs, the end of the over and a `swap`. The next in the order replaces a batter who leaves, unless the overs are bowled. One who has gone off faces no ball, unless they were hurt and an `in` has named them since.
- **The card lists those who came in,** once each and in that order. It leaves out no batter or bowler who has figures.
- **Nobody is given out but the batter who was recorded.** A counted dismissal or event is flagged if it contradicts the replay, and the reason that's found for it is true.
- **A ball in the wrong over is noticed.** If a bowler bowls two overs running, or an over changes hands with no takeover, one of the two balls is flagged. The reason for a bowler's flag is true.
- **Every entry keeps its cell, as it was typed.** It counts until the innings ends, and is flagged after that, apart from a hurt batter's return and some penalty runs. If anything is flagged, the search for the next flag finds one.
- **The target and the result follow the scores.** Once the chase has begun, its target is one more than the first innings' total as it now stands. When it ends, the side with more runs wins, by the right margin.
- **A correction changes only what you corrected.** Typing over a ball, withdrawing a wicket, inserting and deleting each change that one entry. Choosing a bowler changes only who bowled that over, or the rest of it.
- **A change to the teams changes no entry,** and keeps you in the same innings and on the same cell. A short name changes no figure and no full name, and stays with its player when the order changes.

## What's only tested
The proofs start at an action, such as "type these runs here", and stop at the replayed card. The rest is tested, with examples and with generated matches and keys.

- **Getting from a key to its action** is tested in src/view_tests/, which has a file for each subject. That covers which extra the letters make, how long a half-typed entry lasts, what the questions offer and record, and whether a new ball or event is accepted.
- **Who bowls a new or inserted ball** is tested there too, as are the answer to "Who bowled that ball?" and which over a ball that waits for a hurt batter is due in.
- **Undo, redo and the keys of the teams screen** are also tested there, including that undoing a change to the teams keeps the innings.
- **What the screen shows** is read back and compared with the card in src/screen.tests. Examples cover the banner, the colors and the wording of notices and flags.
- **Shortened names** are tested in src/names.tests, where no two players of a side may look the same.
- **Maidens, fours and sixes** are compared with an independent model in src/model.tests, along with the strike, the dismissals and the events.
- **Which ball is flagged first** when a correction moves the overs is tested in src/card.tests.
- **Saving** is tested in src/main.tests and src/book_file.tests, with crashes, power cuts, a full disk, signals, two scorers on one file, and files from earlier versions.

## What's checked as it runs
A saved file is checked as it's read, and one that isn't a valid match is refused and left alone. Each save checks that no other program has changed the file, and so does leaving after a save.
