# Reviews

## 2027-01-09, at 6d5f9a1
I read the code and its claims, and played the built program at 80 by 24. I tried corrections over wickets and events, undo, the winning ball, penalty runs, the largest number of overs, and short names that resemble other names. For files, I tried ones that were cut short, empty, doubled, linked, replaced or removed while in use, and two scorers on one file. I also sent random keys, pastes and resizes to 240 matches. Nothing panicked, and no saved ball was lost.

Each case below starts from a new match, and its keys follow Esc.

### Bugs

**1. A no-ball or a wide that's typed over a wicket is dropped if the answer is "nobody was out".**
- Input: `okxb`, Left, `nx-`. The batter was bowled, and then it turned out to be a no-ball. After the `n`, the prompt says "no-ball: how many runs were taken? (x for a wicket)", and `x` offers the ways out off a no-ball, and "nobody was out".
- Right answer: an `nb` cell and Home 1/0 (0.0), as `n0x-` gives. Rule 2 in NOTES.md says that no ball uses up one of the over "once I've typed `w` or `n` for it". NOTES.md does let "another change" drop a half-typed entry, but this `x` is for the same ball, and every other answer to it keeps the `n`.
- What it did: the cell is a legal dot ball, and it's Home 0/0 (0.1). The notice is only "0.1: Home 1 wasn't out.", and nothing is flagged. So the total and the target are a run short, and the over is a ball short. `wx-` does the same. So does a cell in an earlier over: `ok000xb10oj000`, Home, Right three times, `nx-` leaves Home 1/0 (1.3) with no flag.

**2. A short name can make two bowlers look the same.**
- Input: 50 overs. Away's No. 1 is "Hasan Mahmud", short "Hasan", and its No. 2 is "Shakib Al Hasan", with no short name. Type `oa111111ob`, and then 108 more singles.
- Right answer: two different names, such as `Hasan` and `S Hasan`, as they are beside the overs. Rule 8 says that two players of a side with different names never look the same.
- What it did: the scorecard beside the table has both as `Hasan`:

      Hasan       10.0-0-60-0
      Hasan        9.0-0-54-0

- It also shows within two overs. After `oa000000ob111`, `Hasan` beside the first over is Hasan Mahmud, who bowled a maiden. On the same screen, the card's `Hasan 0.3-0-3-0` is Shakib.

### For the owner to decide
I saw each of these. They may be what's wanted, but each could mislead or cost a scorer.
- **Penalty runs can reopen a finished match.** With 1 over, `ok100000`, Tab, `ok4` is "Away won by 10 wickets". Tab, `ep` then makes it "Away need 3 from 5 balls", with no flag. That's useful as a correction, but NOTES.md says that penalty runs don't count "after the chase has ended", and that's only true of the chasing side's.
- **Undoing a Backspace leaves the cursor on the restored ball.** `ok12`, Backspace, `u`, `4` types over the 2, and it's Home 5/0 (0.2), not 7/0 (0.3). The title does say "Correcting", but a scorer who's watching the play would lose a ball.
- **Teams whose names start alike can't be told apart in the banner.** With "Northamptonshire 1st XI" and "Northamptonshire 2nd XI", the result is "Northamptonshir… won by 10 wickets", and both scores have that name. Rule 8 covers only players.
- **A correction never questions a run out's batter or end.** `ok1xrs0sa`, Home, `2` leaves Home 2 run out at the striker's end with no run completed, though he's now the non-striker. NOTES.md allows that, and it can happen, but here it's likelier that the scorer meant whoever was on strike.
- **All of the winning ball's runs count.** With the scores level, `n4` adds five, and four go to the batter. By the Laws, the no-ball's one run has already ended the match. The program does treat a wicket off the winning ball that way.

## 2027-01-09, second review, at a71a631
The code hasn't changed since the review above, so its two bugs are still open. I read the code again, and played the built program where that review didn't: what the card says when an innings ends, names as team sheets write them, going between the teams screen and the table, and terminals of 40 to 130 columns.

I also scored matches in five earlier builds and opened them in this one. Their scorecards were the same, except that four runs completed before a run out are no longer a boundary, as NOTES.md says. No ball was lost to a signal in the middle of a question, or to a folder that was renamed and put back. A match that was printed after a failed save opened again. Pastes and control keys scored nothing. I found no panic and no wrong total.

Each case starts from a new match, and its keys follow Esc. All three bugs are in what's shown, and not in what's saved.

### Bugs

**1. A wicket off the last ball of the last over puts a batter on the card who never came in.**
- Input: 1 over, `ok11411xb`, and then `s`. With the usual 20 overs, it's `ok000000oj`, 113 more dots and `xb`.
- Right answer: two rows, for Home 1 and Home 2. The innings ended with that ball, so Home 3 didn't bat, and a scorecard doesn't give him an innings or a not out. README.md says that the batters are listed "in the order that they came in". Its rule that the next batter comes in after a wicket makes no exception for the last ball, so the proofs allow this.
- What it did: both scorecards have a row for Home 3, and two batters are not out:

      Home 1            b Away 11                       6    4    1    0
      Home 2            not out                         2    2    0    0
      Home 3            not out                         0    0    0    0

- A chase that runs out of overs does the same. Nothing is flagged, and the scorer can't take the row off without changing the wicket. A last-ball wicket is common in limited-overs cricket.

**2. A note that's joined to a name is kept, and can be shown in place of the name.**
- Input: Home's No. 1 is "Rishabh Pant(c & wk)", and its No. 2 is "Alex †Carey". Type `ok14`.
- Right answer: `Pant` beside the table, and `Pan` and `Car` under the cells. NOTES.md says that a name is shortened to its last word, "leaving out notes such as (c) or †". "Rishabh Pant (c & wk)", with a space, does give `Pant` and `Pan`.
- What it did: Pant is `wk)` beside the table and under his cell, and Carey is `†Ca`. If Pant is Away's No. 1, `okxsa` gives "st wk) b Away 11" on the full scorecard.

**3. The full scorecard cuts off a long name's surname, where the documents say that it's the surname that's kept.**
- Input: Home's No. 2 is "Ravichandran Ashwin", with no short name. Type `ok14s`.
- Right answer: `Ashwin*`, as it is beside the table. README.md says "With no short name, a name that doesn't fit is shortened to its surname", and NOTES.md says the same. Neither makes an exception for the full scorecard.
- What it did: his row is `Ravichandran As…*`.
- The test "a long name keeps its marks on the scorecard" expects such a cut, so it may be the documents that are wrong.

### For the owner to decide
I saw each of these.
- **Naming the second team leaves the scorer in the chase.** Tab on the teams screen also changes which innings is scored. In a new match, name Home, press Tab, name Away and press Esc. The banner says "First innings of 20 overs", but Away 1 is to face, and `4k` gives "Away won by 10 wickets", marked provisional. Anyone who names both teams in order is put there, and so is a scorer who mends a bowler's name during the first innings. Undoing a change to that name also goes to the chase.
- **A look at the other team drops what was in hand, even after going back.** `okwt`, Tab, Tab, Esc, `0` is a legal dot ball and not a wide, though NOTES.md says that a half-typed entry lasts through "a look at another screen". `ok12`, Home, `t`, Tab, Tab, Esc, `4` adds a third ball and doesn't correct the first. The prompt and the "Correcting" title do go.
- **A wider terminal can show fewer bowlers.** From 123 columns, the full card is beside the table, and its end is cut off with "…". At 24 rows, with four wickets down and five bowlers used, the one who's bowling is missing. With nine down, they all are. At 80 by 24, all five are shown.
- **A result isn't provisional while a hurt batter could still come back.** With 2 overs, type `ok444444oj444444`, Tab, `ok1ehs`, `xb` five times, `oj`, and `xb` four times. The banner says "Home won by 47 runs" at 1/9 (1.4), while the line under the table offers to bring him back.
- **Caps Lock turns extras into legal balls.** `okW0N4` is Home 4/0 (0.2), with no notice, where `okw0n4` is a wide and a no-ball.
