# Reviews

## 2027-01-09, at 6d5f9a1
I read the code and its claims, and played the built program at 80 by 24. I tried corrections over wickets and events, undo, the winning ball, penalty runs, the largest number of overs, and short names that resemble other names. For files, I tried ones that were cut short, empty, doubled, linked, replaced or removed while in use, and two scorers on one file. I also sent random keys, pastes and resizes to 240 matches. Nothing panicked, and no saved ball was lost.

Each case below starts from a new match, and its keys follow Esc.

### Bugs

**1. A no-ball or a wide that's typed over a wicket is dropped if the answer is "nobody was out".**
- Input: `okxb`, Left, `nx-`. The batter was bowled, and then it turned out to be a no-ball. After the `n`, the prompt says "no-ball: how many runs were taken? (x for a wicket)", and `x` offers the ways out off a no-ball, and "nobody was out".
- Right answer: an `nb` cell and Home 1/0 (0.0), as `n0x-` gives. Rule 2 in NOTES.md says that no ball uses up one of the over "once I've typed `w` or `n` for it". NOTES.md does let "another change" drop a half-typed entry, but this `x` is for the same ball, and every other answer to it keeps the `n`.
- What it did: the cell is a legal dot ball, and it's Home 0/0 (0.1). The notice is only "0.1: Home 1 wasn't out.", and nothing is flagged. So the total and the target are a run short, and the over is a ball short. `wx-` does the same. So does a cell in an earlier over: `ok000xb10oj000`, Home, Right three times, `nx-` leaves Home 1/0 (1.3) with no flag.

**2. A short name can make two bowlers look the same.**
- Input: 50 overs. Away's No. 1 is "Hasan Mahmud", short "Hasan", and its No. 2 is "Shakib Al Hasan", with no short name. Type `oa111111ob`, and then 108 more singles.
- Right answer: two different names, such as `Hasan` and `S Hasan`, as they are beside the overs. Rule 8 says that two players of a side with different names never look the same.
- What it did: the scorecard beside the table has both as `Hasan`:

      Hasan       10.0-0-60-0
      Hasan        9.0-0-54-0

- It also shows within two overs. After `oa000000ob111`, `Hasan` beside the first over is Hasan Mahmud, who bowled a maiden. On the same screen, the card's `Hasan 0.3-0-3-0` is Shakib.

### For the owner to decide
I saw each of these. They may be what's wanted, but each could mislead or cost a scorer.
- **Penalty runs can reopen a finished match.** With 1 over, `ok100000`, Tab, `ok4` is "Away won by 10 wickets". Tab, `ep` then makes it "Away need 3 from 5 balls", with no flag. That's useful as a correction, but NOTES.md says that penalty runs don't count "after the chase has ended", and that's only true of the chasing side's.
- **Undoing a Backspace leaves the cursor on the restored ball.** `ok12`, Backspace, `u`, `4` types over the 2, and it's Home 5/0 (0.2), not 7/0 (0.3). The title does say "Correcting", but a scorer who's watching the play would lose a ball.
- **Teams whose names start alike can't be told apart in the banner.** With "Northamptonshire 1st XI" and "Northamptonshire 2nd XI", the result is "Northamptonshir… won by 10 wickets", and both scores have that name. Rule 8 covers only players.
- **A correction never questions a run out's batter or end.** `ok1xrs0sa`, Home, `2` leaves Home 2 run out at the striker's end with no run completed, though he's now the non-striker. NOTES.md allows that, and it can happen, but here it's likelier that the scorer meant whoever was on strike.
- **All of the winning ball's runs count.** With the scores level, `n4` adds five, and four go to the batter. By the Laws, the no-ball's one run has already ended the match. The program does treat a wicket off the winning ball that way.
