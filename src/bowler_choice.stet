// Who is to bowl the balls that haven't been typed yet, and so have no delivery to hold them.
import json { Json }
import ./delivery { Player }

pub data BowlerChoice {
  // This counts from 0, and stays the same if a correction moves the overs.
  over: Size,
  bowler: Player,
  // The scorer said that this bowler takes over from another, partway through the over.
  takes_over: Bool = false,
}

// The choices of one innings.
pub type BowlerChoices {
  // The scorer's last choice for each over. It's kept, since a correction can empty the over again.
  chosen: List<BowlerChoice> = [],
  // Each of these is for one ball: a choice that has had none yet, or a ball that was taken back.
  // An over's last one is used first.
  waiting: List<BowlerChoice> = [],
}

pub BowlerChoices is Json

pub fn BowlerChoices.new() -> BowlerChoices { BowlerChoices {} }

fn last_for(choices: [BowlerChoice], over: Size) -> BowlerChoice? {
  choices.last_where(choice => choice.over == over)
}

// Returns the choice for the next ball that's typed in this over, if there is one.
pub fn BowlerChoices.next(self, over: Size, is_over_empty: Bool) -> BowlerChoice? {
  waiting = last_for(@waiting, over)
  chosen = last_for(@chosen, over) else return waiting
  if is_over_empty and (waiting is none or not chosen.takes_over) { chosen } else { waiting }
}

// Replaces all that was to come in that over. The choice waits unless it has been given a ball.
pub fn BowlerChoices.choose(edit self, choice: BowlerChoice, has_a_ball: Bool) {
  @chosen.retain(other => other.over != choice.over)
  @chosen.push(choice)
  @waiting.retain(other => other.over != choice.over)
  if not has_a_ball { @waiting.push(choice) }
}

// Call this when a new ball is typed in this over.
pub fn BowlerChoices.use_one(edit self, over: Size) {
  if @waiting.find_last_where(choice => choice.over == over) is some(at) { _ = @waiting.remove(at) }

  // An earlier over has ended without the rest of its balls being retyped.
  @waiting.retain(choice => choice.over >= over or choice.takes_over)
}

// Keeps a ball's bowler for when it's typed again, unless a correction had moved it here from
// another over. Such a ball has a flag on its bowler, or comes before the chosen bowler's first.
pub fn BowlerChoices.take_back(edit self, ball: BowlerChoice, is_bowler_flagged: Bool) {
  chosen = last_for(@chosen, ball.over)
  is_before_chosen = chosen?.takes_over == false and last_for(@waiting, ball.over) == chosen
  if ball == chosen or not (is_bowler_flagged or is_before_chosen) { @waiting.push(ball) }
}
