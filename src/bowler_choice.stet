// The bowler of the next ball, which has no delivery yet to hold them.
import ./book { Innings }
import ./delivery { Player }

// The choice lapses if a correction changes which ball is next.
pub data BowlerChoice {
  innings: Innings,
  position: Size,
  bowler: Player,
  // The scorer said that this bowler takes over from another.
  takes_over: Bool,
}
