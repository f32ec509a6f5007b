// Earlier versions of the scorer's work, for undo and redo.
import ./book { Book, Innings }
import ./bowler_choice { BowlerChoice }

// All that a change can alter, and so all that undo puts back.
pub data Work { book: Frozen<Book>, chosen_bowler: BowlerChoice? }

// `innings` and `cursor` say where the change was made, so that undoing it can show the place.
pub data Version { work: Work, innings: Innings, cursor: Size }

pub type History { past: List<Version> = [], future: List<Version> = [] }

pub fn History.new() -> History { History {} }

pub fn History.remember(edit self, take version: Version) {
  @past.push(version)
  @future.clear()
}

pub fn History.undo(edit self, take current: Work) -> Version? {
  version = try @past.pop()
  @future.push(Version { ..version, work: current })
  version
}

pub fn History.redo(edit self, take current: Work) -> Version? {
  version = try @future.pop()
  @past.push(Version { ..version, work: current })
  version
}
