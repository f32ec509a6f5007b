// Earlier versions of the book, for undo and redo.
import ./book { Book, Innings }

// What a change was to: the entries or bowlers of an innings, or the teams screen's settings, with
// the team that it was showing.
pub type Change = scoring | teams(shown: Innings)

// `innings` and `cursor` say where the scorer was, so that undoing the change can show the place.
pub data Version { book: Frozen<Book>, change: Change, innings: Innings, cursor: Size }

pub type History { past: List<Version> = [], future: List<Version> = [] }

pub fn History.new() -> History { History {} }

pub fn History.remember(edit self, take version: Version) {
  @past.push(version)
  @future.clear()
}

pub fn History.undo(edit self, take current: Frozen<Book>) -> Version? {
  version = try @past.pop()
  @future.push(Version { ..version, book: current })
  version
}

pub fn History.redo(edit self, take current: Frozen<Book>) -> Version? {
  version = try @future.pop()
  @past.push(Version { ..version, book: current })
  version
}
