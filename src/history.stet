// Earlier versions of the book, for undo and redo.
import ./book { Book, Innings }

// `innings` and `cursor` say where the change was made, so that undoing it can show the place.
// `team` is the one that was on show, if it was made on the teams screen.
pub data Version { book: Frozen<Book>, innings: Innings, cursor: Size, team: Innings? }

pub type History { past: List<Version> = [], future: List<Version> = [] }

pub fn History.new() -> History { History {} }

pub fn History.remember(edit self, take version: Version) {
  @past.push(version)
  @future.clear()
}

pub fn History.undo(edit self, take current: Frozen<Book>) -> Version? {
  version = try @past.pop()
  @future.push(Version { ..version, book: current })
  version
}

pub fn History.redo(edit self, take current: Frozen<Book>) -> Version? {
  version = try @future.pop()
  @past.push(Version { ..version, book: current })
  version
}
