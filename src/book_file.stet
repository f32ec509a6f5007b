// Keeps the book in a file, without overwriting what another scorer has put there.
import io
import json
import ./book { Book }

pub type ChangedElsewhere {}

ChangedElsewhere is Shown {
  fn text(self) -> LogLine { "another program has changed the file" }
}

pub type BookFile {
  // What the file is known to hold. It's none for a new file, and after a save has failed.
  pub readonly saved: Book?,
  // A save that fails may still have replaced the file, so either of these contents is our own.
  last_seen: List<u8>?,
  last_written: List<u8>? = none,
}

pub fn BookFile.open(path: Path) -> BookFile {
  contents = io.read(path) catch io.Error { reason: :missing, .. } {
    return BookFile { saved: none, last_seen: none }
  }

  BookFile { saved: json.decode_saved<Book>(contents), last_seen: contents }
}

pub fn BookFile.holds(self, scorebook: Book) -> Bool {
  @saved is some(saved) and saved == scorebook
}

// Makes the next save try again, unless the file still has what this program last wrote to it.
pub fn BookFile.recheck(edit self, path: Path) {
  written = @last_written else return
  is_intact = (io.read(path) == written) catch _ { false }
  if not is_intact { @saved = none }
}

pub fn BookFile.save(edit self, path: Path, scorebook: Book) {
  if @holds(scorebook) { return }
  @saved = none
  contents = (json.encode(scorebook) + "\n").into_bytes()

  // The screen is frozen while this waits for its turn.
  io.update(path, wait: 1s, found => {
    // A file that has gone missing has nothing to lose, so it's written again.
    if found is some(bytes) {
      if bytes != @last_seen and bytes != @last_written { fail ChangedElsewhere {} }
      @last_seen = copy bytes
    }

    @last_written = contents
    contents
  })

  @last_seen = contents
  @saved = scorebook
}
