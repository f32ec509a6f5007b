// scorebook FILE
//
// Scores a cricket match on the terminal. It's saved in FILE as it changes, and if FILE is already
// there, the match carries on from it.
import cli
import io
import json
import screen_io { ScreenIo }
import terminal
import extra/term_ui as ui
import ./app { App }
import ./book { Book }
import ./book_file { BookFile }
import ./view

// Scores a cricket match ball by ball, and keeps it in FILE. Press ? there for the keys.
data Options { file: cli.File }

Options is cli.Cli { file as "FILE" }

// The scorer can change this on the teams screen.
const usual_overs = 20

const save_interval = 100ms

// How long the program has to finish after a signal such as SIGTERM.
const time_to_stop = 5s

type State { app: App, file: BookFile }

// A new match is saved at once, so that a path that can't be written is found before play starts.
fn open_match(path: Path) -> State {
  var file = BookFile.open(path)
  if file.saved is some(saved) { return State { app: App.new(saved), file } }

  var fresh = App.new(Book.new(usual_overs))
  fresh.toggle(:setup)
  file.save(path, fresh.book)
  State { app: fresh, file }
}

// Play won't wait for a full disk, so scoring goes on after a failure, and the save is tried again.
fn autosave(path: Path, edit state: State) {
  if not state.file.holds(state.app.book) and ui.every("save", save_interval) {
    state.app.save_failure = none
    state.file.save(path, state.app.book) catch e { state.app.save_failure = "{e}" }
  }
}

// Takes over the terminal, runs the view until it ends, and then puts the terminal back.
fn run_on_screen(path: Path, edit state: State) -> ui.Ending {
  // A quick scorer's Esc and next key mustn't be read as one key with Alt.
  options = ui.Options { uses_alt: false, uses_mouse: false }
  (ending, received) = terminal.full_screen(time_to_stop, screen => with ScreenIo = screen.io() {
    ui.run(edit state, options, (edit draft, edit provider) => with ui.View = edit provider {
      view.show(edit draft.app)
      autosave(path, edit draft)
    })
  })

  // If a signal stopped the program, it exits by that signal once main has returned.
  if received is some(signal) { Signals.exit_with_signal(signal) }
  ending
}

fn main() -> u8 {
  options = cli.read<Options>("scorebook") catch e { return cli.report(e) }
  path = options.file.path()
  var state = open_match(path) catch e {
    return io.report(1, "scorebook: can't open the match: {e}")
  }

  exit_code: u8 = match run_on_screen(path, edit state) {
    :quit => 0
    :interrupted => 130  // as a shell reports Ctrl-C
  } catch e {
    io.report(1, "scorebook: can't use the terminal: {e}")
  }

  // Another program may have removed or replaced the file since the last change was saved.
  state.file.recheck(path)
  state.file.save(path, state.app.book) catch e {
    Console.print(json.encode(state.app.book))
    return io.report(1, "scorebook: can't save the match, so it's printed above: {e}")
  }

  exit_code
}
