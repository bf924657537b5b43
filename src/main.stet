// two-sleepers [--save FILE]
//
// Runs the game on the terminal until the player quits.
import cli
import io
import screen_io { ScreenIo }
import settings
import terminal
import extra/term_ui as ui
import ./app { App }
import ./book
import ./save_file { SaveFile }
import ./save_format { Refusal }
import ./view

// A word adventure where each command is obeyed in two dreams at once.
data Options is cli.Cli {
  save: cli.File?,  // keep the game in this file, and not in the usual place
}

// How long the program has to finish after a signal such as SIGTERM.
const time_to_stop = 5s

const keys_only = ui.Options { uses_mouse: false, uses_alt: false }

// Takes over the terminal, runs the view until it ends, and then puts the terminal back.
fn run_on_screen(edit app: App, edit save: SaveFile) -> ui.Ending {
  (ending, received) = terminal.full_screen(time_to_stop, screen => with ScreenIo = screen.io() {
    // `ui.run` would copy the whole history at each key, and could take back a move that was saved.
    ui.run_without_undo(keys_only, (edit provider) => with ui.View = edit provider {
      view.show(edit app)

      // This comes before the move is painted, so a turn that has been seen has been saved.
      entries = app.take_new_entries()
      for entry in entries { save.add(book.chapters[entry.chapter].title, entry.move) }
      if not entries.is_empty() { app.is_saved = try_to_write(edit save) }
    })
  })

  // If a signal stopped the program, it exits by that signal once main has returned.
  if received is some(signal) { Signals.exit_with_signal(signal) }
  ending
}

fn try_to_write(edit save: SaveFile) -> Bool {
  save.write() catch _ { return false }
  true
}

fn usual_save() -> Path {
  folder = settings.path("XDG_STATE_HOME/two-sleepers")
    else settings.path("LOCALAPPDATA/two-sleepers")
    else settings.path("HOME/.local/state/two-sleepers")
    else fail settings.invalid("HOME", "it isn't set, so name a file with --save")

  // Without its folder the game still starts, and its first turn shows "Not saved".
  io.make_folders(folder) catch _ {}
  "{folder}/save"
}

pub fn main() -> u8 {
  options = cli.read<Options>("two-sleepers") catch e { return cli.report(e) }
  path = if options.save is some(file) {
    file.path()
  } else {
    usual_save() catch e { return io.report(1, "two-sleepers: {e}") }
  }

  (opened, entries) = save_file.open(path, book.chapters) catch e {
    return io.report(1, match e {
      Refusal(why) => "two-sleepers: {path}: {why}"
      io.Error { reason: :busy, .. } => "two-sleepers: {path}: it's in use by another copy"
      io.Error(failure) => "two-sleepers: {failure}"
    })
  }

  var app = App.resume(book.chapters, entries), save = opened
  ending = run_on_screen(edit app, edit save) catch e {
    return io.report(1, "two-sleepers: can't use the terminal: {e}")
  }

  if not app.is_saved {
    save.write() catch e { Log.line("two-sleepers: the last turns weren't saved: {e}") }
  }

  match ending {
    :quit => 0
    :interrupted => 130  // as a shell reports Ctrl-C
  }
}
