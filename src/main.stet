// two-sleepers [--save FILE]
//
// Runs the game on the terminal until the player quits.
import cli
import io
import screen_io { ScreenIo }
import settings
import sockets
import terminal
import extra/term_ui as ui
import ./app { App }
import ./book
import ./save_file { SaveFile }
import ./save_format { Refusal }
import ./view

// A word adventure where each command is obeyed in two dreams at once.
data Options is cli.Cli {
  save: cli.File?,  // keep the game in this file, and not in the usual place
}

// How long the program has to finish after a signal such as SIGTERM.
const time_to_stop = 5s

const keys_only = ui.Options { uses_mouse: false, uses_alt: false }

// Takes over the terminal, runs the view until it ends, and then puts the terminal back.
fn run_on_screen(edit app: App, edit save: SaveFile) -> ui.Ending {
  (ending, received) = terminal.full_screen(time_to_stop, screen => with ScreenIo = screen.io() {
    // `ui.run` would copy the whole history at each key, and could take back a move that was saved.
    ui.run_without_undo(keys_only, (edit provider) => with ui.View = edit provider {
      view.show(edit app)

      // This comes before the move is painted, so a turn that has been seen has been saved.
      moves = app.take_new_moves()
      for made in moves { save.add(book.chapters[made.chapter].title, made.move) }
      if not moves.is_empty() { app.is_saved = try_to_write(edit save) }
    })
  })

  // If a signal stopped the program, it exits by that signal once main has returned.
  if received is some(signal) { Signals.exit_with_signal(signal) }
  ending
}

fn try_to_write(edit save: SaveFile) -> Bool {
  save.write() catch _ { return false }
  true
}

// A save that lacks nothing isn't written, so one that may only be read brings no warning.
fn save_before_leaving(edit save: SaveFile, is_saved: Bool) {
  if is_saved and save.loss() is :nothing { return }
  save.write() catch e {
    lost: LogLine = if save.loss() is :last_turns {
      "the last turns weren't"
    } else {
      "the game wasn't"
    }

    Log.line(match e {
      Refusal(why) => "two-sleepers: {lost} saved: {save.path}: {why}"
      io.Error(failure) => "two-sleepers: {lost} saved: {failure}"
    })
  }
}

fn usual_folder() -> Path {
  settings.path("XDG_STATE_HOME/two-sleepers")
    else settings.path("LOCALAPPDATA/two-sleepers")
    else settings.path("HOME/.local/state/two-sleepers")
    else fail settings.invalid("HOME", "it isn't set, so name a file with --save")
}

pub fn main() -> u8 {
  // However the screen ends, even by failing, the save is looked at once more.
  claim after run_on_screen returned _ { save_before_leaving called }
  claim after run_on_screen failed _ { save_before_leaving called }

  options = cli.read<Options>("two-sleepers") catch e { return cli.report(e) }
  (path, own_folder): (Path, Path?) = if options.save is some(file) {
    (file.path(), none)
  } else {
    folder = usual_folder() catch e { return io.report(1, "two-sleepers: {e}") }
    ("{folder}/save", folder)
  }

  (opened, moves) = save_file.open(path, book.chapters, own_folder) catch e {
    return io.report(1, match e {
      Refusal(why) => "two-sleepers: {path}: {why}"
      io.Error { reason: :busy, .. } => "two-sleepers: {path}: it's in use by another copy"
      io.Error(failure) => "two-sleepers: {failure}"
    })
  }

  var app = App.resume(book.chapters, moves), save = opened
  exit_code = exit_code_for(run_on_screen(edit app, edit save)) catch e {
    io.report(1, "two-sleepers: can't use the terminal: {e}")
  }

  // A second Ctrl-C or hang-up mustn't stop the save from being put back.
  sockets.ignore_signals(
    [:int, :term, :hup, :quit],
    () => save_before_leaving(edit save, app.is_saved),
  )
  exit_code
}

fn exit_code_for(ending: ui.Ending) -> u8 {
  match ending {
    :quit => 0
    :interrupted => 130  // as a shell reports Ctrl-C
  }
}
