// two-sleepers [--save FILE]
//
// Runs the game on the terminal until the player quits.
import cli
import io
import screen_io { ScreenIo }
import terminal
import extra/term_ui as ui
import ./app { App }
import ./book
import ./saving { Save }
import ./view

// A word adventure where each command is obeyed in two dreams at once.
data Options is cli.Cli {
  save: cli.File?,  // keep the game in this file, and not in the usual place
}

// How long the program has to finish after a signal such as SIGTERM.
const time_to_stop = 5s

const keys_only = ui.Options { uses_mouse: false, uses_alt: false }

// Takes over the terminal, runs the view until it ends, and then puts the terminal back.
fn run_on_screen(edit app: App, edit save: Save) -> ui.Ending {
  (ending, received) = terminal.full_screen(time_to_stop, screen => with ScreenIo = screen.io() {
    // `ui.run` would copy the whole history at each key, and could take back a move that was saved.
    ui.run_without_undo(keys_only, (edit provider) => with ui.View = edit provider {
      view.show(edit app, save.is_saved)

      // This comes before the move is painted, so a turn that has been seen has been saved.
      save.record(app.take_new_moves())
    })
  })

  // If a signal stopped the program, it exits by that signal once main has returned.
  if received is some(signal) { Signals.exit_with_signal(signal) }
  ending
}

pub fn main() -> u8 {
  // However the screen ends, even by failing, the save is looked at once more.
  claim after run_on_screen returned _ { Save.finish called }
  claim after run_on_screen failed _ { Save.finish called }

  options = cli.read<Options>("two-sleepers") catch e { return cli.report(e) }
  (opened, moves) = saving.open(options.save?.path()) catch e { return io.report(1, e.message) }

  var app = App.resume(book.chapters, moves), save = opened
  exit_code = exit_code_for(run_on_screen(edit app, edit save)) catch e {
    io.report(1, "two-sleepers: can't use the terminal: {e}")
  }

  save.finish()
  exit_code
}

fn exit_code_for(ending: ui.Ending) -> u8 {
  match ending {
    :quit => 0
    :interrupted => 130  // as a shell reports Ctrl-C
  }
}
