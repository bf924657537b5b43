// Plays the real main on a scenario's simulated machine, for tests that need a save or an exit.
import extra/tui
import server/scenarios { HostProcess, becomes_true, start_command }

pub fn start_game(arguments: Str = "--save night") -> HostProcess {
  game = start_command(arguments, has_terminal: true)
  expect becomes_true(1s, () => screen_of(game).text().contains("Two Sleepers"))
  game
}

pub fn screen_of(game: HostProcess) -> tui.Frame {
  var pane = tui.Pane.new(80, 24, 0)
  _ = pane.push(game.terminal_output().bytes)
  pane.frame(0)
}

// Types the keys, and returns the screen once they've been handled.
pub fn press(game: HostProcess, keys: Str) -> Text {
  game.type_text(keys)
  scenarios.wait(100ms)
  screen_of(game).text()
}

pub fn kill(game: HostProcess) {
  game.signal(:kill)
  _ = game.wait_for_exit(1s)
}

pub fn quit_from_chapter(game: HostProcess) {
  game.type_text("\x1bq")
  expect game.wait_for_exit(1s) == 0
}

// Returns what the program said on standard error.
pub fn complaint(game: HostProcess) -> Text? {
  game.terminal_output().cut_text("two-sleepers: ").1.map(rest => "{rest.trim()}")
}
