// Types into the built program, PROGRAM, on a terminal of its own, and checks what it draws.
import exec
import file_details
import io
import net
import settings
import tasks
import extra/tui

// A running copy of the game. `screen` is a terminal emulator, which its output is played on.
type Program { child: exec.Child, screen: tui.Pane }

// The save is in the script's own folder, so the player's is never touched.
fn start() -> Program {
  program = settings.text("PROGRAM") else panic("PROGRAM isn't set")
  options = exec.Start {
    input: :terminal,
    output: :terminal,
    error: :terminal,
    rows: 24,
    columns: 80,
    input_permit: exec.any_input(),
  }

  :started(child) = exec.start("{program} --save night", options) else panic("it didn't start")
  Program { child, screen: tui.Pane.new(80, 24, 0) }
}

fn Program.terminal(self) -> net.ConnId {
  Exec.stream(@child, :input) else panic("it has no terminal")
}

fn Program.press(self, keys: Str) { @terminal().add(keys.bytes) }

fn Program.wait_for(edit self, text: Str) {
  // The pictures never stop moving, so the time limit is on the whole wait.
  deadline = Clock.monotonic() + 10s
  while not @screen.frame(0).text().contains(text) {
    left = deadline - Clock.monotonic()
    output = if left > 0s {
      tasks.limit_waits(left, () => @terminal().next()) catch _ { none }
    } else {
      none
    }

    _ = @screen.push(output else panic("it didn't show {text}, but {@screen.frame(0).text()}"))
  }
}

fn play_and_quit() {
  var game = start()
  game.wait_for("Two Sleepers")
  game.press("\rtb\r")
  game.wait_for("picks up the bow")
  game.press("Strike{" ".repeat(500)}the pitch\r")
  game.wait_for("You whisper, “strike the pitch.”")
  game.press("\x1b[200~{"undo it!\n".repeat(100_000)}end\x1b[201~")
  game.wait_for("undo it undo it end")

  // This plays the last and longest chapter by its hints.
  game.press("\x1b")
  game.wait_for("Two Sleepers")
  game.press("\x1b[F\r{"?\r".repeat(13)}")
  game.wait_for("There is only one dream now")
  game.press("\x1bq")

  // Read to the end, since it can't end while the terminal's buffer is full.
  while tasks.limit_waits(10s, () => game.terminal().next()) is not none {}
  if not exec.wait_for_end(game.child) is :exited(0) { panic("it didn't end cleanly") }
}

fn check_second_copy_is_refused() {
  before = io.read("night")
  var game = start()
  game.wait_for("night: it's in use")
  if not exec.wait_for_end(game.child) is :exited(1) { panic("the second copy didn't exit with 1") }
  if io.read("night") != before { panic("the second copy changed the save") }
}

// Types each of the keys into a new run, waits for the text that goes with them, and then kills it.
fn play_and_kill(steps: [(Str, Str)]) {
  var game = start()
  for (keys, text) in steps {
    began = Clock.monotonic()
    game.press(keys)
    game.wait_for(text)
    if Clock.monotonic() - began > 3s { panic("it was slow to show {text}") }
  }

  check_second_copy_is_refused()
  _ = Exec.signal(game.child, :kill, false)
  _ = exec.wait_for_end(game.child)
}

// Sends SIGTERM to a new run after the mishap, and waits for it to say `complaint` and end.
fn stop_after<E>(complaint: Str, mishap: fn() fails E) {
  var game = start()
  game.wait_for("Two Sleepers")
  mishap()
  _ = Exec.signal(game.child, :term, false)
  game.wait_for(complaint)
  _ = exec.wait_for_end(game.child)
}

fn check_removed_save() {
  before = io.read("night")
  stop_after("", () => io.remove("night"))
  if io.read("night") != before { panic("the save wasn't put back whole") }

  stop_after("the game wasn't saved", () => {
    io.remove("night")
    file_details.make_pipe("night", 0o600)
  })
}

fn main() {
  play_and_quit()
  play_and_kill([("", "★★ perfect peace"), ("\r", "There is only one dream now")])

  long_night = "- One Dream: pass the line\n".repeat(10_000)
  io.save("night", "Two Sleepers, One Dream: save format 1\n{long_night}.")
  many_keys = "\r{"p\x7f".repeat(500)}pg\r"
  play_and_kill([("", "4 of 29"), (many_keys, "“pass the glass.”")])
  play_and_kill([("", "6 of 29"), ("\r\t\x1b[F", "10001. pass the glass")])

  // Enter leaves a chapter that has been won, so each hint is followed by opening it from the list.
  until_stuck = "!\r\x1b\r".repeat(20)
  story_hints = "\r{"{until_stuck}x".repeat(4)}!"
  play_and_kill([("", "6 of 29"), (story_hints, "You have found every story here.")])
  check_removed_save()
}
