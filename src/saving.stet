// Where the save is, when it's written, and what the player is told if that fails.
import io
import settings
import sockets
import ./book
import ./save_file { Loss, SaveFile }
import ./save_format { Refusal, SavedMove }

pub type Save {
  file: SaveFile,
  // This is false from a write that fails until one that works.
  pub readonly is_saved: Bool = true,
}

pub data NotOpened { message: LogLine }

// Opens the file that the player chose, or else the usual one, and returns its moves too.
pub fn open(chosen: Path?) -> (Save, List<SavedMove>) {
  (path, own_folder): (Path, Path?) = if chosen is some(named) {
    (named, none)
  } else {
    folder = usual_folder() catch e { fail NotOpened { message: "two-sleepers: {e}" } }
    ("{folder}/save", folder)
  }

  (file, moves) = with_cause(() => save_file.open(path, book.chapters, own_folder)) catch cause {
    fail NotOpened { message: message_for(path, cause, loss: none) }
  }

  (Save { file }, moves)
}

fn usual_folder() -> Path {
  settings.path("XDG_STATE_HOME/two-sleepers")
    else settings.path("LOCALAPPDATA/two-sleepers")
    else settings.path("HOME/.local/state/two-sleepers")
    else fail settings.invalid("HOME", "it isn't set, so name a file with --save")
}

// If the write fails, play goes on, and the next move tries again.
pub fn Save.record(edit self, moves: [SavedMove]) {
  if moves.is_empty() { return }
  for made in moves { @file.add(book.chapters[made.chapter].title, made.move) }
  @is_saved = true
  @file.write() catch _ { @is_saved = false }
}

// Leaves the whole game in the file, or says on standard error how much is lost.
pub fn Save.finish(edit self) {
  // A second Ctrl-C or hang-up mustn't stop the save from being put back.
  sockets.ignore_signals([:int, :term, :hup, :quit], () => @put_back())
}

fn Save.put_back(edit self) {
  // A save that lacks nothing isn't written, so one that may only be read brings no warning.
  if @is_saved and @file.loss() is :nothing { return }
  with_cause(() => @file.write()) catch cause {
    Log.line(message_for(@file.path, cause, @file.loss()))
  }
}

type Cause = refused(Refusal) | failed(io.Error)

fn with_cause<R>(work: fn() -> R fails Refusal | io.Error) -> R {
  work() catch e {
    match e {
      Refusal(why) => fail Cause.refused(why)
      io.Error(failure) => fail Cause.failed(failure)
    }
  }
}

// `loss` is what leaving has lost, or none if the save couldn't be opened.
fn message_for(path: Path, cause: Cause, loss: Loss?) -> LogLine {
  start: LogLine = match loss {
    none => "two-sleepers"
    some(:last_turns) => "two-sleepers: the last turns weren't saved"
    some(_) => "two-sleepers: the game wasn't saved"
  }

  match cause {
    :refused(why) => "{start}: {path}: {why}"
    :failed(e) if e.reason is :busy and loss is none => {
      "{start}: {path}: it's in use by another copy"
    }
    :failed(e) => "{start}: {e}"
  }
}
