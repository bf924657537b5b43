import ./book
import ./words { Command }

// Players have saves like this one, so it has to go on opening.
const sample = """
  Two Sleepers, One Dream: save format 1
  - Tuning Up: take the chord
  - Clearing the Bar: sound the bar
  - Catch and Release: undo
  - The Home Key: raise the key
  - One Dream: start over
  .
  """

const sample_moves: List<SavedMove> = [
  SavedMove { chapter: 0, move: :say(Command(:take, :chord)) },
  SavedMove { chapter: 1, move: :say(Command(:sound, :bar)) },
  SavedMove { chapter: 2, move: :undo },
  SavedMove { chapter: 3, move: :say(Command(:raise, :key)) },
  SavedMove { chapter: 4, move: :start_over },
]

test "a save of the first format opens, and an empty file has no moves" {
  expect moves_in(book.chapters, sample) == sample_moves
  expect moves_in(book.chapters, each("", no_moves)).is_empty()
}

test "every move of every chapter reads back" {
  var save = copy no_moves.bytes, written = List<SavedMove>()
  for at, chapter in book.chapters {
    for move in chapter.commands().map(command => Move.say(command)) + [Move.undo, :start_over] {
      add(edit save, chapter.title, move)
      written.push(SavedMove { chapter: at, move })
    }
  }

  expect moves_in(book.chapters, save) == written
}

test "a save that's cut anywhere is refused" {
  expect moves_in(book.chapters, sample[..each(1..sample.size)]) fails :cut_short
}

test "a write that wasn't finished doesn't count" {
  unfinished = each(" Tuning Up: undo\n- One Dream: undo\n.", "\0\0\0\0undo\n.")
  expect moves_in(book.chapters, "{sample}{unfinished[..each(0..=unfinished.size)]}")
    == sample_moves
}

table LineEnd | text: Str {
  lf          | "\n"
  cr_lf       | "\r\n"
  cr          | "\r"
}

test "line ends after a save change nothing, and excuse nothing that follows them" (
  ends: List<LineEnd>,
  stray: u8,
) {
  save: Text = each(sample, no_moves)
  file = save + ends.map(end => end.text).join("")
  expect finished_part(file) == save.bytes
  expect moves_in(book.chapters, file) == moves_in(book.chapters, save)
  if not ends.is_empty() and stray is not '\r' | '\n' {
    expect moves_in(book.chapters, concat([file, [stray], "\n"])) fails :not_a_save
  }
}

test "a chapter or a command that the game lacks is named" {
  expect moves_in(book.chapters, sample.replace("Tuning Up", "Encore")) fails :unknown_chapter(
    "Encore"
  )
  expect moves_in(
    book.chapters,
    sample.replace("take the chord", "sound the bar"),
  ) fails :unknown_command("Tuning Up: sound the bar")
}

test "anything else isn't a save" {
  file = each(
    sample.replace("format 1", "format 2"),
    sample.replace("- One", "One"),
    sample.replace(": undo", ""),
    "{sample}\n- Tuning Up: undo\n",
    "{sample}{sample}",
    "hello",
    "\n",
  )
  expect moves_in(book.chapters, file) fails :not_a_save
}

test "a save with one byte changed is refused, or has only moves that were made" (
  at: u16,
  byte: u8,
) {
  var file = copy sample.bytes
  file[at % sample.size] = byte
  found = moves_in(book.chapters, file) catch _ { return }
  expect found == sample_moves[..found.size]
}
