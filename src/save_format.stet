// The text of a save, which lists every move that was ever made:
//
//     Two Sleepers, One Dream: save format 1
//     - Tuning Up: take the bow
//     - Tuning Up: undo
//     .
//
// The full stop shows that nothing has been cut off. It stands where the next dash will go, so new
// lines can be written after it, and then all made to count by changing that one byte.
import ./game { Move }
import ./night { Chapter }

const heading = "Two Sleepers, One Dream: save format 1\n"

pub const full_stop = "."

pub const no_moves: Text = "{heading}{full_stop}"

// A move, and the number of the chapter that it was made in.
pub data SavedMove { chapter: Size, move: Move }

pub type Refusal = not_a_save | cut_short | unknown_chapter(Text) | unknown_command(Text)

pub Refusal is Shown {
  fn text(self) -> LogLine {
    match self {
      :not_a_save => "it isn't a save"
      :cut_short => "it's cut short"
      :unknown_chapter(title) => "it has a chapter that the game lacks, {title}"
      :unknown_command(line) => "it has a command that the game lacks, {line}"
    }
  }
}

// `save` has to be whole, with nothing after its full stop.
pub fn add(edit save: List<u8>, title: Str, move: Move) {
  _ = save.pop()
  save.extend("- {title}: {words_for(move)}\n{full_stop}")
}

fn words_for(move: Move) -> Text {
  match move {
    :say(command) => "{command.verb.name} the {command.noun.name}"
    :start_over => "start over"
    :undo => "undo"
  }
}

// Returns a file's save as far as its full stop.
pub fn finished_part(file: [u8]) -> [u8] {
  if file.is_empty() { return no_moves.bytes }
  if heading.bytes.starts_with(file) { fail Refusal.cut_short }
  if not file.starts_with(heading) { fail Refusal.not_a_save }
  stop = file.find_bytes("\n.") else fail Refusal.cut_short

  // A write that wasn't finished begins with the space after a dash, or a zero after a power cut.
  // Otherwise only line ends may follow, as an editor adds.
  rest = file[stop + 2..]
  is_unfinished = rest.first() is some(' ' | 0)
  if not is_unfinished and rest.any(byte => byte is not '\r' | '\n') { fail Refusal.not_a_save }
  file[..stop + 2]
}

// `save` has to be whole, as for `add`.
pub fn full_stop_at(save: [u8]) -> Size { save.size - full_stop.size }

// Returns true if `later` is the save `earlier`, with or without more moves.
pub fn carries_on(earlier: [u8], later: [u8]) -> Bool {
  later.starts_with(earlier[..full_stop_at(earlier)])
}

pub fn moves_in(chapters: [Chapter], file: [u8]) -> List<SavedMove> {
  text = finished_part(file).utf8() else fail Refusal.not_a_save
  lines = text.lines()
  known = every_line(chapters)
  lines[1..lines.size - 1].map(line => {
    words = line.strip_prefix("- ") else fail Refusal.not_a_save
    known.get(words) else fail fault_in(chapters, words)
  })
}

fn every_line(chapters: [Chapter]) -> Map<Text, SavedMove> {
  var known = Map<Text, SavedMove>()
  for at, chapter in chapters {
    for move in chapter.commands().map(command => Move.say(command)) + [Move.start_over, :undo] {
      known["{chapter.title}: {words_for(move)}"] = SavedMove { chapter: at, move }
    }
  }

  known
}

fn fault_in(chapters: [Chapter], line: Str) -> Refusal {
  (title, some(_)) = line.cut_last(':') else return :not_a_save
  if chapters.any(chapter => chapter.title == title) {
    :unknown_command(line)
  } else {
    :unknown_chapter(title)
  }
}
