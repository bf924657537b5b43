// The whole program's state. Each chapter keeps its game while another is open.
import ./game { Move }
import ./night { Chapter }
import ./play { Play }

pub type Screen = contents | chapter | journal

pub data App {
  plays: List<Play>,
  selected: Size = 0,
  screen: Screen = :contents,
  is_saved: Bool = true,
}

pub fn App.new(chapters: [Chapter]) -> App { App { plays: chapters.map(chapter => Play(chapter)) } }

// After the last chapter, this returns to the list.
pub fn App.go_on(edit self) {
  if @selected + 1 < @plays.size { @selected += 1 } else { @screen = :contents }
}

// A move, and the number of the chapter that it was made in.
pub data Entry { chapter: Size, move: Move }

// Call this after each key, so that the entries are in the order that they were made.
pub fn App.take_new_entries(edit self) -> List<Entry> {
  var entries = List<Entry>()
  for chapter, edit play in @plays {
    for move in play.take_new_moves() { entries.push(Entry { chapter, move }) }
  }

  entries
}

// Opens on the list, at the chapter where a command was last said.
pub fn App.resume(chapters: [Chapter], entries: [Entry]) -> App {
  var app = App(chapters)
  for entry in entries {
    app.plays[entry.chapter].apply(entry.move)
    if entry.move is :say(_) { app.selected = entry.chapter }
  }

  app
}
