// The whole program's state. Each chapter keeps its game while another is open.
import ./night { Chapter }
import ./play { Play }
import ./save_format { SavedMove }

pub type Screen = list | chapter | journal

pub data App { plays: List<Play>, selected: Size = 0, screen: Screen = :list }

pub fn App.new(chapters: [Chapter]) -> App { App { plays: chapters.map(chapter => Play(chapter)) } }

// After the last chapter, this returns to the list.
pub fn App.go_on(edit self) {
  if @selected + 1 < @plays.size { @selected += 1 } else { @screen = :list }
}

// Call this after each key, so that the moves are in the order that they were made.
pub fn App.take_new_moves(edit self) -> List<SavedMove> {
  var moves = List<SavedMove>()
  for chapter, edit play in @plays {
    for move in play.take_new_moves() { moves.push(SavedMove { chapter, move }) }
  }

  moves
}

// Opens on the list, at the chapter where a command was last said.
pub fn App.resume(chapters: [Chapter], moves: [SavedMove]) -> App {
  var app = App(chapters)
  for saved in moves {
    app.plays[saved.chapter].apply(saved.move)
    if saved.move is :say(_) { app.selected = saved.chapter }
  }

  app
}
