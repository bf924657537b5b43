// The whole program's state. Each chapter keeps its game while another is open.
import ./night { Chapter }
import ./play { Play }

pub type Screen = contents | chapter | journal

pub data App { plays: List<Play>, selected: Size = 0, screen: Screen = :contents }

pub fn App.new(chapters: [Chapter]) -> App { App { plays: chapters.map(chapter => Play(chapter)) } }

// After the last chapter, this returns to the list.
pub fn App.go_on(edit self) {
  if @selected + 1 < @plays.size { @selected += 1 } else { @screen = :contents }
}
