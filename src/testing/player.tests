// Plays the game's whole view, with no terminal and no save.
import extra/term_ui as ui
import extra/tui
import /src/app { App }
import /src/book
import /src/chapters/tuning
import /src/game { Game }
import /src/night { Chapter }
import /src/play { Play }
import /src/save_format { SavedMove }
import /src/view

const usual_size = (80, 24)
const prompt_row = 22
const key_help_row = 23

pub data Player {
  app: App,
  session: ui.Session,
  // The moves that the program would have saved.
  moves: List<SavedMove> = [],
  is_saved: Bool = true,
}

pub fn Player.at_list(
  chapters: [Chapter] = book.chapters,
  size: (Int, Int) = usual_size,
) -> Player {
  Player { app: App(chapters), session: ui.Session.new(size) }
}

// The book has just this chapter, so Enter after a win leads to the list.
pub fn Player.in_chapter(
  chapter: Chapter = tuning.chapter,
  size: (Int, Int) = usual_size,
) -> Player {
  var player = Player.at_list([chapter], size)
  player.send("\r")
  player
}

// The keys are handled when the next frame is drawn.
pub fn Player.send(edit self, keys: Str) { @session.send_keys(keys, uses_alt: false) }

pub fn Player.frame(edit self) -> tui.Frame {
  @session.render((edit provider) => with ui.View = edit provider {
    view.show(edit @app, @is_saved)
    @moves.append(@app.take_new_moves())
  })
}

// Returns the screen's text once the keys have been handled.
pub fn Player.press(edit self, keys: Str) -> Text {
  @send(keys)
  @frame().text()
}

pub fn Player.play(self) -> read Play { @app.plays[@app.selected] }

pub fn prompt_of(screen: Str) -> Text { screen.lines()[prompt_row].trim() }

pub fn above_key_help(screen: Str) -> Text { screen.lines()[..key_help_row].join("\n").trim_end() }

// Each function below opens a chapter in a new game, and presses the keys there.

pub fn frame_after(
  keys: Str,
  chapter: Chapter = tuning.chapter,
  size: (Int, Int) = usual_size,
) -> tui.Frame {
  var player = Player.in_chapter(chapter, size)
  player.send(keys)
  player.frame()
}

pub fn screen_after(keys: Str, chapter: Chapter = tuning.chapter) -> Text {
  frame_after(keys, chapter).text()
}

pub fn prompt_after(keys: Str, chapter: Chapter = tuning.chapter) -> Text {
  prompt_of(screen_after(keys, chapter))
}

pub fn key_help_after(keys: Str) -> Text { screen_after(keys).lines()[key_help_row].trim() }

pub fn play_after(keys: Str, chapter: Chapter = tuning.chapter) -> Play {
  var player = Player.in_chapter(chapter)
  _ = player.press(keys)
  player.play()
}

pub fn game_after(keys: Str, chapter: Chapter = tuning.chapter) -> Game {
  play_after(keys, chapter).game
}
