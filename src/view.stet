// The list of chapters, and the keys that lead between it, a chapter and its journal.
import extra/term_ui as ui
import extra/tui { Run, Style }
import ./app { App }
import ./journal_view
import ./play { Play }
import ./play_view
import ./side { Side }
import ./widgets

// On a larger terminal, the game stays this size, in the middle.
const max_columns = 100
const max_rows = 26

const introduction = "Mara dreams of a ship, and Ivo of a concert hall. Both obey every word that you whisper, each in their own way. Bring both dreams to peace at once."

const warning = "If a command makes sense in only one dream, the other sleeper stirs. At ●●● they wake. You can always undo."

pub fn show(edit app: App, is_saved: Bool) {
  ui.with_size((columns, rows) => {
    margins = (max(columns - max_columns, 0) / 2, max(rows - max_rows, 0) / 2)
    ui.column(height: :fill, padding: margins, () => {
      match app.screen {
        :list => show_list(edit app, is_saved)
        :chapter => show_chapter(edit app, is_saved)
        :journal => show_journal(edit app, is_saved)
      }

      ui.column(padding: (1, 0), () => ui.key_help())
    })
  })
}

fn show_chapter(edit app: App, is_saved: Bool) {
  is_won = app.plays[app.selected].game.outcome() is :at_peace
  if is_won and ui.is_pressed(:enter, help: "go on") {
    app.plays[app.selected].empty_line()
    app.go_on()
  }

  play_view.show(edit app.plays[app.selected], is_saved)

  if ui.is_pressed(:tab, help: "journal") { app.screen = :journal }

  // There's no q here, since it's also the first letter of a word.
  if ui.is_pressed(:escape, help: "chapters") { app.screen = :list }
}

fn show_journal(edit app: App, is_saved: Bool) {
  journal_view.show(app.plays[app.selected], is_saved)
  if ui.is_pressed(:tab, help: "close") or ui.is_pressed(:escape, help: "close") {
    app.screen = :chapter
  }
}

fn show_list(edit app: App, is_saved: Bool) {
  ui.row(height: :fill, padding: (1, 1), () => {
    ui.spacer()
    ui.column(width: :fixed(64), gap: 1, () => {
      show_title()
      ui.text(introduction)
      ui.text(warning)
      app.selected =
        ui.list("chapters", app.plays.size, app.selected, at => show_chapter_row(app.plays[at]))
    })

    ui.spacer()
  })

  if not is_saved { ui.overlay(:top_right, () => widgets.show_not_saved()) }
  if ui.is_pressed(:enter, help: "dream") { app.screen = :chapter }
  if ui.is_pressed(:char('q'), help: "quit") or ui.is_pressed(:char('Q')) { ui.quit() }
}

fn show_title() {
  first = Run { text: "Two Sleepers, ", style: Style { color: Side.ship.color, bold: true } }
  second = Run { text: "One Dream", style: Style { color: Side.hall.color, bold: true } }
  ui.styled_text([first, second], align: :center)
}

fn show_chapter_row(play: Play) {
  ui.row(padding: (1, 0), () => {
    ui.label(play.game.chapter.hour, width: :fixed(16))
    ui.label(play.game.chapter.title, Style { bold: true }, width: :fill)
    ui.label(progress(play))
    count = if play.journal.story_count() > 0 { play.journal.tally(play.game.chapter) } else { "" }
    ui.label(count, align: :right, width: :fixed(10))
  })
}

fn progress(play: Play) -> Str {
  match play.best_stars {
    2 => "★★ perfect peace"
    1 => "★ at peace"
    0 if play.game.outcome() is :woken => "awake"
    0 => if play.game.now.heard is none { "" } else { "dreaming" }
  }
}
