// The screen of a chapter's journal.
import extra/term_ui as ui
import extra/tui { Style }
import ./game { Turn }
import ./journal { Journal }
import ./play { Play }
import ./side { Side }
import ./widgets { muted }
import ./words { Command }

const heading = Style { bold: true, underline: true }

pub fn show(play: Play, is_saved: Bool) {
  chapter = play.game.chapter
  widgets.show_heading(chapter.title, "dream journal", is_saved, () => {
    ui.label("{play.journal.tally(chapter)} stories")
  })

  ui.column(height: :fill, padding: (1, 1), () => show_entries(play))
}

// A route can be thousands of commands long, so only the entries that are in sight are drawn.
fn show_entries(play: Play) {
  game = play.game
  opening = game.latest_opening()
  steps = game.past.size - opening
  tried = game.chapter.commands().filter(command => play.journal.tried.has(command))
  first_tried = steps + 2
  ui.scroll_list("journal", first_tried + tried.size, at => {
    if at == 0 {
      ui.label("My route", heading)
    } else if at <= steps {
      show_step(at, game.turn(opening + at))
    } else if at < first_tried {
      ui.label("")
      ui.label("What I have tried", heading)
    } else {
      show_tried(play.journal, tried[at - first_tried])
    }
  })
}

fn show_step(number: Int, turn: Turn) {
  heard = turn.heard else panic("a route has no opening in it")
  ui.row(gap: 2, () => {
    ui.label("{number}. {heard.command}")
    for side in Side.all {
      if not side.is_left_out(heard.readings) { continue }
      what = if side.sleeper(turn.night).sleep is :awake { "woke" } else { "stirred" }
      ui.label("({side.sleeper_name} {what})", Style { color: :red })
    }
  })
}

fn show_tried(journal: Journal, command: Command) {
  ui.label("{command}", Style { bold: true })
  for side in Side.all {
    stories = if side is :ship { journal.ship } else { journal.hall }
    told = stories.filter(story => story.command == command)
    for story in told { show_story(side, story.text, Style { italic: true }) }
    if told.is_empty() { show_story(side, "Nothing yet", muted) }
  }
}

const teller_columns = 16

fn show_story(side: Side, text: Str, style: Style) {
  ui.row(() => {
    teller = "  {side.sleeper_name}'s {side.name}:"
    ui.label(teller, Style { color: side.color }, width: :fixed(teller_columns))
    ui.text(text, style, width: :fill)
  })
}
