// The screen of a chapter's journal.
import extra/term_ui as ui
import extra/tui { Style }
import ./game { Turn }
import ./journal { Journal }
import ./play { Play }
import ./side { Side }
import ./widgets { muted }
import ./words { Command }

const subheading = Style { bold: true, underline: true }

pub fn show(play: Play, is_saved: Bool) {
  chapter = play.game.chapter
  widgets.show_heading(chapter.title, "dream journal", is_saved, () => {
    ui.label("{play.journal.tally(chapter)} stories")
  })

  ui.column(height: :fill, padding: (1, 1), () => show_page(play))
}

// The page is one list: a subheading, the route's steps, a second subheading, and the commands that
// were tried. A route can have thousands of steps, so only the items that are in sight are drawn.
fn show_page(play: Play) {
  game = play.game
  opening = game.latest_opening()
  tried = game.chapter.commands().filter(command => play.journal.tried.has(command))

  last_step_at = game.past.size - opening
  tried_heading_at = last_step_at + 1
  first_tried_at = tried_heading_at + 1
  ui.scroll_list("journal", first_tried_at + tried.size, at => {
    if at == 0 {
      ui.label("My route", subheading)
    } else if at <= last_step_at {
      show_step(at, game.turn(opening + at))
    } else if at == tried_heading_at {
      ui.label("")
      ui.label("What I have tried", subheading)
    } else {
      show_tried(play.journal, tried[at - first_tried_at])
    }
  })
}

fn show_step(number: Int, turn: Turn) {
  heard = turn.heard else panic("a route has no opening in it")
  ui.row(gap: 2, () => {
    ui.label("{number}. {heard.command}")
    for side in Side.all {
      if not side.is_left_out(heard.readings) { continue }
      what = if side.sleeper(turn.night).sleep is :awake { "woke" } else { "stirred" }
      ui.label("({side.sleeper_name} {what})", Style { color: :red })
    }
  })
}

fn show_tried(journal: Journal, command: Command) {
  ui.label("{command}", Style { bold: true })
  for side in Side.all {
    stories = if side is :ship { journal.ship } else { journal.hall }
    told = stories.filter(story => story.command == command)
    for story in told { show_story(side, story.text, Style { italic: true }) }
    if told.is_empty() { show_story(side, "Nothing yet", muted) }
  }
}

const teller_columns = 16

fn show_story(side: Side, text: Str, style: Style) {
  ui.row(() => {
    teller = "  {side.sleeper_name}'s {side.name}:"
    ui.label(teller, Style { color: side.color }, width: :fixed(teller_columns))
    ui.text(text, style, width: :fill)
  })
}
