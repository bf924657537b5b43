// One half of the screen, with a sleeper and their dream.
import extra/term_ui as ui
import extra/tui { Color, Run, Style }
import ./dream { Fact, Scene }
import ./game { Game }
import ./night { Sleep }
import ./pictures
import ./reasons
import ./side { Side }
import ./words { Command, Noun }

// Returns the scene that heard the last command.
fn scene_before(side: Side, game: Game) -> read Scene {
  before = game.past.last() else panic("a command has a turn before it")
  side.sleeper(before.night).scene
}

fn is_at_peace(side: Side, game: Game) -> Bool {
  sleeper = side.sleeper(game.now.night)
  sleeper.sleep is not :awake and sleeper.scene.has_all(side.dream(game).peace)
}

const noun_columns = 7

// A dream's text needs this much room, and comes before its pictures.
const text_columns = 36
const text_rows = 13

table sleep_color(sleep: Sleep) -> Color {
  :deep               => :green
  :light              => :usual
  :restless or :awake => :red
}

// `chosen` is the noun of the command that's about to be said.
pub fn show(side: Side, game: Game, chosen: Noun?, is_offbeat: Bool) {
  title = "{side.sleeper_name} dreams of a {side.place}"
  sleeper = side.sleeper(game.now.night)
  ui.panel(
    title,
    width: :fill,
    height: :fill,
    padding: (1, 0),
    border_style: Style { color: side.color },
    () => ui.component(side.name, () => ui.with_size((columns, rows) => {
      has_room = columns >= text_columns and rows >= text_rows + pictures.rows
      show_pictures(side, game, is_offbeat, has_room)
      for fact in sleeper.scene.facts { show_fact(side, game, fact, chosen == fact.noun) }
      ui.label("")
      show_story(side, game)
      ui.spacer()
      show_wish(side, game)
    })),
  )
}

fn show_pictures(side: Side, game: Game, is_offbeat: Bool, has_room: Bool) {
  sleep = side.sleeper(game.now.night).sleep
  sleep_style = Style { color: sleep_color(sleep) }
  if not has_room {
    return ui.label(pictures.meter(sleep), sleep_style, align: :right)
  }

  scenery = match side {
    :ship => pictures.ship(is_at_peace(side, game), is_offbeat)
    :hall => pictures.hall(is_at_peace(side, game), is_offbeat)
  }

  ui.row(height: :fixed(pictures.rows), () => {
    ui.column(() => for line in scenery { ui.label(line, Style { color: side.color, dim: true }) })
    ui.column(
      width: :fill,
      () => for line in pictures.sleeper(sleep, is_offbeat) {
        ui.label(line, sleep_style, align: :center)
      },
    )
  })
}

// A fact that has just changed is bold. If the other dream changed it, it has that dream's color.
fn show_fact(side: Side, game: Game, fact: Fact, is_chosen: Bool) {
  var style = Style {}
  if game.now.heard is some(heard) and not scene_before(side, game).facts.has(fact) {
    style = Style { bold: true }
    if side.other().reading(heard.readings).spills().has(fact) { style.color = side.other().color }
  }

  ui.row(() => {
    noun = Run {
      text: side.spelling(fact.noun),
      style: Style { color: side.color, reverse: is_chosen },
    }

    ui.styled_text([noun], wraps: false, width: :fixed(noun_columns))
    ui.text(fact.text, style, width: :fill)
  })
}

fn show_story(side: Side, game: Game) {
  prose = Style { italic: true }
  heard = game.now.heard else return ui.text(side.dream(game).opening, prose)
  own = side.reading(heard.readings)
  other = side.other().reading(heard.readings)
  sleeper = side.sleeper(game.now.night)
  match own {
    :obeyed(meaning) => ui.text(meaning.story, prose)
    :not_understood => ui.text(excuse(side, game, heard.command), prose)
  }

  if side.is_left_out(heard.readings) {
    what = if sleeper.sleep is :awake { "wakes" } else { "stirs" }
    ui.text("Left out, {side.sleeper_name} {what}.", Style { color: :red, bold: true })
  }

  if not other.spills().is_empty() {
    ui.text("≈ The {side.other().place} spills in.", Style { color: side.other().color })
  }
}

// The reason comes from the scene that heard the command, which a spill may have changed since.
fn excuse(side: Side, game: Game, command: Command) -> Text {
  scene = scene_before(side, game)
  found = reasons.obstacle(side.dream(game), side.other().dream(game), scene, command)
  fact = found else return "Those words mean nothing here."
  verb = if fact.noun.is_plural { "are" } else { "is" }
  "Not while the {side.spelling(fact.noun)} {verb} {fact.text}."
}

fn show_wish(side: Side, game: Game) {
  if is_at_peace(side, game) {
    ui.text("★ This dream is at peace.", Style { color: :green, bold: true })
  } else {
    ui.text("Wish: {side.dream(game).wish}", Style { color: side.color })
  }
}
