// The screen of a chapter, with the two dreams side by side and the words below them.
import unicode
import extra/term_ui as ui
import extra/tui { Run, Style }
import ./dream_view
import ./game { Game }
import ./journal { Effect }
import ./lines { Parsed }
import ./play { Play }
import ./side { Side }
import ./widgets { muted }

// How often the pictures move.
const beat = 1200ms

pub fn show(edit play: Play, is_saved: Bool) {
  _ = ui.every("beat", beat)
  is_offbeat = ui.elapsed().ms() / beat.ms() % 2 == 1

  chosen = if play.game.has_ended() { none } else { play.parsed().noun() }
  chapter = play.game.chapter
  widgets.show_heading(chapter.title, chapter.hour, is_saved, () => show_whisper(play.game))
  ui.row(
    height: :fill,
    () => for side in Side.all { dream_view.show(side, play.game, chosen, is_offbeat) },
  )
  ui.column(height: :fixed(3), padding: (1, 0), () => match play.game.outcome() {
    :dreaming => show_words(play)
    :at_peace => show_win(play)
    :woken => show_waking(play)
  })

  handle_keys(edit play)
}

fn handle_keys(edit play: Play) {
  if not play.draft.is_empty() { handle_enter(edit play) }
  if not play.draft.is_empty() and is_backspace_pressed(help: "erase") { play.erase() }
  if is_shortcut_pressed(play, 'u', help: "undo") { play.undo() }
  if is_shortcut_pressed(play, 'x', help: "start over") { play.start_over() }

  // After a command, ? and ! are just punctuation.
  if not play.has_typed_command() { handle_hint_keys(edit play) }

  ui.on_event(event => {
    match event {
      :key(:char(key), :plain) => play.type_key(key)
      :paste(text) => play.paste(text)
      else => return false
    }

    true
  })
}

fn handle_enter(edit play: Play) {
  if play.game.has_ended() {
    if ui.is_pressed(:enter) { play.empty_line() }
  } else if ui.is_pressed(:enter, help: "say") {
    play.say()
  }
}

fn handle_hint_keys(edit play: Play) {
  // With a suggestion showing every key works, and there isn't room to list them all.
  (hint, story) = if play.draft.is_suggestion() { ("", "") } else { ("hint", "story") }
  if play.game.outcome() is not :at_peace and ui.is_pressed(:char('?'), help: hint) {
    play.ask_for_hint()
  }

  if not play.game.has_ended() and ui.is_pressed(:char('!'), help: story) {
    play.ask_for_story_hint()
  }
}

fn is_shortcut_pressed(play: Play, key: Char, help: Str) -> Bool {
  if play.draft.has_typing() { return false }
  ui.is_pressed(:char(key), help: help) or ui.is_pressed(:char(key.upper_ascii()))
}

// Some terminals send Backspace as Ctrl-H.
fn is_backspace_pressed(help: Str) -> Bool {
  ui.is_pressed(:backspace, help: help) or ui.is_pressed(:char('h'), mods: :ctrl)
}

fn show_whisper(game: Game) {
  if game.now.heard is some(heard) { ui.label("You whisper, “{heard.command}.”") }
}

fn show_words(play: Play) {
  chapter = play.game.chapter
  parsed = play.parsed()
  has_verb = parsed.verb() is not none
  ui.row(gap: 2, () => {
    ui.label("verbs", muted)
    for verb in chapter.verbs { show_word(verb.name, not has_verb, parsed.verb() == verb) }
  })

  ui.row(gap: 2, () => {
    ui.label("nouns", muted)
    for noun in chapter.nouns() {
      show_word(noun.name, has_verb and parsed.noun() is none, parsed.noun() == noun)
    }
  })

  show_prompt(play, parsed)
}

fn show_word(word: Str, is_offered: Bool, is_chosen: Bool) {
  style = Style { dim: not is_offered and not is_chosen, reverse: is_chosen }
  initial = Style { ..style, bold: is_offered, underline: is_offered }
  ui.styled_text(
    [Run { text: word[..1], style: initial }, Run { text: word[1..], style }],
    wraps: false,
  )
}

const prompt_gap = 3

// A long line pushes the advice out, but leaves room for a notice or a reminder.
fn show_prompt(play: Play, parsed: Parsed) {
  reminder = if play.reminder() is some(effect) { "Last time: {describe(effect)}." } else { "" }
  beside = if play.notice.is_empty() { reminder } else { play.notice }
  reserved = if beside.is_empty() { 0 } else { prompt_gap + unicode.display_width(beside) }

  ui.with_size(height: :fixed(1), (columns, _) => ui.row(gap: prompt_gap, () => {
    line = prompted(shown_line(play, parsed), columns - reserved)
    ui.label(line, Style { bold: true })
    if not play.notice.is_empty() {
      show_notice(play)
    } else if not reminder.is_empty() {
      ui.label(reminder)
    } else if unicode.display_width(line) + prompt_gap + advice(parsed).size <= columns {
      ui.label(advice(parsed), muted)
    }
  }))
}

// Returns the prompt's mark, and as much of the line's end as fits.
fn prompted(line: Str, columns: Int) -> Text {
  "> {unicode.truncate_start(line, columns - "> ".size)}"
}

fn describe(effect: Effect) -> Text {
  match effect {
    :both_obeyed => "both obeyed"
    :nothing => "nothing happened"
    :ship_left_out => "{Side.ship.sleeper_name} stirred"
    :hall_left_out => "{Side.hall.sleeper_name} stirred"
  }
}

// A command that isn't spelled out is followed by what Enter would say.
fn shown_line(play: Play, parsed: Parsed) -> Text {
  line = play.draft.line()
  match parsed {
    :command(command) => if line == "{command}" { line } else { "{line} → {command}" }
    :refused(_, _) => if play.draft.has_typing() { line } else { "{line}…" }
  }
}

fn advice(parsed: Parsed) -> Str {
  match parsed {
    :command(_) => "Press Enter to say it."
    :refused(some(_), _) => "Type a noun, in full or by its first letter."
    :refused(none, _) => "Type a verb and a noun, in full or by first letters."
  }
}

fn show_notice(play: Play) { ui.label(play.notice, Style { color: :magenta, bold: true }) }

fn show_win(play: Play) {
  ui.text(play.game.chapter.ending, Style { color: :green })
  ui.row(gap: prompt_gap, () => {
    ui.label(rating(play.game))
    show_typing(play)
  })
}

fn rating(game: Game) -> Text {
  stirs = game.stirs().with_noun("stir", "stirs")
  if game.is_quietest() {
    "★★ {stirs}. There's no quieter way."
  } else {
    "★ {stirs}. It can be done with {game.chapter.fewest_stirs}."
  }
}

fn show_waking(play: Play) {
  side: Side = if play.game.now.night.ship.sleep is :awake { :ship } else { :hall }
  ui.text(
    "{side.sleeper_name} sits up in the dark, and both dreams come apart. But words can be unsaid here: press u.",
    Style { color: :red },
  )
  ui.row(gap: prompt_gap, () => {
    if not play.notice.is_empty() { show_notice(play) }
    show_typing(play)
  })
}

// An ending leaves no row free, so the line takes what's left of its last one.
fn show_typing(play: Play) {
  if not play.draft.has_typing() { return }
  ui.with_size(height: :fixed(1), (columns, _) => {
    ui.label(prompted(play.draft.line(), columns), Style { bold: true })
  })
}
