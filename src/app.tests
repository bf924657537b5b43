import ./book
import ./testing/choices { Choices, chosen_from }
import ./testing/keystrokes { down, end, home, two_star_win, up }
import ./testing/player { Player }

// Returns the app after these keys, and the one that its moves bring back.
fn left_and_resumed(keys: Str) -> (App, App) {
  var player = Player.at_list()
  _ = player.press(keys)
  (player.app, App.resume(book.chapters, player.moves))
}

test "coming back selects the chapter of the last command, and not of a later undo" {
  (_, resumed) = left_and_resumed("{end}\rpg\r\x1b{up}\rrw\rtake\x1b{end}\r{each("u", "x")}")
  expect resumed.screen == :list and resumed.selected == 3
  expect resumed.plays[3].draft.is_empty()
}

test "after any keys, the moves bring back every chapter's game, stars and journal" (
  choices: Choices,
) {
  set_time_limit(120s)
  keys: List<Text> = [
    "\r",
    two_star_win,
    "tb\r",
    "sb\r",
    "tl\r",
    "?\r",
    "!\r",
    "s",
    "u",
    "x",
    "\t",
    "\x1b{down}\r",
    "\x1b{home}\r",
  ]
  (left, resumed) = left_and_resumed(chosen_from(keys, choices).join(""))
  for at, play in left.plays {
    back = resumed.plays[at]
    expect back.game == play.game and back.journal == play.journal
    expect back.best_stars == play.best_stars
  }
}
