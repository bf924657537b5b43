// Pasting, on every screen.
import ./chapters/tuning
import ./testing/choices { Choices, chosen_from }
import ./testing/keystrokes { end, two_star_win, up, wake_ivo }
import ./testing/player { Player }

// Returns the text as a terminal sends it when it's pasted.
fn pasted(text: Str) -> Text { "\x1b[200~{text}\x1b[201~" }

test "a paste fills the line, and says nothing until Enter" {
  var player = Player.at_list()
  waiting = player.press("{end}{up}\rrw\r{pasted("raise the key!\n")}")
  expect waiting.contains("> raise the key") and waiting.contains("“raise the wind.”")
  expect player.press("\r").contains("“raise the key.”")

  screen = player.press(pasted("undo?\tx"))
  expect screen.contains("> undo x   ") and screen.contains("“raise the key.”")
  _ = player.press("\x1b{pasted("q\n")}")
  expect player.app.screen == :list and not player.session.has_quit()
}

// Each is a piece of a paste, and the typing that it counts as.
const pieces: List<(Text, Text)> = [
  ("tb", "tb"),
  ("Strike", "Strike"),
  ("pitch", "pitch"),
  ("é語", "é語"),
  ("u", "u"),
  ("X", "X"),
  ("q", "q"),
  (" ", " "),
  ("\t", " "),
  ("\n", " "),
  ("\r\n", " "),
  ("\r.", " "),
  ("\u{a0}", " "),
  ("?", ""),
  ("!", ""),
  ("7", ""),
  ("\x7f\x08", ""),
  ("\x1b\x03\x1a", ""),
]

// These lead to the list, the journal, each kind of line and both endings.
const places: List<Text> = [
  "",
  "\rtb\r\t",
  "\rtb\r",
  "\rtb\rs",
  "\rtb\rz\r",
  "\rtb\r?",
  "\rtb\r?\x7f",
  "\r{wake_ivo}?",
  "\r{two_star_win}",
]

test "on any screen, a paste does nothing but add its letters and spaces to the line" (
  choices: Choices,
) {
  set_time_limit(120s)
  chosen = chosen_from(pieces, choices)
  var player = Player.at_list([tuning.chapter])
  _ = player.press(each(places))
  var expected = copy player.app
  moves = player.moves
  if player.app.screen is :chapter {
    for key in chosen.map(piece => piece.1).join("").chars { expected.plays[0].type_key(key) }
  }

  _ = player.press(pasted(chosen.map(piece => piece.0).join("")))
  expect player.app == expected and player.moves == moves and not player.session.has_quit()
}
