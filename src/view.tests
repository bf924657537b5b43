import ./book
import ./chapters/tuning
import ./testing/choices { chosen_from }
import ./testing/keystrokes { down, one_star_win, two_star_win, up, wake_ivo }
import ./testing/player { Player, prompt_of, screen_after }

// Returns the screen after these keys, which begin at the list and not in a chapter.
fn from_list(keys: Str) -> Text {
  var player = Player.at_list()
  player.press(keys)
}

test "the list opens any chapter" {
  expect from_list("").contains("Two Sleepers, One Dream")
  expect from_list("\r").contains("Tuning Up ·")
  expect from_list("{down}\r").contains("Clearing the Bar ·")
}

test "a chapter is as it was left" {
  expect from_list("\rtb\r\x1b").contains("dreaming")
  expect from_list("\rtb\r\x1b{down}\rtc\r\x1b{up}\r") == from_list("\rtb\r")
}

test "the list says when someone has woken, until that's undone" {
  expect screen_after("{wake_ivo}\x1b").contains("awake")
  expect not screen_after("{wake_ivo}u\x1b").contains("awake")
}

test "a win can be undone or started over, and its stars stay" {
  after = each("u", "x", "x{wake_ivo}")
  expect not screen_after("{two_star_win}{after}").contains("just like applause")

  // Striking the bow finds one more story.
  count = if after.contains("sb") { "12 of 13" } else { "11 of 13" }
  expect screen_after("{two_star_win}{after}\x1b")
    == screen_after("{two_star_win}\x1b").replace("11 of 13", count)
  expect screen_after("{two_star_win}xu") == screen_after(two_star_win)
}

// Returns what follows each chapter's title in the list.
fn results(screen: Str) -> List<Text> {
  book.chapters.map(chapter => {
    (_, some(rest)) = screen.cut_text(chapter.title) else panic("the list has every chapter")
    "{rest.cut('\n').0.trim()}"
  })
}

test "a quieter win raises a chapter's stars, and no other chapter's" {
  var player = Player.at_list()
  first = player.press("\r{one_star_win}x\x1b")
  expect results(first) == ["★ at peace  12 of 13", "", "", "", ""]
  second = player.press("\r{two_star_win}u\x1b")
  expect results(second) == ["★★ perfect peace  12 of 13", "", "", "", ""]
}

test "the list shows each count above zero, which undo and starting over don't lower" {
  var player = Player.at_list()
  expect results(player.press("\rsc\r?\x1b")) == ["dreaming", "", "", "", ""]
  played = player.press("\rutb\rtc\r\x1b")
  expect results(played) == ["dreaming   3 of 13", "", "", "", ""]
  undone = player.press("\r{each("uu", "x")}sp\x1b")
  expect results(undone) == ["3 of 13", "", "", "", ""]
}

test "the longest title fits in the list beside its stars and its count" {
  var player = Player.at_list()
  screen = player.press("{down}{down}\r{"?\r".repeat(11)}\x1b")
  expect screen.contains("Catch and Release  ★★ perfect peace  18 of 22")
}

test "a noisier win is rated in its own ending, and doesn't lower the list's stars" {
  keys = "{two_star_win}x{one_star_win}"
  expect screen_after(keys).contains(" ★ 2 stirs. It can be done with 1.")
  expect screen_after("{keys}\x1b").contains("★★ perfect peace")
}

test "every screen can say Not saved, and that hides nothing" {
  var player = Player.at_list()
  keys = each("", "{down}{down}\rcs\r?", "\rtb\r\t", "\r{two_star_win}", "\r{wake_ivo}")
  saved = player.press(keys)
  player.is_saved = false
  (before, after) = player.press("").cut_text("Not saved")
  expect after is some(rest) and "{before}{rest}".words().list() == saved.words().list()
}

// Terminals send each of these keys in two ways.
table TwoWayKey | usual: Str | other: Str {
  backspace     | "\x7f"     | "\x08"
  up            | "\x1b[A"   | "\x1bOA"
  down          | "\x1b[B"   | "\x1bOB"
  home          | "\x1b[H"   | "\x1bOH"
  end           | "\x1b[F"   | "\x1bOF"
}

test "a key does the same on every screen, whichever way the terminal sends it" {
  key = each(TwoWayKey.all)
  before = each("", down, "\r", "\rt", "\rtb", "\r?", "\rz", "\r{wake_ivo}?", "\r{two_star_win}")
  expect from_list("{before}{key.other}\r") == from_list("{before}{key.usual}\r")
}

test "on a large terminal the game is 100 by 26 in the middle, and shrinking it loses nothing" {
  var player = Player.in_chapter(size: (120, 30))
  rows = player.press("tb\rstrike").split('\n').list()
  expect rows[..2].all(row => row.is_blank()) and rows[28..].all(row => row.is_blank())
  expect rows[2].contains("Tuning Up") and rows[27].contains("escape chapters")

  margin = " ".repeat(10)
  expect rows.all(row => row.is_blank() or (row.starts_with(margin) and row.char_count() <= 110))
  expect rows[4].starts_with("{margin}│") and rows[4].ends_with("│") and rows[4].char_count() == 110

  player.session.resize((80, 24))
  screen = player.frame().text()
  expect screen == screen_after("tb\rstrike")
  expect screen.contains("You whisper, “take the bow.”")
    and prompt_of(screen).starts_with("> strike ")
  expect screen.count("Wish:") == 2
  expect screen.contains(
    "enter say  backspace erase  ? hint  ! story  tab journal  escape chapters"
  )
}

type Extent = Int where 0 <= it <= 130

test "any keys can be pressed on a terminal of any size" (
  columns: Extent,
  rows: Extent,
  choices: List<u8>,
) {
  keys = "\r\r\rtsbpcux?!\x7f\x1bé7 \t".char_list()
  var player = Player.at_list([tuning.chapter], (columns, rows))
  for key in chosen_from(keys, choices) { player.send("{key}") }
  _ = player.frame()
  expect not player.session.has_quit()
}
