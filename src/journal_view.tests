import ./book
import ./chapters/fog
import ./chapters/tuning
import ./model
import ./night { Chapter }
import ./testing/keystrokes { down, keys_for, page_down, page_up, two_star_win, up, wake_ivo }
import ./testing/player { Player, frame_after, key_help_after, screen_after }

// Returns the rows that have words in them, with single spaces and no scroll bar.
fn rows_of(screen: Str) -> List<Text> {
  plain = screen.replace("┃", "").replace("│", "")
  plain.lines().map(row => row.words().list().join(" ")).filter(row => not row.is_empty())
}

// On 100 columns, each of these stories is one row. This leaves out the key help.
fn journal_after(keys: Str, chapter: Chapter = tuning.chapter) -> List<Text> {
  var rows = rows_of(frame_after("{keys}\t", chapter, (100, 26)).text())
  _ = rows.pop()
  rows
}

test "the key help offers the journal, and is never cut short" {
  keys = each("", "t", "?", "?\x7f", "!", "!\x7fc", wake_ivo, two_star_win)
  expect key_help_after(keys).ends_with("tab journal  escape chapters")
}

test "a suggestion, or a line that wasn't said, adds nothing" {
  expect journal_after(each("?", "tb", "take the box\r"))
    == ["Tuning Up · dream journal 0 of 13 stories", "My route", "What I have tried"]
}

test "undo and starting over change the route, and nothing else" {
  (keys, steps) = each(("", 2), ("u", 1), ("uu", 0), ("x", 0), ("xu", 2), ("xtb\r", 1))
  top: List<Text> = [
    "Tuning Up · dream journal 3 of 13 stories",
    "My route",
    "1. take the bow",
    "2. take the chord (Ivo stirred)",
  ]
  tried: List<Text> = [
    "What I have tried",
    "take the bow",
    "Mara's ship: She takes her place in the bow, and finds the seam that is weeping.",
    "Ivo's hall: He picks up the bow. It weighs about as much as a held breath.",
    "take the chord",
    "Mara's ship: She lifts the cord from its peg. It smells of her grandfather's shed.",
    "Ivo's hall: Nothing yet",
  ]
  expect journal_after("tb\rtc\r{keys}") == top[..2 + steps] + tried
}

test "the route says who woke, and words after the ending add nothing" {
  expect journal_after("sc\r{wake_ivo}{each("", "tb\r")}") == [
    "Tuning Up · dream journal 1 of 13 stories",
    "My route",
    "1. strike the chord",
    "2. strike the bow (Ivo stirred)",
    "3. strike the bow (Ivo stirred)",
    "4. strike the bow (Ivo woke)",
    "What I have tried",
    "strike the bow",
    "Mara's ship: She thumps the planks. Something large and polite thumps back.",
    "Ivo's hall: Nothing yet",
    "strike the chord",
    "Mara's ship: Nothing yet",
    "Ivo's hall: Nothing yet",
  ]
}

test "commands are in the chapter's order, and a story that was told twice is there once" {
  expect journal_after("sb\r", fog.chapter).has("1. sound the bar (Mara stirred)")
  rows = journal_after("sb\rutl\rsb\ru", fog.chapter)
  expect rows[0].ends_with(" 4 of 16 stories")
  expect rows.filter(row => row is "take the lead" | "sound the bar")
    == ["take the lead", "sound the bar"]
  expect rows.count(row => row.starts_with("Ivo's hall: He rings the bell")) == 1
}

// The hall's two stories for this command are written in the other order.
test "a dream's stories for a command are in the order that they were found" {
  rows = rows_of(screen_after("{two_star_win}x\t")).filter(row => row.starts_with("Ivo's"))
  expect rows[0].contains("He picks up the bow") and rows[1].contains("He bends from the waist")
}

test "the game's keys do nothing in the journal, and closing it leaves everything as it was" {
  before = each("tb\rstrike", "tb\rsp", "tb\r?", "tb\rz\r", wake_ivo, two_star_win)
  ignored = each("ux?\x7f\r", "\r", "tcq", "!")
  expect screen_after("{before}\t{ignored}") == screen_after("{before}\t")
  expect screen_after("{before}\t{ignored}{each("\t", "\x1b")}") == screen_after(before)
}

test "the journal scrolls both ways, and opens at the top each time" {
  opened = "{two_star_win}\t"
  (on, back) = each((down, up), (page_down, page_up))
  expect screen_after("{opened}{on}") != screen_after(opened)
  expect screen_after("{opened}{on}{back}") == screen_after(opened)

  var player = Player.in_chapter()
  _ = player.press("\r{opened}{on}")
  expect player.press("\t\t") == screen_after(opened)
}

// Returns keys that find each of a chapter's stories, and start over after each.
fn keys_to_every_story(chapter: Chapter) -> Text {
  var keys = "", found = Set<Text>()
  for node in model.reachable(chapter) {
    for command, _ in node.exits {
      for meant in model.meanings(chapter, node.position, command) {
        if meant is some(meaning) and found.add(meaning.story) {
          keys.add("{keys_for(node.path + [command])}x")
        }
      }
    }
  }

  keys
}

test "with every story found, scrolling shows each one whole on 80 by 24, beside its teller" {
  set_time_limit(120s)
  chapter = book.chapters[each(0..book.chapters.size)]
  var player = Player.in_chapter(chapter), seen = List<Text>()
  var screen = player.press("\r{keys_to_every_story(chapter)}\t")
  while seen.last() != screen {
    seen.push(screen)
    screen = player.press(down)
  }

  words = rows_of(seen.join("\n")).join(" ")
  expect chapter.ship.meanings.all(meaning => words.contains("Mara's ship: {meaning.story}"))
  expect chapter.hall.meanings.all(meaning => words.contains("Ivo's hall: {meaning.story}"))

  // The page keys skip no row.
  var pages = player.press("\t\t")
  for _ in 0..6 { pages.add("\n{player.press(page_down)}") }
  expect Set.of(rows_of(pages)) == Set.of(rows_of(seen.join("\n")))
}
