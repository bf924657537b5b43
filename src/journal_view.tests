import ./app { App }
import ./book
import ./chapters/fog
import ./chapters/tuning
import ./model
import ./night { Chapter }
import ./testing/keystrokes { keys_for, two_star_win, wake_ivo }
import ./view

const down = "\x1b[B"
const up = "\x1b[A"
const page_down = "\x1b[6~"
const page_up = "\x1b[5~"

fn press(edit session: ui.Session, edit app: App, keys: Str) -> Text {
  session.send_keys(keys, uses_alt: false)
  session.render((edit provider) => with ui.View = edit provider { view.show(edit app) }).text()
}

fn screen_after(keys: Str, chapter: Chapter = tuning.chapter, size: (Int, Int) = (80, 24)) -> Text {
  var app = App([chapter]), session = ui.Session.new(size)
  press(edit session, edit app, "\r{keys}")
}

// Returns the rows that have words in them, with single spaces and no scroll bar.
fn rows_of(screen: Str) -> List<Text> {
  plain = screen.replace("┃", "").replace("│", "")
  plain.lines().map(row => row.words().list().join(" ")).filter(row => not row.is_empty())
}

// On 100 columns, each of these stories is one row. This leaves out the key help.
fn journal_after(keys: Str, chapter: Chapter = tuning.chapter) -> List<Text> {
  var rows = rows_of(screen_after("{keys}\t", chapter, (100, 26)))
  _ = rows.pop()
  rows
}

test "the key help offers the journal, and is never cut short" {
  screen = screen_after(each("", "t", "?", "?\x7f", "!", "!\x7fc", wake_ivo, two_star_win))
  expect screen.lines()[23].trim().ends_with("tab journal  escape chapters")
}

test "a suggestion, or a line that wasn't said, adds nothing" {
  expect journal_after(each("?", "tb", "take the box\r"))
    == ["Tuning Up · dream journal 0 of 13 stories", "My route", "What I have tried"]
}

test "undo and starting over change the route, and nothing else" {
  (keys, steps) = each(("", 2), ("u", 1), ("uu", 0), ("x", 0), ("xu", 2), ("xtb\r", 1))
  top: List<Text> = [
    "Tuning Up · dream journal 3 of 13 stories",
    "My route",
    "1. take the bow",
    "2. take the chord (Ivo stirred)",
  ]
  tried: List<Text> = [
    "What I have tried",
    "take the bow",
    "Mara's ship: She takes her place in the bow, and finds the seam that is weeping.",
    "Ivo's hall: He picks up the bow. It weighs about as much as a held breath.",
    "take the chord",
    "Mara's ship: She lifts the cord from its peg. It smells of her grandfather's shed.",
    "Ivo's hall: Nothing yet",
  ]
  expect journal_after("tb\rtc\r{keys}") == top[..2 + steps] + tried
}

test "the route says who woke, and words after the ending add nothing" {
  expect journal_after("sc\r{wake_ivo}{each("", "tb\r")}") == [
    "Tuning Up · dream journal 1 of 13 stories",
    "My route",
    "1. strike the chord",
    "2. strike the bow (Ivo stirred)",
    "3. strike the bow (Ivo stirred)",
    "4. strike the bow (Ivo woke)",
    "What I have tried",
    "strike the bow",
    "Mara's ship: She thumps the planks. Something large and polite thumps back.",
    "Ivo's hall: Nothing yet",
    "strike the chord",
    "Mara's ship: Nothing yet",
    "Ivo's hall: Nothing yet",
  ]
}

test "commands are in the chapter's order, and a story that was told twice is there once" {
  expect journal_after("sb\r", fog.chapter).has("1. sound the bar (Mara stirred)")
  rows = journal_after("sb\rutl\rsb\ru", fog.chapter)
  expect rows[0].ends_with(" 4 of 16 stories")
  expect rows.filter(row => row is "take the lead" | "sound the bar")
    == ["take the lead", "sound the bar"]
  expect rows.count(row => row.starts_with("Ivo's hall: He rings the bell")) == 1
}

// The hall's two stories for this command are written in the other order.
test "a dream's stories for a command are in the order that they were found" {
  rows = rows_of(screen_after("{two_star_win}x\t")).filter(row => row.starts_with("Ivo's"))
  expect rows[0].contains("He picks up the bow") and rows[1].contains("He bends from the waist")
}

test "the game's keys do nothing in the journal, and closing it leaves everything as it was" {
  before = each("tb\rstrike", "tb\rsp", "tb\r?", "tb\rz\r", wake_ivo, two_star_win)
  ignored = each("ux?\x7f\r", "\r", "tcq", "!")
  expect screen_after("{before}\t{ignored}") == screen_after("{before}\t")
  expect screen_after("{before}\t{ignored}{each("\t", "\x1b")}") == screen_after(before)
}

test "the journal scrolls both ways, and opens at the top each time" {
  opened = "{two_star_win}\t"
  (on, back) = each((down, up), (page_down, page_up))
  expect screen_after("{opened}{on}") != screen_after(opened)
  expect screen_after("{opened}{on}{back}") == screen_after(opened)

  var app = App([tuning.chapter]), session = ui.Session.new((80, 24))
  _ = press(edit session, edit app, "\r{opened}{on}")
  expect press(edit session, edit app, "\t\t") == screen_after(opened)
}

// Returns keys that find each of a chapter's stories, and start over after each.
fn keys_to_every_story(chapter: Chapter) -> Text {
  var keys = "", found = Set<Text>()
  for node in model.reachable(chapter) {
    for command, _ in node.exits {
      for meant in model.meanings(chapter, node.position, command) {
        if meant is some(meaning) and found.add(meaning.story) {
          keys.add("{keys_for(node.path + [command])}x")
        }
      }
    }
  }

  keys
}

test "with every story found, scrolling shows each one whole on 80 by 24, beside its teller" {
  set_time_limit(120s)
  chapter = book.chapters[each(0..book.chapters.size)]
  var app = App([chapter]), session = ui.Session.new((80, 24)), seen = List<Text>()
  var screen = press(edit session, edit app, "\r{keys_to_every_story(chapter)}\t")
  while seen.last() != screen {
    seen.push(screen)
    screen = press(edit session, edit app, down)
  }

  words = rows_of(seen.join("\n")).join(" ")
  expect chapter.ship.meanings.all(meaning => words.contains("Mara's ship: {meaning.story}"))
  expect chapter.hall.meanings.all(meaning => words.contains("Ivo's hall: {meaning.story}"))

  // The page keys skip no row.
  var pages = press(edit session, edit app, "\t\t")
  for _ in 0..6 { pages.add("\n{press(edit session, edit app, page_down)}") }
  expect Set.of(rows_of(pages)) == Set.of(rows_of(seen.join("\n")))
}
