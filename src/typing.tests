// Typing a line during play, and saying it.
import ./book
import ./chapters/fog
import ./chapters/organ
import ./chapters/tuning
import ./game { Game }
import ./model
import ./testing/player { Player, game_after, prompt_after, screen_after }

test "two letters make a command, which is shown in full, and nothing happens until Enter" {
  expect prompt_after("") == "> …   Type a verb and a noun, in full or by first letters."
  expect prompt_after("t") == "> t   Type a noun, in full or by its first letter."
  expect prompt_after("TB") == "> TB → take the bow   Press Enter to say it."
  expect prompt_after("take the bow") == "> take the bow   Press Enter to say it."
  expect screen_after("tb").contains("lying across a chair")
  expect game_after("t\r") == Game(tuning.chapter)
}

test "either spelling will do, and capitals and extra spaces don't matter" {
  line = each("raise the key", "raise the quay", " RAISE  Quay ", "r the k", "r k", "rk", "rq")
  expect screen_after("{line}\r", organ.chapter).contains("You whisper, “raise the key.”")
}

test "a command that's typed in full is whispered as typed, and is one turn" {
  var keys = ""
  for line in ["take the lead", "sound the bar", "clear the horn"] {
    keys.add("{line}\r")
    expect screen_after(keys, fog.chapter).contains("You whisper, “{line}.”")
  }

  screen = screen_after(keys, fog.chapter)
  expect screen.count("fast asleep") == 2
  expect screen.contains("lead   swinging from Mara's hand")
  expect screen.contains("bar    ahead, with a deep channel")
  expect screen.contains("horn   ready to call the pilot")
  expect screen_after("{keys}uu", fog.chapter) == screen_after("tl\r", fog.chapter)
  expect screen_after("{keys}uuu", fog.chapter) == screen_after("", fog.chapter)
}

// These two begin a turn into the chapter, so that an undo or a fresh start would show.
test "every way to type a command says that command, and does nothing else" {
  set_time_limit(120s)
  chapter = book.chapters[each(0..book.chapters.size)]
  before = game_after("?\r", chapter)
  for (line, command) in model.spellings(chapter) {
    var expected = copy before
    expected.say(command)
    var player = Player.in_chapter(chapter)
    expect player.press("?\r{line}\r").contains("You whisper, “{command}.”")
    expect player.play().game == expected
  }
}

const slips = "tTsbBhkqeouUxzé   ".char_list()
const shortcuts_and_space = ascii_set("ux ")

type Typo = add(at: u8, slip: u8) | leave_out(at: u8) | capitalize(at: u8)
type Typos = List<Typo> where it.size <= 3

fn mistyped(line: Str, typos: Typos) -> Text {
  var keys = line.char_list().map(key => "{key}") + [""]
  for typo in typos {
    match typo {
      :add(at, slip) => keys.insert(at % keys.size, "{slips[slip % slips.size]}")
      :leave_out(at) => keys[at % keys.size] = ""
      :capitalize(at) => keys[at % keys.size] = keys[at % keys.size].upper_ascii()
    }
  }

  keys.join("")
}

test "a line with typos says the command that it spells, or else says nothing" (
  number: u8,
  choice: u16,
  typos: Typos,
) {
  set_time_limit(120s)
  chapter = book.chapters[number % book.chapters.size]
  spellings = model.spellings(chapter)
  line = mistyped(spellings[choice % spellings.size].0, typos)
  var expected = game_after("?\r", chapter)

  // Until something has been typed, u and x are shortcuts.
  keys = line.lower_ascii()
  start = keys.skip(0, shortcuts_and_space)
  for key in keys[..start].chars {
    if key == 'u' { expected.undo() }
    if key == 'x' { expected.start_over() }
  }

  tidied = keys[start..].words().list().join(" ")
  if spellings.first_where(one => one.0 == tidied) is some((_, command)) { expected.say(command) }
  expect game_after("?\r{line}\r", chapter) == expected
}

test "digits and punctuation are ignored" {
  expect screen_after("7take the bow.") == screen_after("take the bow")
}

test "! and ? after a command are punctuation" {
  line = each("strike the pitch!", "strike the pitch?", "strike pitch ?!", "sp!")
  screen = screen_after("{line}\r")
  expect screen.contains("You whisper, “strike the pitch.”") and screen.count("fast asleep") == 2
}

const marks = "!\"#$%&'()*+,-./:;<=>?@[\\]^_`\{|}~¡¿…”！ ".char_list()

test "a whole command is said, whatever punctuation follows it" (
  number: u8,
  choice: u16,
  start: u8,
) {
  set_time_limit(120s)
  chapter = book.chapters[number % book.chapters.size]
  spellings = model.spellings(chapter)
  (line, command) = spellings[choice % spellings.size]
  var expected = game_after("?\r", chapter)
  expected.say(command)

  // Every mark is typed, and any of them may come first.
  first = start % marks.size
  punctuation = (marks[first..] + marks[..first]).map(mark => "{mark}").join("")
  expect game_after("?\r{line}{punctuation}\r", chapter) == expected
}

test "u and x are letters, unless nothing has been typed" {
  key = each("u", "x", "U", "X")
  expect prompt_after("tb\rt{key}").starts_with("> t{key} ")
  expect game_after("tb\rt{key}") == game_after("tb\r")

  untyped = each(" ", "t\x7f", "?", "? ", "take?", "?\x7f", "?\x7f ", "?\x7fp\x7f")
  expect screen_after("tb\r{untyped}{key}") == screen_after("")
  expect screen_after("?{key}") == screen_after("")
}

test "Backspace erases a letter or a space" {
  expect screen_after("tb\x7f") == screen_after("t")
  expect screen_after("take é\x7f\x7f") == screen_after("take")
  expect screen_after("tb\x7f\x7f\x7f") == screen_after("")
}

test "Backspace erases on a terminal that sends it as Ctrl-H" {
  expect screen_after("tb\x08") == screen_after("t")
}

test "Enter and a space do nothing on an empty line" {
  before = each("tb\r", "sb\rsb\r?")
  expect screen_after("{before}{each("\r", " ")}") == screen_after(before)
}

test "a line that isn't a command stays, and a notice says which word is unknown or missing" {
  (line, notice) = each(
    ("hit the bar", "“hit” isn't a verb here."),
    ("tak the bar", "“tak” isn't a verb here."),
    ("z", "“z” isn't a verb here."),
    ("é", "“é” isn't a verb here."),
    ("tb now", "“tb” isn't a verb here."),
    ("the bar", "The verb is missing."),
    ("take the box", "“box” isn't a noun here."),
    ("take the the bar", "“the” isn't a noun here."),
    ("tz", "“z” isn't a noun here."),
    ("sound", "The noun is missing."),
    ("take the", "The noun is missing."),
    ("take the lead now", "“now” can't follow the noun."),
  )
  expect prompt_after("tl\r{line}\r", fog.chapter) == "> {line}   {notice}"
  expect game_after("tl\r{line}\r", fog.chapter) == game_after("tl\r", fog.chapter)
}

test "a line that was refused can be corrected" {
  refused = "tl\rtake the box\r"
  expect not prompt_after("{refused}{each("\x7f", "y")}", fog.chapter).contains("isn't")
  expect screen_after("{refused}\x7f\x7far\r", fog.chapter).contains("You whisper, “take the bar.”")
}

test "a line is shown whole if it fits, and otherwise shows its end" {
  fitting = "{"a".repeat(73)}end"
  expect prompt_after(fitting) == "> {fitting}"
  expect prompt_after("{fitting}s") == "> …{"a".repeat(71)}ends"
  expect prompt_after("take{" ".repeat(100)}bow").ends_with(" bow → take the bow")
}

test "a notice fits beside the end of a long line" {
  word = "{each("a", "語").repeat(each(20, 45, 100))}end"
  (start, complaint) = each(
    ("", "isn't a verb here."),
    ("take the ", "isn't a noun here."),
    ("take the bow ", "can't follow the noun."),
  )
  prompt = prompt_after("{start}{word}\r")
  expect prompt.contains("end   “{word.first_bytes(12)}") and prompt.ends_with("” {complaint}")
}
