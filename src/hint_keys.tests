// Asking for hints with ? and !. The searches have their own tests.
import ./book
import ./chapters/fog
import ./chapters/organ
import ./chapters/tuning
import ./model
import ./night { Chapter, Outcome }
import ./testing/keystrokes { down, initials, keys_to, two_star_win, wake_ivo }
import ./testing/player {
  Player, key_help_after, play_after, prompt_after, prompt_of, screen_after,
}
import ./testing/random_play { Steps, take_steps }

test "? fills in a command, or says how far to undo" {
  expect screen_after("?").contains("> take the bow")
  expect screen_after("?\r".repeat(6)).count("This dream is at peace.") == 2
  expect screen_after("sb\rsb\r?").contains("Undo 1 turn.")
  expect screen_after("{wake_ivo}?").contains("Undo 2 turns.")
}

test "a suggestion replaces the line, and a letter that's typed over it begins a new one" {
  expect screen_after("strike the?") == screen_after("?")
  expect screen_after("? ") == screen_after("?")
  expect screen_after("?s") == screen_after("s")
  expect screen_after("?strike the bow\r").contains("You whisper, “strike the bow.”")
}

test "Backspace erases a suggestion a word at a time, and another noun can follow its verb" {
  expect prompt_after("?\x7f").starts_with("> take the … ")
  expect prompt_after("?\x7f\r") == "> take the …   The noun is missing."
  expect screen_after("?\x7f\x7f") == screen_after("")
  expect screen_after("?\x7fp\x7f") == screen_after("?\x7f")
  expect screen_after("?\x7f{each("p", "pitch")}\r") == screen_after("tp\r")
}

test "a suggestion from ! takes every key as one from ? does" {
  keys = each("\r", " ", "s", "u", "x", "\x7f", "\x7f\r", "\x7f\x7f", "\x7fp\r", "?", "!")
  expect screen_after("sc\rstrike!{keys}") == screen_after("sc\rstrike?{keys}")
}

test "! still asks after part of a command, but not once a typed noun finishes its suggestion" {
  expect prompt_after("strike the!").starts_with("> take the bow   ")
  expect screen_after("strike the!\x7fchord!\r").contains("You whisper, “take the chord.”")
}

test "! does nothing once the chapter has ended" {
  ended = keys_to(each(Outcome.woken, :at_peace), organ.chapter)
  (before, after) = each(("", ""), ("?", ""), ("so", "u"))
  expect screen_after("{ended}{before}!{after}", organ.chapter)
    == screen_after("{ended}{before}{after}", organ.chapter)
}

test "! does nothing in the list" {
  before = each("", down, "\rstrike\x1b")
  after = each("", "\r")
  var asking = Player.at_list(), silent = Player.at_list()
  expect asking.press("{before}!{after}") == silent.press("{before}{after}")
}

test "! is ignored in the journal, and then replaces the line that was typed" {
  typed = "strike\t!\t"
  expect screen_after(typed).contains("> strike   ")
  expect key_help_after(typed)
    == "enter say  backspace erase  ? hint  ! story  tab journal  escape chapters"
  expect screen_after("{typed}!").contains("> take the bow   ")
  expect screen_after("{typed}!\x7fc\r").contains("You whisper, “take the chord.”")
}

test "the key help has ! wherever it has ?, until the chapter ends" {
  expect key_help_after(each("", "t", "!\x7fch", "sb\rsb\r?")).contains("? hint  ! story")
  expect not key_help_after(each("!", "?", "!\x7f", two_star_win)).contains("!")
  expect key_help_after(wake_ivo) == "u undo  x start over  ? hint  tab journal  escape chapters"
}

test "the key help leaves out ? and ! after a command that was typed, even in part" {
  expect key_help_after(each("sp", "strike the pitch", "!\x7fc"))
    == "enter say  backspace erase  tab journal  escape chapters"
}

// Follows story hints, and returns the initials of the commands that were said.
fn follow_story_hints(edit player: Player, count: Int) -> Text {
  var said = List<Text>()
  for _ in 0..count {
    _ = player.press("!\r")
    heard = player.play().game.now.heard else panic("a command was suggested")
    said.push(initials(heard.command))
  }

  said.join(" ")
}

fn tally_after(keys: Str) -> Text { play_after(keys).journal.tally(tuning.chapter) }

test "seven story hints win the first chapter, and find all of its stories" {
  expect prompt_after("!") == "> take the bow   Try this. Press Enter to say it."
  expect tally_after("!") == "0 of 13"

  var player = Player.in_chapter()
  expect follow_story_hints(edit player, 7) == "tb tc sb sp tp sc tb"
  expect player.play().game.stars() == 2
    and player.play().journal.tally(tuning.chapter) == "13 of 13"

  won = "!\r".repeat(7)
  expect screen_after("{won}!") == screen_after(won)
  expect prompt_after("{won}x{each("", "take", "?")}!") == "> …   You have found every story here."
}

test "after a win, ! leads to the stories that ? passed by" {
  var keys = "{two_star_win}x?"
  expect prompt_after(keys) == "> take the bow   Last time: both obeyed."

  for (prompt, tally) in [
    ("> strike the bow   Try this. Press Enter to say it.", "12 of 13"),
    ("> take the bow   Last time: both obeyed.", "12 of 13"),
    ("> strike the bow   Try this. Press Enter to say it.", "13 of 13"),
  ] {
    expect prompt_after("{keys}!") == prompt
    keys.add("!\r")
    expect tally_after(keys) == tally
  }
}

test "! says to start over when the missing story has been left behind" {
  keys = "tl sb cb ch rw sh cb xtl sb cb ch rl rw sh tw take!".replace(" ", "\r")
  var player = Player.in_chapter(fog.chapter)
  screen = player.press(keys)
  expect prompt_of(screen) == "> …   No new story this way. Start over with x."
  expect player.play().journal.tally(fog.chapter) == "15 of 16"

  player.send("x")
  expect follow_story_hints(edit player, 2) == "ch sh"
  expect player.play().journal.tally(fog.chapter) == "16 of 16"
}

// Follows story hints to the end, and starts over only when told to, or after a win.
fn expect_hints_find_every_story(chapter: Chapter, steps: Steps) {
  var player = Player.in_chapter(chapter), found = Set<model.Told>()
  for said in take_steps(edit player, steps) {
    found.extend(model.told_by(chapter, said.before, said.command))
  }

  // To ask twice in one night with the same stories would be to go around in circles.
  var asked = Set<(model.Position, Size)>()
  loop {
    before = model.position_of(player.play().game.now.night)
    expect asked.add((before, found.size))
    screen = player.press("!")
    if screen.contains("You have found every story here.") { break }
    if not player.play().game.has_ended() { expect found != model.every_story(chapter) }

    starts_over = player.play().game.has_ended() or screen.contains("Start over with x.")
    _ = player.press(if starts_over { "x" } else { "\r" })
    expect player.play().game.outcome() != :woken
    if player.play().game.now.heard is some(heard) {
      found.extend(model.told_by(chapter, before, heard.command))
    }
  }

  expect found == model.every_story(chapter)
}

test "from a new game, story hints find every story and wake nobody" {
  expect_hints_find_every_story(book.chapters[each(0..book.chapters.size)], [])
}

test "after any play, story hints find every story and wake nobody" (number: u8, steps: Steps) {
  set_time_limit(120s)
  expect_hints_find_every_story(book.chapters[number % book.chapters.size], steps)
}
