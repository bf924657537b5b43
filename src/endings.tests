// What the screen shows once a chapter has ended, and what typing and Enter do then.
import server/scenarios { read_file }
import ./book
import ./chapters/organ
import ./chapters/tuning
import ./main
import ./model
import ./night { Chapter, Outcome }
import ./testing/choices { Choices, chosen_from }
import ./testing/keystrokes { down, keys_to, two_star_win, up, wake_ivo }
import ./testing/machine { press, start_game }
import ./testing/player {
  Player, above_key_help, game_after, key_help_after, prompt_after, screen_after,
}

test "a win says whether there's a quieter way" {
  expect screen_after(two_star_win).contains("1 stir. There's no quieter way.")
  expect screen_after("sb\r{two_star_win}").contains("2 stirs. It can be done with 1.")
  expect screen_after("sb\r{two_star_win}\x1b").contains("★ at peace")
}

test "after a win, Enter goes on to the next chapter, and after the last one to the list" {
  var player = Player.at_list([tuning.chapter, Chapter { ..tuning.chapter, title: "Encore" }])
  expect player.press("\r{two_star_win}").contains("just like applause")
  expect player.press("\r").contains("Encore ·")
  expect player.press("{two_star_win}\r").count("★★ perfect peace") == 2
}

test "the Enter that goes on doesn't also say a command that was left waiting" {
  var player = Player.at_list()
  waiting = player.press("{down}\rsb")
  expect player.press("\x1b\r") == waiting
  expect player.press("\x1b{up}\r{two_star_win}\r") == waiting
}

test "a chapter that has ended takes no more words, and only a win goes on" {
  expect screen_after("{wake_ivo}tb\r") == screen_after(wake_ivo)
  expect screen_after("{two_star_win}tb?\x7f\x7f") == screen_after(two_star_win)
}

// After a win, Enter leads to the list, and it takes another to come back.
fn enter_and_stay(ending: Outcome) -> Str {
  if ending is :at_peace { "\r\r" } else { "\r" }
}

test "a command that's typed after a chapter has ended changes nothing" {
  set_time_limit(120s)
  chapter = book.chapters[each(0..book.chapters.size)]
  ending = each(Outcome.woken, :at_peace)
  var player = Player.in_chapter(chapter)
  screen = player.press(keys_to(ending, chapter))
  ended = player.play().game
  expect ended.outcome() == ending

  enter = enter_and_stay(ending)
  for (line, _) in model.spellings(chapter) {
    expect player.press("{line}{enter}{line.upper_ascii()}{enter}") == screen
    expect player.play().game == ended
  }
}

test "after an ending, u and x work only when nothing is typed" {
  ending = each(Outcome.woken, :at_peace)
  ended = keys_to(ending, organ.chapter)
  key = each("u", "x")
  for untyped in [" ", "7", "so{enter_and_stay(ending)}", "so\x7f\x7f"] {
    expect screen_after("{ended}{untyped}{key}", organ.chapter)
      == screen_after("{ended}{key}", organ.chapter)
  }

  for typed in ["z", "tb", "sound", "so ", "so\x7f", "sp\x7found"] {
    expect game_after("{ended}{typed}{key}", organ.chapter) == game_after(ended, organ.chapter)
  }
}

test "after a waking, u is a letter until what was typed is gone" {
  typed = "{wake_ivo}zu"
  screen = screen_after(typed)
  expect screen.contains("Ivo sits up in the dark") and screen.contains("> zu")
  expect key_help_after(typed) == "backspace erase  ? hint  tab journal  escape chapters"

  undone = screen_after("{typed}{each("\x7f\x7f", "\r")}u")
  expect undone == screen_after("sb\rsb\r") and undone.contains("●●○")
}

test "after a win, the key help has Backspace in place of u and x while something is typed" {
  expect key_help_after("{two_star_win}n")
    == "enter go on  backspace erase  tab journal  escape chapters"
  expect key_help_after("{two_star_win}n\x7f")
    == "enter go on  u undo  x start over  tab journal  escape chapters"
}

test "a line shows its end beside every ending, and hides nothing" {
  set_time_limit(120s)
  chapter = book.chapters[each(0..book.chapters.size)]
  ended = keys_to(each(Outcome.woken, :at_peace), chapter)
  for keys in [ended, "{ended}?"] {
    before = above_key_help(screen_after(keys, chapter))
    for start in ["", "a".repeat(100), "語".repeat(100)] {
      after = above_key_help(screen_after("{keys}{start}end", chapter))
      expect after.starts_with(before) and after.ends_with("end")
    }
  }
}

const letters = "abcdefghijklmnopqrstuvwxyzUXé語 ".char_list().map(key => "{key}")

// These keys lead at least a turn into the first chapter, so an undo or a fresh start would show.
table tuning_keys(outcome: Outcome) -> Str {
  :dreaming => "tb\r"
  :at_peace => two_star_win
  :woken    => wake_ivo
}

test "a letter that follows another only adds to the line, which shows" (
  outcome: Outcome,
  choices: Choices,
) {
  set_time_limit(120s)
  (keys, line) = (tuning_keys(outcome), "n{chosen_from(letters, choices).join("")}ux")
  expect game_after("{keys}{line}") == game_after(keys)
  expect prompt_after("{keys}{line}").contains(line.last_bytes(30))
}

test "a word that's typed after a win shows, and leaves the win and the save alone" with scenarios {
  scenarios.run(main.main, autostart: false, () => {
    game = start_game()
    _ = press(game, "\r{two_star_win}")
    before = read_file("night")
    word = each("next", "exit", "quit")
    screen = press(game, word)
    expect read_file("night") == before
    expect screen.contains("The sea hushes") and screen.contains("breathe out at the same time.")
    expect screen.contains("★★ 1 stir. There's no quieter way.   > {word}")

    expect press(game, "\r").contains("Clearing the Bar ·")
    back = press(game, "\x1b{up}\r")
    expect back.contains("just like applause") and not back.contains(word)
    undone = press(game, "u")
    expect undone.contains("“strike the chord.”") and undone.contains("> …")
  })
}
