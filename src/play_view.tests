import ./book
import ./chapters/fog
import ./chapters/organ
import ./chapters/tuning
import ./model
import ./night { Chapter, Outcome }
import ./testing/keystrokes { initials, keys_to, two_star_win, wake_ivo }
import ./testing/player { Player, play_after, prompt_after, prompt_of, screen_after }

test "! still asks after part of a command, but not once a typed noun finishes its suggestion" {
  expect prompt_after("strike the!").starts_with("> take the bow   ")
  expect screen_after("strike the!\x7fchord!\r").contains("You whisper, “take the chord.”")
}

test "a suggestion replaces the line, and a letter that's typed over it begins a new one" {
  expect screen_after("strike the?") == screen_after("?")
  expect screen_after("? ") == screen_after("?")
  expect screen_after("?s") == screen_after("s")
  expect screen_after("?strike the bow\r").contains("You whisper, “strike the bow.”")
}

test "Backspace erases a suggestion a word at a time, and another noun can follow its verb" {
  expect prompt_after("?\x7f").starts_with("> take the … ")
  expect prompt_after("?\x7f\r") == "> take the …   The noun is missing."
  expect screen_after("?\x7f\x7f") == screen_after("")
  expect screen_after("?\x7fp\x7f") == screen_after("?\x7f")
  expect screen_after("?\x7f{each("p", "pitch")}\r") == screen_after("tp\r")
}

test "the same words do different things on the two halves" {
  expect screen_after("tb\r")
    .lines()
    .any(
      line => line.contains("She takes her place in the bow")
        and line.contains("He picks up the bow")
    )
}

test "a sleeper who is left out is shown stirring, and why" {
  screen = screen_after("sb\r")
  expect screen.contains("Not while the bow is lying") and screen.contains("Left out, Ivo stirs.")
  expect screen_after(wake_ivo).contains("Ivo sits up in the dark")
}

test "undo brings back the whole screen" {
  expect screen_after("tb\rtc\ru") == screen_after("tb\r")
  expect screen_after("{wake_ivo}uuuu") == screen_after("")
  expect screen_after("tc\rx") == screen_after("")
  expect screen_after("tc\rxu") == screen_after("tc\r")
}

test "? fills in a command, or says how far to undo" {
  expect screen_after("?").contains("> take the bow")
  expect screen_after("?\r".repeat(6)).count("This dream is at peace.") == 2
  expect screen_after("sb\rsb\r?").contains("Undo 1 turn.")
  expect screen_after("{wake_ivo}?").contains("Undo 2 turns.")
}

// Follows story hints, and returns the initials of the commands that were said.
fn follow_story_hints(edit player: Player, count: Int) -> Text {
  var said = List<Text>()
  for _ in 0..count {
    _ = player.press("!\r")
    heard = player.play().game.now.heard else panic("a command was suggested")
    said.push(initials(heard.command))
  }

  said.join(" ")
}

fn tally_after(keys: Str) -> Text { play_after(keys).journal.tally(tuning.chapter) }

test "seven story hints win the first chapter, and find all of its stories" {
  expect prompt_after("!") == "> take the bow   Try this. Press Enter to say it."
  expect tally_after("!") == "0 of 13"

  var player = Player.in_chapter()
  expect follow_story_hints(edit player, 7) == "tb tc sb sp tp sc tb"
  expect player.play().game.stars() == 2
    and player.play().journal.tally(tuning.chapter) == "13 of 13"

  won = "!\r".repeat(7)
  expect screen_after("{won}!") == screen_after(won)
  expect prompt_after("{won}x{each("", "take", "?")}!") == "> …   You have found every story here."
}

test "after a win, ! leads to the stories that ? passed by" {
  var keys = "{two_star_win}x?"
  expect prompt_after(keys) == "> take the bow   Last time: both obeyed."

  for (prompt, tally) in [
    ("> strike the bow   Try this. Press Enter to say it.", "12 of 13"),
    ("> take the bow   Last time: both obeyed.", "12 of 13"),
    ("> strike the bow   Try this. Press Enter to say it.", "13 of 13"),
  ] {
    expect prompt_after("{keys}!") == prompt
    keys.add("!\r")
    expect tally_after(keys) == tally
  }
}

test "! says to start over when the missing story has been left behind" {
  keys = "tl sb cb ch rw sh cb xtl sb cb ch rl rw sh tw take!".replace(" ", "\r")
  var player = Player.in_chapter(fog.chapter)
  screen = player.press(keys)
  expect prompt_of(screen) == "> …   No new story this way. Start over with x."
  expect player.play().journal.tally(fog.chapter) == "15 of 16"

  player.send("x")
  expect follow_story_hints(edit player, 2) == "ch sh"
  expect player.play().journal.tally(fog.chapter) == "16 of 16"
}

test "a suggestion from ! takes every key as one from ? does" {
  keys = each("\r", " ", "s", "u", "x", "\x7f", "\x7f\r", "\x7f\x7f", "\x7fp\r", "?", "!")
  expect screen_after("sc\rstrike!{keys}") == screen_after("sc\rstrike?{keys}")
}

test "! does nothing once the chapter has ended" {
  ended = keys_to(each(Outcome.woken, :at_peace), organ.chapter)
  (before, after) = each(("", ""), ("?", ""), ("so", "u"))
  expect screen_after("{ended}{before}!{after}", organ.chapter)
    == screen_after("{ended}{before}{after}", organ.chapter)
}

test "a reminder needs every thing in both dreams to be as it was" {
  expect prompt_after("sb\rusb", fog.chapter) == "> sb → sound the bar   Last time: Mara stirred."
  changed = "sb\rusb\x7f\x7ftl\rsb"
  expect prompt_after(changed, fog.chapter) == "> sb → sound the bar   Press Enter to say it."
  expect prompt_after("{changed}\rusound the bar", fog.chapter)
    == "> sound the bar   Last time: both obeyed."

  // In each of these, just one dream has changed.
  expect not prompt_after("sb\rsb", fog.chapter).contains("Last time")
  expect not prompt_after("sc\rtc\rsc").contains("Last time")
}

test "a reminder ignores the meters, and counts waking as stirring" {
  expect prompt_after("sc\rsb\rsc") == "> sc → strike the chord   Last time: nothing happened."
  expect prompt_after("sc\rsb\rsb") == "> sb → strike the bow   Last time: Ivo stirred."
  expect prompt_after("sb\rsb\rtc\rxtc") == "> tc → take the chord   Last time: Ivo stirred."
}

test "a suggestion has its reminder, and a line that was refused has its notice" {
  expect prompt_after("?") == "> take the bow   Try this. Press Enter to say it."
  expect prompt_after("tb\ru?") == "> take the bow   Last time: both obeyed."
  expect prompt_after("tb\rut b z\r") == "> t b z   “z” can't follow the noun."
}

test "a reminder stays in sight beside a long line" {
  prompt = prompt_after("sc\rstrike{" ".repeat(each(1..100))}chord")
  expect prompt.ends_with(" chord → strike the chord   Last time: nothing happened.")
}

type Step = say(u8) | follow_hint | follow_story_hint | undo | start_over
type Steps = List<Step> where it.size <= 30

// Takes the steps, and undoes until there's a prompt. Returns each command that was heard.
fn take_steps(edit player: Player, steps: Steps) -> List<model.Said> {
  commands = player.play().game.chapter.commands()
  var history = List<model.Said>()
  for step in steps {
    (before, turns) =
      (model.position_of(player.play().game.now.night), player.play().game.past.size)
    _ = player.press(match step {
      :say(choice) => "{commands[choice % commands.size]}\r"
      :follow_hint => "?\r"
      :follow_story_hint => "!\r"
      :undo => "u"
      :start_over => "x"
    })

    // A step's Enter leaves a chapter that has been won.
    if player.app.screen is :contents { _ = player.press("\r") }
    if player.play().game.past.size > turns and player.play().game.now.heard is some(heard) {
      history.push(model.Said { before, command: heard.command })
    }
  }

  _ = player.press("u")
  while not player.play().has_prompt() { _ = player.press("u") }
  history
}

test "after any play, the reminders and the stories are the model's" (number: u8, steps: Steps) {
  set_time_limit(120s)
  chapter = book.chapters[number % book.chapters.size]
  commands = chapter.commands()
  var player = Player.in_chapter(chapter)
  history = take_steps(edit player, steps)
  now = model.position_of(player.play().game.now.night)
  for command in commands {
    prompt = prompt_of(player.press("\x7f\x7f{initials(command)}"))
    reminder = prompt.cut_text("Last time: ").1.map(rest => "{rest.trim()}")
    expect reminder == model.reminder(chapter, history, now, command)
    expect player.play().journal.tried.has(command) == history.any(said => said.command == command)
    for side, stories in [player.play().journal.ship, player.play().journal.hall] {
      told = stories.filter(story => story.command == command).map(story => story.text)
      expect told == model.stories_told(chapter, history, side, command)
    }
  }
}

// Follows story hints to the end, and starts over only when told to, or after a win.
fn expect_hints_find_every_story(chapter: Chapter, steps: Steps) {
  var player = Player.in_chapter(chapter), found = Set<model.Told>()
  for said in take_steps(edit player, steps) {
    found.extend(model.told_by(chapter, said.before, said.command))
  }

  // To ask twice in one night with the same stories would be to go around in circles.
  var asked = Set<(model.Position, Size)>()
  loop {
    before = model.position_of(player.play().game.now.night)
    expect asked.add((before, found.size))
    screen = player.press("!")
    if screen.contains("You have found every story here.") { break }
    if player.play().has_prompt() { expect found != model.every_story(chapter) }

    starts_over = not player.play().has_prompt() or screen.contains("Start over with x.")
    _ = player.press(if starts_over { "x" } else { "\r" })
    expect player.play().game.outcome() != :woken
    if player.play().game.now.heard is some(heard) {
      found.extend(model.told_by(chapter, before, heard.command))
    }
  }

  expect found == model.every_story(chapter)
}

test "from a new game, story hints find every story and wake nobody" {
  expect_hints_find_every_story(book.chapters[each(0..book.chapters.size)], [])
}

test "after any play, story hints find every story and wake nobody" (number: u8, steps: Steps) {
  set_time_limit(120s)
  expect_hints_find_every_story(book.chapters[number % book.chapters.size], steps)
}

test "the pictures move as time passes, and the game doesn't" {
  var player = Player.in_chapter()
  first = player.frame().text()
  player.session.advance(beat)
  expect player.frame().text() != first and player.play() == Play(tuning.chapter)
}

test "a small terminal loses the pictures, and keeps the meters and the wishes" {
  var player = Player.in_chapter(size: each((80, 19), (60, 24)))
  screen = player.frame().text()
  expect not screen.contains("( -.- )")
  expect screen.count("fast asleep") == 2 and screen.count("Wish:") == 2
}
