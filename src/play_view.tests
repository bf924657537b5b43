import ./book
import ./chapters/fog
import ./chapters/organ
import ./chapters/tuning
import ./model
import ./night { Chapter, Outcome }
import ./testing/keystrokes { initials, keys_to, two_star_win, wake_ivo }
import ./testing/player {
  Player, above_key_help, game_after, play_after, prompt_after, prompt_of, screen_after,
}

test "two letters make a command, which is shown in full, and nothing happens until Enter" {
  expect prompt_after("") == "> …   Type a verb and a noun, in full or by first letters."
  expect prompt_after("t") == "> t   Type a noun, in full or by its first letter."
  expect prompt_after("TB") == "> TB → take the bow   Press Enter to say it."
  expect prompt_after("take the bow") == "> take the bow   Press Enter to say it."
  expect screen_after("tb").contains("lying across a chair")
  expect game_after("t\r") == Game(tuning.chapter)
}

test "either spelling will do, and capitals and extra spaces don't matter" {
  line = each("raise the key", "raise the quay", " RAISE  Quay ", "r the k", "r k", "rk", "rq")
  expect screen_after("{line}\r", organ.chapter).contains("You whisper, “raise the key.”")
}

test "a command that's typed in full is whispered as typed, and is one turn" {
  var keys = ""
  for line in ["take the lead", "sound the bar", "clear the horn"] {
    keys.add("{line}\r")
    expect screen_after(keys, fog.chapter).contains("You whisper, “{line}.”")
  }

  screen = screen_after(keys, fog.chapter)
  expect screen.count("fast asleep") == 2
  expect screen.contains("lead   swinging from Mara's hand")
  expect screen.contains("bar    ahead, with a deep channel")
  expect screen.contains("horn   ready to call the pilot")
  expect screen_after("{keys}uu", fog.chapter) == screen_after("tl\r", fog.chapter)
  expect screen_after("{keys}uuu", fog.chapter) == screen_after("", fog.chapter)
}

// These two begin a turn into the chapter, so that an undo or a fresh start would show.
test "every way to type a command says that command, and does nothing else" {
  set_time_limit(120s)
  chapter = book.chapters[each(0..book.chapters.size)]
  before = game_after("?\r", chapter)
  for (line, command) in model.spellings(chapter) {
    var expected = copy before
    expected.say(command)
    expect game_after("?\r{line}\r", chapter) == expected
  }
}

const slips = "tTsbBhkqeouUxzé   ".char_list()
const shortcuts_and_space = ascii_set("ux ")

type Typo = add(at: u8, slip: u8) | leave_out(at: u8) | capitalize(at: u8)
type Typos = List<Typo> where it.size <= 3

fn mistyped(line: Str, typos: Typos) -> Text {
  var keys = line.char_list().map(key => "{key}") + [""]
  for typo in typos {
    match typo {
      :add(at, slip) => keys.insert(at % keys.size, "{slips[slip % slips.size]}")
      :leave_out(at) => keys[at % keys.size] = ""
      :capitalize(at) => keys[at % keys.size] = keys[at % keys.size].upper_ascii()
    }
  }

  keys.join("")
}

test "a line with typos says the command that it spells, or else says nothing" (
  number: u8,
  choice: u16,
  typos: Typos,
) {
  set_time_limit(120s)
  chapter = book.chapters[number % book.chapters.size]
  spellings = model.spellings(chapter)
  line = mistyped(spellings[choice % spellings.size].0, typos)
  var expected = game_after("?\r", chapter)

  // Until something has been typed, u and x are shortcuts.
  keys = line.lower_ascii()
  start = keys.skip(0, shortcuts_and_space)
  for key in keys[..start].chars {
    if key == 'u' { expected.undo() }
    if key == 'x' { expected.start_over() }
  }

  tidied = keys[start..].words().list().join(" ")
  if spellings.first_where(one => one.0 == tidied) is some((_, command)) { expected.say(command) }
  expect game_after("?\r{line}\r", chapter) == expected
}

const marks = "!\"#$%&'()*+,-./:;<=>?@[\\]^_`\{|}~¡¿…”！ ".char_list()

test "a whole command is said, whatever punctuation follows it" (
  number: u8,
  choice: u16,
  start: u8,
) {
  set_time_limit(120s)
  chapter = book.chapters[number % book.chapters.size]
  spellings = model.spellings(chapter)
  (line, command) = spellings[choice % spellings.size]
  var expected = game_after("?\r", chapter)
  expected.say(command)

  // Every mark is typed, and any of them may come first.
  first = start % marks.size
  punctuation = (marks[first..] + marks[..first]).map(mark => "{mark}").join("")
  expect game_after("?\r{line}{punctuation}\r", chapter) == expected
}

// After a win, Enter leads to the list, and it takes another to come back.
fn enter_and_stay(ending: Outcome) -> Str {
  if ending is :at_peace { "\r\r" } else { "\r" }
}

test "a command that's typed after a chapter has ended changes nothing" {
  set_time_limit(120s)
  chapter = book.chapters[each(0..book.chapters.size)]
  ending = each(Outcome.woken, :at_peace)
  var player = Player.in_chapter(chapter)
  screen = player.press(keys_to(ending, chapter))
  ended = player.play().game
  expect ended.outcome() == ending

  enter = enter_and_stay(ending)
  for (line, _) in model.spellings(chapter) {
    expect player.press("{line}{enter}{line.upper_ascii()}{enter}") == screen
    expect player.play().game == ended
  }
}

test "after an ending, u and x work only when nothing is typed" {
  ending = each(Outcome.woken, :at_peace)
  ended = keys_to(ending, organ.chapter)
  key = each("u", "x")
  for untyped in [" ", "7", "so{enter_and_stay(ending)}", "so\x7f\x7f"] {
    expect screen_after("{ended}{untyped}{key}", organ.chapter)
      == screen_after("{ended}{key}", organ.chapter)
  }

  for typed in ["z", "tb", "sound", "so ", "so\x7f", "sp\x7found"] {
    expect game_after("{ended}{typed}{key}", organ.chapter) == game_after(ended, organ.chapter)
  }
}

test "a line shows its end beside every ending, and hides nothing" {
  set_time_limit(120s)
  chapter = book.chapters[each(0..book.chapters.size)]
  ended = keys_to(each(Outcome.woken, :at_peace), chapter)
  for keys in [ended, "{ended}?"] {
    before = above_key_help(screen_after(keys, chapter))
    for start in ["", "a".repeat(100), "語".repeat(100)] {
      after = above_key_help(screen_after("{keys}{start}end", chapter))
      expect after.starts_with(before) and after.ends_with("end")
    }
  }
}

const letters = "abcdefghijklmnopqrstuvwxyzUXé語 ".char_list()

type Choices = List<u8> where it.size <= 30

fn drawn_from(keys: [Char], choices: Choices) -> Text {
  choices.map(choice => "{keys[choice % keys.size]}").join("")
}

// These keys lead at least a turn into the first chapter, so an undo or a fresh start would show.
table tuning_keys(outcome: Outcome) -> Str {
  :dreaming => "tb\r"
  :at_peace => two_star_win
  :woken    => wake_ivo
}

test "a letter that follows another only adds to the line, which shows" (
  outcome: Outcome,
  choices: Choices,
) {
  set_time_limit(120s)
  (keys, line) = (tuning_keys(outcome), "n{drawn_from(letters, choices)}ux")
  expect game_after("{keys}{line}") == game_after(keys)
  expect prompt_after("{keys}{line}").contains(line.last_bytes(30))
}

test "Backspace erases a letter or a space" {
  expect screen_after("tb\x7f") == screen_after("t")
  expect screen_after("take é\x7f\x7f") == screen_after("take")
  expect screen_after("tb\x7f\x7f\x7f") == screen_after("")
}

test "Backspace erases on a terminal that sends it as Ctrl-H" {
  expect screen_after("tb\x08") == screen_after("t")
}

test "a line that isn't a command stays, and a notice says which word is unknown or missing" {
  (line, notice) = each(
    ("hit the bar", "“hit” isn't a verb here."),
    ("tak the bar", "“tak” isn't a verb here."),
    ("z", "“z” isn't a verb here."),
    ("é", "“é” isn't a verb here."),
    ("tb now", "“tb” isn't a verb here."),
    ("the bar", "The verb is missing."),
    ("take the box", "“box” isn't a noun here."),
    ("take the the bar", "“the” isn't a noun here."),
    ("tz", "“z” isn't a noun here."),
    ("sound", "The noun is missing."),
    ("take the", "The noun is missing."),
    ("take the lead now", "“now” can't follow the noun."),
  )
  expect prompt_after("tl\r{line}\r", fog.chapter) == "> {line}   {notice}"
  expect game_after("tl\r{line}\r", fog.chapter) == game_after("tl\r", fog.chapter)
}

test "a line that was refused can be corrected" {
  refused = "tl\rtake the box\r"
  expect not prompt_after("{refused}{each("\x7f", "y")}", fog.chapter).contains("isn't")
  expect screen_after("{refused}\x7f\x7far\r", fog.chapter).contains("You whisper, “take the bar.”")
}

test "a line is shown whole if it fits, and otherwise shows its end" {
  fitting = "{"a".repeat(73)}end"
  expect prompt_after(fitting) == "> {fitting}"
  expect prompt_after("{fitting}s") == "> …{"a".repeat(71)}ends"
  expect prompt_after("take{" ".repeat(100)}bow").ends_with(" bow → take the bow")
}

test "a notice fits beside the end of a long line" {
  word = "{each("a", "語").repeat(each(20, 45, 100))}end"
  (start, complaint) = each(
    ("", "isn't a verb here."),
    ("take the ", "isn't a noun here."),
    ("take the bow ", "can't follow the noun."),
  )
  prompt = prompt_after("{start}{word}\r")
  expect prompt.contains("end   “{word.first_bytes(12)}") and prompt.ends_with("” {complaint}")
}

test "Enter and a space do nothing on an empty line" {
  before = each("tb\r", "sb\rsb\r?")
  expect screen_after("{before}{each("\r", " ")}") == screen_after(before)
}

test "digits and punctuation are ignored" {
  expect screen_after("7take the bow.") == screen_after("take the bow")
}

test "! and ? after a command are punctuation" {
  line = each("strike the pitch!", "strike the pitch?", "strike pitch ?!", "sp!")
  screen = screen_after("{line}\r")
  expect screen.contains("You whisper, “strike the pitch.”") and screen.count("fast asleep") == 2
}

test "! still asks after part of a command, but not once a typed noun finishes its suggestion" {
  expect prompt_after("strike the!").starts_with("> take the bow   ")
  expect screen_after("strike the!\x7fchord!\r").contains("You whisper, “take the chord.”")
}

test "u and x are letters, unless nothing has been typed" {
  key = each("u", "x", "U", "X")
  expect prompt_after("tb\rt{key}").starts_with("> t{key} ")
  expect game_after("tb\rt{key}") == game_after("tb\r")

  untyped = each(" ", "t\x7f", "?", "? ", "take?", "?\x7f", "?\x7f ", "?\x7fp\x7f")
  expect screen_after("tb\r{untyped}{key}") == screen_after("")
  expect screen_after("?{key}") == screen_after("")
}

test "a suggestion replaces the line, and a letter that's typed over it begins a new one" {
  expect screen_after("strike the?") == screen_after("?")
  expect screen_after("? ") == screen_after("?")
  expect screen_after("?s") == screen_after("s")
  expect screen_after("?strike the bow\r").contains("You whisper, “strike the bow.”")
}

test "Backspace erases a suggestion a word at a time, and another noun can follow its verb" {
  expect prompt_after("?\x7f").starts_with("> take the … ")
  expect prompt_after("?\x7f\r") == "> take the …   The noun is missing."
  expect screen_after("?\x7f\x7f") == screen_after("")
  expect screen_after("?\x7fp\x7f") == screen_after("?\x7f")
  expect screen_after("?\x7f{each("p", "pitch")}\r") == screen_after("tp\r")
}

test "the same words do different things on the two halves" {
  expect screen_after("tb\r")
    .lines()
    .any(
      line => line.contains("She takes her place in the bow")
        and line.contains("He picks up the bow")
    )
}

test "a sleeper who is left out is shown stirring, and why" {
  screen = screen_after("sb\r")
  expect screen.contains("Not while the bow is lying") and screen.contains("Left out, Ivo stirs.")
  expect screen_after(wake_ivo).contains("Ivo sits up in the dark")
}

test "undo brings back the whole screen" {
  expect screen_after("tb\rtc\ru") == screen_after("tb\r")
  expect screen_after("{wake_ivo}uuuu") == screen_after("")
  expect screen_after("tc\rx") == screen_after("")
  expect screen_after("tc\rxu") == screen_after("tc\r")
}

test "? fills in a command, or says how far to undo" {
  expect screen_after("?").contains("> take the bow")
  expect screen_after("?\r".repeat(6)).count("This dream is at peace.") == 2
  expect screen_after("sb\rsb\r?").contains("Undo 1 turn.")
  expect screen_after("{wake_ivo}?").contains("Undo 2 turns.")
}

// Follows story hints, and returns the initials of the commands that were said.
fn follow_story_hints(edit player: Player, count: Int) -> Text {
  var said = List<Text>()
  for _ in 0..count {
    _ = player.press("!\r")
    heard = player.play().game.now.heard else panic("a command was suggested")
    said.push(initials(heard.command))
  }

  said.join(" ")
}

fn tally_after(keys: Str) -> Text { play_after(keys).journal.tally(tuning.chapter) }

test "seven story hints win the first chapter, and find all of its stories" {
  expect prompt_after("!") == "> take the bow   Try this. Press Enter to say it."
  expect tally_after("!") == "0 of 13"

  var player = Player.in_chapter()
  expect follow_story_hints(edit player, 7) == "tb tc sb sp tp sc tb"
  expect player.play().game.stars() == 2
    and player.play().journal.tally(tuning.chapter) == "13 of 13"

  won = "!\r".repeat(7)
  expect screen_after("{won}!") == screen_after(won)
  expect prompt_after("{won}x{each("", "take", "?")}!") == "> …   You have found every story here."
}

test "after a win, ! leads to the stories that ? passed by" {
  var keys = "{two_star_win}x?"
  expect prompt_after(keys) == "> take the bow   Last time: both obeyed."

  for (prompt, tally) in [
    ("> strike the bow   Try this. Press Enter to say it.", "12 of 13"),
    ("> take the bow   Last time: both obeyed.", "12 of 13"),
    ("> strike the bow   Try this. Press Enter to say it.", "13 of 13"),
  ] {
    expect prompt_after("{keys}!") == prompt
    keys.add("!\r")
    expect tally_after(keys) == tally
  }
}

test "! says to start over when the missing story has been left behind" {
  keys = "tl sb cb ch rw sh cb xtl sb cb ch rl rw sh tw take!".replace(" ", "\r")
  var player = Player.in_chapter(fog.chapter)
  screen = player.press(keys)
  expect prompt_of(screen) == "> …   No new story this way. Start over with x."
  expect player.play().journal.tally(fog.chapter) == "15 of 16"

  player.send("x")
  expect follow_story_hints(edit player, 2) == "ch sh"
  expect player.play().journal.tally(fog.chapter) == "16 of 16"
}

test "a suggestion from ! takes every key as one from ? does" {
  keys = each("\r", " ", "s", "u", "x", "\x7f", "\x7f\r", "\x7f\x7f", "\x7fp\r", "?", "!")
  expect screen_after("sc\rstrike!{keys}") == screen_after("sc\rstrike?{keys}")
}

test "! does nothing once the chapter has ended" {
  ended = keys_to(each(Outcome.woken, :at_peace), organ.chapter)
  (before, after) = each(("", ""), ("?", ""), ("so", "u"))
  expect screen_after("{ended}{before}!{after}", organ.chapter)
    == screen_after("{ended}{before}{after}", organ.chapter)
}

test "a reminder needs every thing in both dreams to be as it was" {
  expect prompt_after("sb\rusb", fog.chapter) == "> sb → sound the bar   Last time: Mara stirred."
  changed = "sb\rusb\x7f\x7ftl\rsb"
  expect prompt_after(changed, fog.chapter) == "> sb → sound the bar   Press Enter to say it."
  expect prompt_after("{changed}\rusound the bar", fog.chapter)
    == "> sound the bar   Last time: both obeyed."

  // In each of these, just one dream has changed.
  expect not prompt_after("sb\rsb", fog.chapter).contains("Last time")
  expect not prompt_after("sc\rtc\rsc").contains("Last time")
}

test "a reminder ignores the meters, and counts waking as stirring" {
  expect prompt_after("sc\rsb\rsc") == "> sc → strike the chord   Last time: nothing happened."
  expect prompt_after("sc\rsb\rsb") == "> sb → strike the bow   Last time: Ivo stirred."
  expect prompt_after("sb\rsb\rtc\rxtc") == "> tc → take the chord   Last time: Ivo stirred."
}

test "a suggestion has its reminder, and a line that was refused has its notice" {
  expect prompt_after("?") == "> take the bow   Try this. Press Enter to say it."
  expect prompt_after("tb\ru?") == "> take the bow   Last time: both obeyed."
  expect prompt_after("tb\rut b z\r") == "> t b z   “z” can't follow the noun."
}

test "a reminder stays in sight beside a long line" {
  prompt = prompt_after("sc\rstrike{" ".repeat(each(1..100))}chord")
  expect prompt.ends_with(" chord → strike the chord   Last time: nothing happened.")
}

type Step = say(u8) | follow_hint | follow_story_hint | undo | start_over
type Steps = List<Step> where it.size <= 30

// Takes the steps, and undoes until there's a prompt. Returns each command that was heard.
fn take_steps(edit player: Player, steps: Steps) -> List<model.Said> {
  commands = player.play().game.chapter.commands()
  var history = List<model.Said>()
  for step in steps {
    (before, turns) =
      (model.position_of(player.play().game.now.night), player.play().game.past.size)
    _ = player.press(match step {
      :say(choice) => "{commands[choice % commands.size]}\r"
      :follow_hint => "?\r"
      :follow_story_hint => "!\r"
      :undo => "u"
      :start_over => "x"
    })

    // A step's Enter leaves a chapter that has been won.
    if player.app.screen is :contents { _ = player.press("\r") }
    if player.play().game.past.size > turns and player.play().game.now.heard is some(heard) {
      history.push(model.Said { before, command: heard.command })
    }
  }

  _ = player.press("u")
  while not player.play().has_prompt() { _ = player.press("u") }
  history
}

test "after any play, the reminders and the stories are the model's" (number: u8, steps: Steps) {
  set_time_limit(120s)
  chapter = book.chapters[number % book.chapters.size]
  commands = chapter.commands()
  var player = Player.in_chapter(chapter)
  history = take_steps(edit player, steps)
  now = model.position_of(player.play().game.now.night)
  for command in commands {
    prompt = prompt_of(player.press("\x7f\x7f{initials(command)}"))
    reminder = prompt.cut_text("Last time: ").1.map(rest => "{rest.trim()}")
    expect reminder == model.reminder(chapter, history, now, command)
    expect player.play().journal.tried.has(command) == history.any(said => said.command == command)
    for side, stories in [player.play().journal.ship, player.play().journal.hall] {
      told = stories.filter(story => story.command == command).map(story => story.text)
      expect told == model.stories_told(chapter, history, side, command)
    }
  }
}

// Follows story hints to the end, and starts over only when told to, or after a win.
fn expect_hints_find_every_story(chapter: Chapter, steps: Steps) {
  var player = Player.in_chapter(chapter), found = Set<model.Told>()
  for said in take_steps(edit player, steps) {
    found.extend(model.told_by(chapter, said.before, said.command))
  }

  // To ask twice in one night with the same stories would be to go around in circles.
  var asked = Set<(model.Position, Size)>()
  loop {
    before = model.position_of(player.play().game.now.night)
    expect asked.add((before, found.size))
    screen = player.press("!")
    if screen.contains("You have found every story here.") { break }
    if player.play().has_prompt() { expect found != model.every_story(chapter) }

    starts_over = not player.play().has_prompt() or screen.contains("Start over with x.")
    _ = player.press(if starts_over { "x" } else { "\r" })
    expect player.play().game.outcome() != :woken
    if player.play().game.now.heard is some(heard) {
      found.extend(model.told_by(chapter, before, heard.command))
    }
  }

  expect found == model.every_story(chapter)
}

test "from a new game, story hints find every story and wake nobody" {
  expect_hints_find_every_story(book.chapters[each(0..book.chapters.size)], [])
}

test "after any play, story hints find every story and wake nobody" (number: u8, steps: Steps) {
  set_time_limit(120s)
  expect_hints_find_every_story(book.chapters[number % book.chapters.size], steps)
}

test "the pictures move as time passes, and the game doesn't" {
  var player = Player.in_chapter()
  first = player.frame().text()
  player.session.advance(beat)
  expect player.frame().text() != first and player.play() == Play(tuning.chapter)
}

test "a small terminal loses the pictures, and keeps the meters and the wishes" {
  var player = Player.in_chapter(size: each((80, 19), (60, 24)))
  screen = player.frame().text()
  expect not screen.contains("( -.- )")
  expect screen.count("fast asleep") == 2 and screen.count("Wish:") == 2
}
