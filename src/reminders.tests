// What the prompt says happened last time.
import ./book
import ./chapters/fog
import ./model
import ./testing/keystrokes { initials }
import ./testing/player { Player, prompt_after, prompt_of }
import ./testing/random_play { Steps, take_steps }

test "a reminder needs every thing in both dreams to be as it was" {
  expect prompt_after("sb\rusb", fog.chapter) == "> sb → sound the bar   Last time: Mara stirred."
  changed = "sb\rusb\x7f\x7ftl\rsb"
  expect prompt_after(changed, fog.chapter) == "> sb → sound the bar   Press Enter to say it."
  expect prompt_after("{changed}\rusound the bar", fog.chapter)
    == "> sound the bar   Last time: both obeyed."

  // In each of these, just one dream has changed.
  expect not prompt_after("sb\rsb", fog.chapter).contains("Last time")
  expect not prompt_after("sc\rtc\rsc").contains("Last time")
}

test "a reminder ignores the meters, and counts waking as stirring" {
  expect prompt_after("sc\rsb\rsc") == "> sc → strike the chord   Last time: nothing happened."
  expect prompt_after("sc\rsb\rsb") == "> sb → strike the bow   Last time: Ivo stirred."
  expect prompt_after("sb\rsb\rtc\rxtc") == "> tc → take the chord   Last time: Ivo stirred."
}

test "a suggestion has its reminder, and a line that was refused has its notice" {
  expect prompt_after("?") == "> take the bow   Try this. Press Enter to say it."
  expect prompt_after("tb\ru?") == "> take the bow   Last time: both obeyed."
  expect prompt_after("tb\rut b z\r") == "> t b z   “z” can't follow the noun."
}

test "a reminder stays in sight beside a long line" {
  prompt = prompt_after("sc\rstrike{" ".repeat(each(1..100))}chord")
  expect prompt.ends_with(" chord → strike the chord   Last time: nothing happened.")
}

test "after any play, the reminders and the stories are the model's" (number: u8, steps: Steps) {
  set_time_limit(120s)
  chapter = book.chapters[number % book.chapters.size]
  commands = chapter.commands()
  var player = Player.in_chapter(chapter)
  history = take_steps(edit player, steps)
  now = model.position_of(player.play().game.now.night)
  for command in commands {
    prompt = prompt_of(player.press("\x7f\x7f{initials(command)}"))
    reminder = prompt.cut_text("Last time: ").1.map(rest => "{rest.trim()}")
    expect reminder == model.reminder(chapter, history, now, command)
    expect player.play().journal.tried.has(command) == history.any(said => said.command == command)
    for side, stories in [player.play().journal.ship, player.play().journal.hall] {
      told = stories.filter(story => story.command == command).map(story => story.text)
      expect told == model.stories_told(chapter, history, side, command)
    }
  }
}
