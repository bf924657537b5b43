// Plays a chapter by generated steps.
import /src/model
import ./player { Player }

pub type Step = say(u8) | follow_hint | follow_story_hint | undo | start_over
pub type Steps = List<Step> where it.size <= 30

// Takes the steps, and then undoes a turn and any ending. Returns each command that was heard.
pub fn take_steps(edit player: Player, steps: Steps) -> List<model.Said> {
  commands = player.play().game.chapter.commands()
  var history = List<model.Said>()
  for step in steps {
    before = player.play().game
    _ = player.press(match step {
      :say(choice) => "{commands[choice % commands.size]}\r"
      :follow_hint => "?\r"
      :follow_story_hint => "!\r"
      :undo => "u"
      :start_over => "x"
    })

    // A step's Enter leaves a chapter that has been won.
    if player.app.screen is :list { _ = player.press("\r") }
    after = player.play().game
    if after.past.size > before.past.size and after.now.heard is some(heard) {
      history.push(model.Said {
        before: model.position_of(before.now.night),
        command: heard.command,
      })
    }
  }

  _ = player.press("u")
  while player.play().game.has_ended() { _ = player.press("u") }
  history
}
