// Says commands from a chapter's opening with no screen, as to follow one of the model's paths.
import /src/game { Game }
import /src/night { Chapter, Night }
import /src/words { Command }

pub fn night_at(chapter: Chapter, path: [Command]) -> Night {
  var night = chapter.start()
  for command in path { night = chapter.obey(night, command) }
  night
}

// Unlike a night, a game hears no commands after an ending, so the path mustn't have any.
pub fn game_at(chapter: Chapter, path: [Command]) -> Game {
  var game = Game(chapter)
  for command in path {
    expect game.outcome() == :dreaming
    game.say(command)
  }

  game
}
