// A chapter being played, with its history for undo.
import ./night { Chapter, Night, Outcome, Readings }
import ./words { Command }

pub data Heard { command: Command, readings: Readings }

// The night at one moment, and the command that led to it. The opening has none.
pub data Turn { night: Night, heard: Heard? = none }

pub type Game {
  pub readonly chapter: Chapter,
  pub readonly now: Turn,
  pub readonly past: List<Turn>,
}

pub fn Game.new(chapter: Chapter) -> Game {
  Game { chapter, now: Turn { night: chapter.start() }, past: [] }
}

pub fn Game.outcome(self) -> Outcome { @chapter.outcome(@now.night) }

pub fn Game.stirs(self) -> Int { @now.night.stirs() - @chapter.start().stirs() }

pub fn Game.is_quietest(self) -> Bool { @stirs() == @chapter.fewest_stirs }

// Once the chapter has ended, either way, nobody is listening.
pub fn Game.say(edit self, command: Command) {
  claim if (old self).outcome() is :dreaming {
    @now.night == @chapter.obey((old @now).night, command)
  } else {
    identical(self, old self)
  }

  // The screen tells its stories from what each dream made of the command, before either changed.
  claim if (old self).outcome() is :dreaming {
    @now.heard is some(kept)
      and kept.command == command
      and kept.readings.ship == @chapter.ship.read((old @now).night.ship.scene, command)
      and kept.readings.hall == @chapter.hall.read((old @now).night.hall.scene, command)
  }

  if @outcome() is not :dreaming { return }
  heard = Heard { command, readings: @chapter.read(@now.night, command) }
  @move_to(Turn { night: @chapter.obey(@now.night, command), heard })
}

// This counts as a turn, so a slip of the finger can be undone.
pub fn Game.start_over(edit self) {
  if @now.heard is not none { @move_to(Turn { night: @chapter.start() }) }
}

fn Game.move_to(edit self, take next: Turn) { @past.push(replace(edit @now, next)) }

pub fn Game.undo(edit self) {
  if @past.pop() is some(previous) { @now = previous }
}

// The history comes back too, so the same goes for any number of commands and as many undos.
pub fn undo_restores_everything(game: Game, command: Command) -> Bool {
  require game.outcome() is :dreaming
  claim result

  var played = game
  played.say(command)
  played.undo()
  played == game
}
