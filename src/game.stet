// A chapter being played, with its history for undo.
import ./night { Chapter, Night, Outcome, Readings }
import ./words { Command }

pub data Heard { command: Command, readings: Readings }

// The night at one moment, and the command that led to it. The opening has none.
pub data Turn { night: Night, heard: Heard? = none }

pub type Game {
  pub readonly chapter: Chapter,
  pub readonly now: Turn,
  pub readonly past: List<Turn>,
}
  // Only the opening has no command, which `start_over` relies on.
  claim @now.heard is not none or is_opening(@now, @chapter)
  claim every turn in @past { turn.heard is not none or is_opening(turn, @chapter) }

  // Undoing everything leads back to the opening.
  claim is_opening(@past.first() else @now, @chapter)

spec fn is_opening(turn: Turn, chapter: Chapter) -> Bool {
  (ship, hall) = (turn.night.ship, turn.night.hall)
  turn.heard is none
    and ship.scene.facts == chapter.ship.start
    and ship.sleep == chapter.sleep
    and hall.scene.facts == chapter.hall.start
    and hall.sleep == chapter.sleep
}

pub fn Game.new(chapter: Chapter) -> Game {
  claim result.chapter == chapter and result.past.is_empty()

  Game { chapter, now: Turn { night: chapter.start() }, past: [] }
}

pub fn Game.outcome(self) -> Outcome {
  // The claims on `say` are stated through this function, so it needs one of its own.
  claim result == @chapter.outcome(@now.night)

  @chapter.outcome(@now.night)
}

pub fn Game.has_ended(self) -> Bool { @outcome() is not :dreaming }

// Turns are numbered from 0, and `now` is the last.
pub fn Game.turn(self, number: Size) -> read Turn {
  require number <= @past.size

  if number < @past.size { @past[number] } else { @now }
}

// Returns the number of the turn that the route to now begins from.
pub fn Game.latest_opening(self) -> Size {
  if @now.heard is none { return @past.size }
  @past.find_last_where(turn => turn.heard is none) else panic("a game begins with its opening")
}

pub fn Game.stirs(self) -> Int { @now.night.stirs() - @chapter.start().stirs() }

pub fn Game.is_quietest(self) -> Bool { @stirs() == @chapter.fewest_stirs }

pub type Stars = Int where 0 <= it <= 2

// Returns what the night earns as it stands.
pub fn Game.stars(self) -> Stars {
  claim result == stars_for(@chapter, @now.night)

  if @outcome() is not :at_peace { 0 } else if @is_quietest() { 2 } else { 1 }
}

// A win earns one star, and a second if it took the chapter's fewest stirs.
pub spec fn stars_for(chapter: Chapter, night: Night) -> Int {
  if chapter.outcome(night) is not :at_peace { return 0 }
  stirs = night.ship.sleep.stirs + night.hall.sleep.stirs - 2 * chapter.sleep.stirs
  if stirs == chapter.fewest_stirs { 2 } else { 1 }
}

// Once the chapter has ended, either way, nobody is listening.
pub fn Game.say(edit self, command: Command) {
  claim if (old self).outcome() is :dreaming {
    @now.night == @chapter.obey((old @now).night, command)
  } else {
    identical(self, old self)
  }

  // The screen tells its stories from what each dream made of the command, before either changed.
  claim if (old self).outcome() is :dreaming {
    @now.heard is some(kept)
      and kept.command == command
      and kept.readings.ship == @chapter.ship.read((old @now).night.ship.scene, command)
      and kept.readings.hall == @chapter.hall.read((old @now).night.hall.scene, command)
  }

  // Every command that's heard is one turn to undo, even if it made sense in neither dream.
  claim if (old self).outcome() is :dreaming { is_one_turn_after(self, old self) }

  if @has_ended() { return }
  heard = Heard { command, readings: @chapter.read(@now.night, command) }
  @move_to(Turn { night: @chapter.obey(@now.night, command), heard })
}

// This counts as a turn, so a slip of the finger can be undone.
pub fn Game.start_over(edit self) {
  claim is_opening(@now, @chapter)
  claim if is_opening(old @now, @chapter) {
    identical(self, old self)
  } else {
    is_one_turn_after(self, old self)
  }

  if @now.heard is not none { @move_to(Turn { night: @chapter.start() }) }
}

fn Game.move_to(edit self, take next: Turn) {
  proved require next.heard is not none or is_opening(next, @chapter)

  @past.push(replace(edit @now, next))
}

pub fn Game.undo(edit self) {
  claim if (old @past).is_empty() {
    identical(self, old self)
  } else {
    is_one_turn_after(old self, self)
  }

  if @past.pop() is some(previous) { @now = previous }
}

spec fn is_one_turn_after(later: Game, earlier: Game) -> Bool {
  later.chapter == earlier.chapter and later.past == earlier.past + [earlier.now]
}

pub type Move = say(Command) | start_over | undo

// After any play, undoing the turns that are left of it restores the whole game. The program never
// runs this, which is here only to be proved.
pub fn undo_restores_everything(game: Game, moves: [Move]) -> Bool {
  claim result

  var played = game, turns = 0
  for move in moves {
    // No move touches the history that was there at the start.
    invariant is_ahead_by(turns, played, game)

    match move {
      :say(command) => {
        if played.outcome() is :dreaming { turns += 1 }
        played.say(command)
      }
      :start_over => {
        if played.now.heard is not none { turns += 1 }
        played.start_over()
      }
      :undo => if turns > 0 {
        turns -= 1
        played.undo()
      }
    }
  }

  for undone in 0..turns {
    invariant is_ahead_by(turns - undone, played, game)

    played.undo()
  }

  played == game
}

spec fn is_ahead_by(turns: Int, later: Game, earlier: Game) -> Bool {
  later.chapter == earlier.chapter
    and later.past.size == earlier.past.size + turns
    and (earlier.past + [earlier.now]).is_prefix_of(later.past + [later.now])
}
