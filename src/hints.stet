// Finds the quietest way to finish a chapter, by trying every command in every night.
import ./game { Game }
import ./night { Chapter, Night, offers }
import ./ways { Plan, Way, ends_in, is_way, played }
import ./words { Command }

part proofs/hints

spec fn is_win(chapter: Chapter, from: Night, plan: Plan) -> Bool {
  (every command in plan.commands { offers(chapter, command) })
    and chapter.outcome(played(chapter, from, plan.commands)) is :at_peace
}

spec fn can_be_won(chapter: Chapter, from: Night) -> Bool {
  any plan: Plan { is_win(chapter, from, plan) }
}

spec fn stirs_after(chapter: Chapter, from: Night, plan: Plan) -> Int {
  end = played(chapter, from, plan.commands)
  end.ship.sleep.stirs + end.hall.sleep.stirs
}

spec fn is_quietest_win(chapter: Chapter, from: Night, plan: Plan) -> Bool {
  is_win(chapter, from, plan) and every other: Plan {
    if is_win(chapter, from, other) {
      stirs_after(chapter, from, plan) <= stirs_after(chapter, from, other)
    }
  }
}

// Returns the winning way with the fewest stirs, and among those the fewest commands.
fn quietest_way(chapter: Chapter, from: Night) -> Way? {
  claim if result is none { not can_be_won(chapter, from) }
  claim if result is some(way) {
    is_heard_way(chapter, from, way) and is_quietest_win(chapter, from, way.plan)
  }

  commands = chapter.commands()
  var seen = Set.of([from]), waiting = Deque<Way>(), wins = List<Way>()
  waiting.push_back(Way(from))
  while waiting.pop_front() is some(way) {
    invariant every one in waiting.items() { is_heard_way(chapter, from, one) }
    invariant every one in wins {
      is_heard_way(chapter, from, one) and chapter.outcome(one.end) is :at_peace
    }

    invariant every night in seen {
      ends_in(waiting.items(), night) or is_explored(chapter, night, seen, wins)
    }

    match chapter.outcome(way.end) {
      :woken => {}
      :at_peace => wins.push(way)
      :dreaming => for at, command in commands {
        invariant every one in waiting.items() { is_heard_way(chapter, from, one) }
        invariant every night in seen {
          night == way.end
            or ends_in(waiting.items(), night)
            or is_explored(chapter, night, seen, wins)
        }

        invariant every tried in commands[..at] { seen.has(chapter.obey(way.end, tried)) }

        end = chapter.obey(way.end, command)
        if seen.has(end) { continue }
        seen.add(end)
        waiting.push_back(way.then(command, end))
      }
    }
  }

  // Nothing is left to explore, so every win that exists has been found.
  prove every plan: Plan {
    if is_win(chapter, from, plan) { ends_in(wins, played(chapter, from, plan.commands)) }
  } by {
    no_play_leaves(chapter, from, seen, wins, plan.commands)
  }

  // The search is breadth first, so the earliest of a tie is the shortest.
  wins.min_by(way => way.end.stirs())
}

pub type Advice = say(Command) | undo(turns: Int) | finished

pub fn advise(game: Game) -> Advice {
  spec chapter = game.chapter
  spec night = game.now.night
  claim (result is :finished) == (chapter.outcome(night) is :at_peace)

  // A suggested command can be typed, wakes nobody, and leaves a night that can still be won.
  claim if result is :say(command) {
    offers(chapter, command)
      and chapter.outcome(night) is :dreaming
      and chapter.outcome(chapter.obey(night, command)) is not :woken
      and can_be_won(chapter, chapter.obey(night, command))
  }

  // It begins a win with the fewest stirs that are still possible.
  claim if result is :say(command) {
    any plan: Plan {
      is_quietest_win(chapter, night, plan) and plan.commands.first() == command
    }
  }

  // A night is called lost just when it is, and the undos stop at the latest one that wasn't.
  claim (result is :undo(_)) == not can_be_won(chapter, night)
  claim if result is :undo(turns) {
    1 <= turns <= game.past.size
      and can_be_won(chapter, game.past[game.past.size - turns].night)
      and every later in game.past.size - turns + 1..game.past.size {
        not can_be_won(chapter, game.past[later].night)
      }
  }

  if quietest_way(game.chapter, game.now.night) is some(way) {
    proof begins_safely(chapter, night, way.plan)
    return if way.first is some(command) { :say(command) } else { :finished }
  }

  // A night that's at peace would have been won by saying nothing.
  prove not is_win(chapter, night, Plan { commands: [] })

  // A long history mostly repeats a few nights, and each is searched just once.
  var lost = Set.of([game.now.night])
  for at, turn in reverse game.past {
    invariant every one in lost { not can_be_won(chapter, one) }
    invariant every later in at..game.past.size { not can_be_won(chapter, game.past[later].night) }

    if lost.has(turn.night) { continue }
    if quietest_way(game.chapter, turn.night) is not none { return :undo(game.past.size - at) }
    lost.add(turn.night)
  }

  // The history begins at the opening, so only a chapter with no solution gets this far.
  prove not can_be_won(chapter, chapter.start())
  panic("every chapter has a solution")
}
