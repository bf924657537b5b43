// Finds the quietest way to finish a chapter, by trying every command in every night.
import ./game { Game }
import ./night { Chapter, Night, offers }
import ./words { Command }

part proofs/hints

// Any number of commands, to be said one after another.
pub spec data Plan { commands: List<Command> }

// As in `Game.say`, a chapter that has ended hears no more.
pub spec fn played(chapter: Chapter, from: Night, commands: [Command]) -> Night {
  last = commands.last() else return from
  night = played(chapter, from, commands[..commands.size - 1])
  if chapter.outcome(night) is :dreaming { chapter.obey(night, last) } else { night }
}

spec fn is_win(chapter: Chapter, from: Night, plan: Plan) -> Bool {
  (every command in plan.commands { offers(chapter, command) })
    and chapter.outcome(played(chapter, from, plan.commands)) is :at_peace
}

spec fn can_be_won(chapter: Chapter, from: Night) -> Bool {
  any plan: Plan { is_win(chapter, from, plan) }
}

spec fn stirs_after(chapter: Chapter, from: Night, plan: Plan) -> Int {
  end = played(chapter, from, plan.commands)
  end.ship.sleep.stirs + end.hall.sleep.stirs
}

spec fn is_quietest_win(chapter: Chapter, from: Night, plan: Plan) -> Bool {
  is_win(chapter, from, plan) and every other: Plan {
    if is_win(chapter, from, other) {
      stirs_after(chapter, from, plan) <= stirs_after(chapter, from, other)
    }
  }
}

// `first` is none if the route has no commands.
data Route { first: Command?, end: Night, plan: ProofOnly<Plan> }

// Returns the winning route with the fewest stirs, and among those the fewest commands.
fn quietest_route(chapter: Chapter, from: Night) -> Route? {
  claim if result is none { not can_be_won(chapter, from) }
  claim if result is some(route) {
    is_route(chapter, from, route) and is_quietest_win(chapter, from, route.plan)
  }

  commands = chapter.commands()
  var seen = Set.of([from]), waiting = Deque<Route>(), wins = List<Route>()
  waiting.push_back(Route { first: none, end: from, plan: proof_only(Plan { commands: [] }) })
  while waiting.pop_front() is some(route) {
    invariant every one in waiting.items() { is_route(chapter, from, one) }
    invariant every one in wins {
      is_route(chapter, from, one) and chapter.outcome(one.end) is :at_peace
    }

    invariant every night in seen {
      ends_in(waiting.items(), night) or is_explored(chapter, night, seen, wins)
    }

    match chapter.outcome(route.end) {
      :woken => {}
      :at_peace => wins.push(route)
      :dreaming => for at, command in commands {
        invariant every one in waiting.items() { is_route(chapter, from, one) }
        invariant every night in seen {
          night == route.end
            or ends_in(waiting.items(), night)
            or is_explored(chapter, night, seen, wins)
        }

        invariant every tried in commands[..at] { seen.has(chapter.obey(route.end, tried)) }

        end = chapter.obey(route.end, command)
        if seen.has(end) { continue }
        seen.add(end)
        waiting.push_back(Route {
          first: route.first else command,
          end,
          plan: proof_only(Plan { commands: route.plan.commands + [command] }),
        })
      }
    }
  }

  // Nothing is left to explore, so every win that exists has been found.
  prove every plan: Plan {
    if is_win(chapter, from, plan) { ends_in(wins, played(chapter, from, plan.commands)) }
  } by {
    no_play_leaves(chapter, from, seen, wins, plan.commands)
  }

  // The search is breadth first, so the earliest of a tie is the shortest.
  wins.min_by(route => route.end.stirs())
}

pub type Advice = say(Command) | undo(turns: Int) | finished

pub fn advise(game: Game) -> Advice {
  spec chapter = game.chapter
  spec night = game.now.night
  claim (result is :finished) == (chapter.outcome(night) is :at_peace)

  // A suggested command can be typed, wakes nobody, and leaves a night that can still be won.
  claim if result is :say(command) {
    offers(chapter, command)
      and chapter.outcome(night) is :dreaming
      and chapter.outcome(chapter.obey(night, command)) is not :woken
      and can_be_won(chapter, chapter.obey(night, command))
  }

  // It begins a win with the fewest stirs that are still possible.
  claim if result is :say(command) {
    any plan: Plan {
      is_quietest_win(chapter, night, plan) and plan.commands.first() == command
    }
  }

  // A night is called lost just when it is, and the undos stop at the latest one that wasn't.
  claim (result is :undo(_)) == not can_be_won(chapter, night)
  claim if result is :undo(turns) {
    1 <= turns <= game.past.size
      and can_be_won(chapter, game.past[game.past.size - turns].night)
      and every later in game.past.size - turns + 1..game.past.size {
        not can_be_won(chapter, game.past[later].night)
      }
  }

  if quietest_route(game.chapter, game.now.night) is some(route) {
    proof begins_safely(chapter, night, route.plan)
    return if route.first is some(command) { :say(command) } else { :finished }
  }

  // A night that's at peace would have been won by saying nothing.
  prove not is_win(chapter, night, Plan { commands: [] })

  // A long history mostly repeats a few nights, and each is searched just once.
  var lost = Set.of([game.now.night])
  for at, turn in reverse game.past {
    invariant every one in lost { not can_be_won(chapter, one) }
    invariant every later in at..game.past.size { not can_be_won(chapter, game.past[later].night) }

    if lost.has(turn.night) { continue }
    if quietest_route(game.chapter, turn.night) is not none { return :undo(game.past.size - at) }
    lost.add(turn.night)
  }

  // The history begins at the opening, so only a chapter with no solution gets this far.
  prove not can_be_won(chapter, chapter.start())
  panic("every chapter has a solution")
}
