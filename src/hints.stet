// Finds the quietest way to finish a chapter, by trying every command in every night.
import ./game { Game }
import ./night { Chapter, Night }
import ./words { Command }

// `first` is none if the route has no commands.
data Route { first: Command?, end: Night }

// Returns the winning route with the fewest stirs, and among those the fewest commands.
fn quietest_route(chapter: Chapter, from: Night) -> Route? {
  commands = chapter.commands()
  var seen = Set.of([from]), waiting = Deque<Route>(), wins = List<Route>()
  waiting.push_back(Route { first: none, end: from })
  while waiting.pop_front() is some(route) {
    match chapter.outcome(route.end) {
      :woken => {}
      :at_peace => wins.push(route)
      :dreaming => for command in commands {
        end = chapter.obey(route.end, command)
        if seen.has(end) { continue }
        seen.add(end)
        waiting.push_back(Route { first: route.first else command, end })
      }
    }
  }

  // The search is breadth first, so the earliest of a tie is the shortest.
  wins.min_by(route => route.end.stirs())
}

pub type Advice = say(Command) | undo(turns: Int) | finished

pub fn advise(game: Game) -> Advice {
  if quietest_route(game.chapter, game.now.night) is some(route) {
    return if route.first is some(command) { :say(command) } else { :finished }
  }

  // A long history mostly repeats a few nights, and each is searched just once.
  var lost = Set.of([game.now.night])
  for at, turn in reverse game.past {
    if lost.has(turn.night) { continue }
    if quietest_route(game.chapter, turn.night) is not none { return :undo(game.past.size - at) }
    lost.add(turn.night)
  }

  panic("every chapter has a solution")
}
