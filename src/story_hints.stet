// Finds the nearest story that a journal lacks, by trying every command in every night.
import ./journal { Journal, lacks_nothing, tells_new_story }
import ./night { Chapter, Night, offers }
import ./ways { Plan, Way, ends_in, is_way, played }
import ./words { Command }

part proofs/story_hints

// The plan's last command is heard, and tells a story that the journal lacks. Nobody has woken.
spec fn finds_story(chapter: Chapter, from: Night, journal: Journal, plan: Plan) -> Bool {
  last = plan.commands.last() else return false
  night = played(chapter, from, plan.commands[..plan.commands.size - 1])
  (every command in plan.commands { offers(chapter, command) })
    and chapter.outcome(night) is :dreaming
    and tells_new_story(journal, chapter, night, last)
    and chapter.outcome(chapter.obey(night, last)) is not :woken
}

spec fn can_find_story(chapter: Chapter, from: Night, journal: Journal) -> Bool {
  any plan: Plan { finds_story(chapter, from, journal, plan) }
}

spec fn is_shortest(chapter: Chapter, from: Night, journal: Journal, plan: Plan) -> Bool {
  finds_story(chapter, from, journal, plan) and every other: Plan {
    if finds_story(chapter, from, journal, other) { plan.commands.size <= other.commands.size }
  }
}

// Returns the shortest way that tells a new story and wakes nobody.
fn shortest_way(chapter: Chapter, from: Night, journal: Journal) -> Way? {
  claim if result is none { not can_find_story(chapter, from, journal) }
  claim if result is some(way) {
    is_safe_way(chapter, from, way)
      and is_shortest(chapter, from, journal, way.plan)
      and chapter.outcome(way.end) is not :woken
  }

  commands = chapter.commands()
  var seen = Set.of([from]), ways = List<Way>()
  ways.push(Way(from))
  spec var length = 0

  // Each round's ways are one command longer. They stay in the order of their first commands, so
  // the earliest of a tie is found first.
  while not ways.is_empty() {
    invariant are_ways(chapter, from, ways, length)

    // This is why the first way to find a story is a shortest one.
    invariant has_tried_all(chapter, from, journal, seen, length)

    // This is why nothing has been missed once there are no ways left.
    invariant every night in seen {
      ends_in(ways, night) or is_searched(chapter, night, journal, seen)
    }

    spec known = seen
    var longer = List<Way>()
    for done, way in ways {
      invariant are_ways(chapter, from, longer, length + 1)
      invariant every night in seen { known.has(night) or ends_in(longer, night) }
      invariant every night in known {
        seen.has(night)
          and (ends_in(ways[done..], night) or is_searched(chapter, night, journal, seen))
      }

      if chapter.outcome(way.end) is not :dreaming { continue }
      for at, command in commands {
        invariant are_ways(chapter, from, longer, length + 1)
        invariant every night in known {
          seen.has(night)
            and (ends_in(ways[done..], night) or is_searched(chapter, night, journal, seen))
        }

        invariant every tried in commands[..at] { is_tried(chapter, way.end, tried, journal, seen) }

        next = way.then(command, chapter.obey(way.end, command))
        is_new = journal.would_gain_story(chapter, way.end, command)
        if is_new and chapter.outcome(next.end) is not :woken { return next }
        if seen.add(next.end) { longer.push(next) }
      }
    }

    proof one_more_round(chapter, from, journal, known, seen, length)
    spec length += 1
    ways = longer
  }

  // Nothing is left to search, so no way of any length has been missed.
  prove every plan: Plan { not finds_story(chapter, from, journal, plan) } by {
    no_way_is_missed(chapter, from, journal, seen, plan.commands)
  }

  none
}

pub type Advice = say(Command) | start_over | all_found

pub fn advise(chapter: Chapter, night: Night, journal: Journal) -> Advice {
  claim (result is :all_found) == lacks_nothing(journal, chapter)

  // Nobody is sent back to the opening while a story is within reach.
  claim (result is :start_over)
    == (not lacks_nothing(journal, chapter) and not can_find_story(chapter, night, journal))

  // A suggested command can be typed, and wakes nobody.
  claim if result is :say(command) {
    offers(chapter, command) and chapter.outcome(chapter.obey(night, command)) is not :woken
  }

  // It begins a shortest way to a new story.
  claim if result is :say(command) {
    any plan: Plan {
      is_shortest(chapter, night, journal, plan) and plan.commands.first() == command
    }
  }

  if journal.has_every_story(chapter) { return :all_found }
  way = shortest_way(chapter, night, journal) else return :start_over
  :say(way.first else panic("it takes a command to tell a story"))
}
