// Finds the nearest story that a journal lacks, by trying every command in every night.
import ./hints { Plan, played }
import ./journal { Journal, lacks_nothing, tells_new_story }
import ./night { Chapter, Night, offers }
import ./words { Command }

part proofs/story_hints

// The plan's last command is heard, and tells a story that the journal lacks. Nobody has woken.
spec fn finds_story(chapter: Chapter, from: Night, journal: Journal, plan: Plan) -> Bool {
  last = plan.commands.last() else return false
  night = played(chapter, from, plan.commands[..plan.commands.size - 1])
  (every command in plan.commands { offers(chapter, command) })
    and chapter.outcome(night) is :dreaming
    and tells_new_story(journal, chapter, night, last)
    and chapter.outcome(chapter.obey(night, last)) is not :woken
}

spec fn can_find_story(chapter: Chapter, from: Night, journal: Journal) -> Bool {
  any plan: Plan { finds_story(chapter, from, journal, plan) }
}

spec fn is_shortest(chapter: Chapter, from: Night, journal: Journal, plan: Plan) -> Bool {
  finds_story(chapter, from, journal, plan) and every other: Plan {
    if finds_story(chapter, from, journal, other) { plan.commands.size <= other.commands.size }
  }
}

// `first` is none if the run has no commands.
data Run { first: Command?, end: Night, plan: ProofOnly<Plan> }

// Returns the shortest run that tells a new story and wakes nobody.
fn shortest_run(chapter: Chapter, from: Night, journal: Journal) -> Run? {
  claim if result is none { not can_find_story(chapter, from, journal) }
  claim if result is some(run) {
    is_run(chapter, from, run)
      and is_shortest(chapter, from, journal, run.plan)
      and chapter.outcome(run.end) is not :woken
  }

  commands = chapter.commands()
  var seen = Set.of([from]), runs = List<Run>()
  runs.push(Run { first: none, end: from, plan: proof_only(Plan { commands: [] }) })
  spec var length = 0

  // Each round's runs are one command longer. They stay in the order of their first commands, so
  // the earliest of a tie is found first.
  while not runs.is_empty() {
    invariant are_runs(chapter, from, runs, length)

    // This is why the first run to find a story is a shortest one.
    invariant has_tried_all(chapter, from, journal, seen, length)

    // This is why nothing has been missed once there are no runs left.
    invariant every night in seen {
      ends_in(runs, night) or is_searched(chapter, night, journal, seen)
    }

    spec known = seen
    var longer = List<Run>()
    for done, run in runs {
      invariant are_runs(chapter, from, longer, length + 1)
      invariant every night in seen { known.has(night) or ends_in(longer, night) }
      invariant every night in known {
        seen.has(night)
          and (ends_in(runs[done..], night) or is_searched(chapter, night, journal, seen))
      }

      if chapter.outcome(run.end) is not :dreaming { continue }
      for at, command in commands {
        invariant are_runs(chapter, from, longer, length + 1)
        invariant every night in known {
          seen.has(night)
            and (ends_in(runs[done..], night) or is_searched(chapter, night, journal, seen))
        }

        invariant every tried in commands[..at] { is_tried(chapter, run.end, tried, journal, seen) }

        next = Run {
          first: run.first else command,
          end: chapter.obey(run.end, command),
          plan: proof_only(Plan { commands: run.plan.commands + [command] }),
        }

        is_new = journal.would_gain_story(chapter, run.end, command)
        if is_new and chapter.outcome(next.end) is not :woken { return next }
        if seen.add(next.end) { longer.push(next) }
      }
    }

    proof one_more_round(chapter, from, journal, known, seen, length)
    spec length += 1
    runs = longer
  }

  // Nothing is left to search, so no run of any length has been missed.
  prove every plan: Plan { not finds_story(chapter, from, journal, plan) } by {
    no_run_is_missed(chapter, from, journal, seen, plan.commands)
  }

  none
}

pub type Advice = say(Command) | start_over | all_found

pub fn advise(chapter: Chapter, night: Night, journal: Journal) -> Advice {
  claim (result is :all_found) == lacks_nothing(journal, chapter)

  // Nobody is sent back to the opening while a story is within reach.
  claim (result is :start_over)
    == (not lacks_nothing(journal, chapter) and not can_find_story(chapter, night, journal))

  // A suggested command can be typed, and wakes nobody.
  claim if result is :say(command) {
    offers(chapter, command) and chapter.outcome(chapter.obey(night, command)) is not :woken
  }

  // It begins a shortest run to a new story.
  claim if result is :say(command) {
    any plan: Plan {
      is_shortest(chapter, night, journal, plan) and plan.commands.first() == command
    }
  }

  if journal.has_every_story(chapter) { return :all_found }
  run = shortest_run(chapter, night, journal) else return :start_over
  :say(run.first else panic("it takes a command to tell a story"))
}
