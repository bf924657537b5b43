// Finds the nearest story that a journal lacks, by trying every command in every night.
import ./journal { Journal }
import ./night { Chapter, Night }
import ./words { Command }

// `first` is none if the run has no commands.
data Run { first: Command?, end: Night }

// Returns the first command of the shortest run that tells a new story and wakes nobody.
fn toward_new_story(chapter: Chapter, from: Night, journal: Journal) -> Command? {
  commands = chapter.commands()
  var seen = Set.of([from]), runs: List<Run> = [Run { first: none, end: from }]

  // Each round's runs are one command longer. They stay in the order of their first commands, so
  // the earliest of a tie is found first.
  while not runs.is_empty() {
    var longer = List<Run>()
    for run in runs {
      if chapter.outcome(run.end) is not :dreaming { continue }
      for command in commands {
        next = Run { first: run.first else command, end: chapter.obey(run.end, command) }
        is_new = journal.would_gain_story(chapter, run.end, command)
        if is_new and chapter.outcome(next.end) is not :woken { return next.first }
        if seen.add(next.end) { longer.push(next) }
      }
    }

    runs = longer
  }

  none
}

pub type Advice = say(Command) | start_over | all_found

pub fn advise(chapter: Chapter, night: Night, journal: Journal) -> Advice {
  if journal.has_every_story(chapter) { return :all_found }
  if toward_new_story(chapter, night, journal) is some(command) {
    :say(command)
  } else {
    :start_over
  }
}
