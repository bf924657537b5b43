import ./book
import ./chapters/tuning
import ./dream { Meaning }
import ./model
import ./sample
import ./testing/replay { night_at }

const totals = [13, 16, 22, 19, 29]

test "trying everything in every night finds just the chapter's total" {
  number = each(0..book.chapters.size)
  chapter = book.chapters[number]
  var journal = Journal()
  for node in model.reachable(chapter) {
    night = night_at(chapter, node.path)
    for command, _ in node.exits { journal.record(chapter, night, command) }
  }

  expect journal.tally(chapter) == "{totals[number]} of {totals[number]}"
}

test "a command that both dreams refuse has been tried, and has no story" {
  var journal = Journal()
  journal.record(tuning.chapter, tuning.chapter.start(), Command(:strike, :chord))
  expect journal.tried == [Command(:strike, :chord)] and journal.story_count() == 0
}

test "a story counts once for each dream, however many of its meanings tell it" {
  var chapter = sample.chapter, journal = Journal()
  chapter.ship.meanings.push(Meaning { command: sample.raise_wind, story: "" })
  journal.record(chapter, chapter.start(), sample.raise_wind)
  journal.record(chapter, chapter.obey(chapter.start(), sample.raise_wind), sample.raise_wind)
  expect journal.tally(chapter) == "2 of 6"
}
