import ./book
import ./chapters/tuning
import ./dream { Meaning }
import ./model { Node, StoryRun, Told }
import ./sample
import ./testing/replay { night_at }

// Says the commands from the opening, and returns the night that they lead to.
fn say_all(chapter: Chapter, edit journal: Journal, commands: [Command]) -> Night {
  var night = chapter.start()
  for command in commands {
    journal.record(chapter, night, command)
    night = chapter.obey(night, command)
  }

  night
}

fn advice_after(chapter: Chapter, commands: [Command]) -> Advice {
  var journal = Journal()
  night = say_all(chapter, edit journal, commands)
  advise(chapter, night, journal)
}

test "a tie goes to the earlier verb, and then to the earlier noun" {
  var chapter = sample.chapter
  expect advice_after(chapter, []) == :say(sample.raise_wind)

  chapter.verbs = [:take, :strike, :raise]
  expect advice_after(chapter, []) == :say(sample.hall_only)
  expect advice_after(chapter, [sample.hall_only]) == :say(sample.ship_only)
}

test "a story is missing until its own dream has told it" {
  var chapter = sample.chapter
  chapter.hall.meanings.push(Meaning {
    command: sample.ship_only,
    needs: [sample.blowing],
    story: "",
  })

  said = [sample.ship_only, sample.hall_only, sample.raise_wind]
  expect advice_after(chapter, said) == :say(sample.ship_only)
}

test "a story that would wake someone is passed over" {
  (strike_bow, take_bow) = (Command(:strike, :bow), Command(:take, :bow))
  expect advice_after(tuning.chapter, [strike_bow, take_bow]) == :say(Command(:take, :chord))

  // Now taking the chord would stir Ivo for the third time.
  expect advice_after(tuning.chapter, [strike_bow, strike_bow, take_bow]) == :say(strike_bow)
}

test "if every new story would wake someone, the advice is to start over" {
  var journal = Journal()
  _ = say_all(sample.chapter, edit journal, [sample.hall_only, sample.raise_wind, sample.take_bow])
  night = say_all(sample.chapter, edit journal, [])
  expect advise(sample.chapter, night, journal) == :say(sample.ship_only)

  var restless = night
  restless.hall.sleep = :restless
  expect advise(sample.chapter, restless, journal) == :start_over
}

// The journal of a player who has tried everything that doesn't tell `missing`, and its stories.
fn journal_without(chapter: Chapter, nodes: [Node], missing: Told) -> (Journal, Set<Told>) {
  var journal = Journal(), found = Set<Told>()
  for node in nodes {
    for command, _ in node.exits {
      told = model.told_by(chapter, node.position, command)
      if told.has(missing) or told.all(one => found.has(one)) { continue }
      journal.record(chapter, night_at(chapter, node.path), command)
      found.extend(told)
    }
  }

  (journal, found)
}

test "in every night that can be reached, with any story missing, the hint is the model's" {
  set_time_limit(120s)
  chapter = book.chapters[each(0..book.chapters.size)]
  nodes = model.reachable(chapter)
  for missing in model.every_story(chapter) {
    (journal, found) = journal_without(chapter, nodes, missing)
    runs = model.story_runs(chapter, nodes, found)

    // Otherwise a player who was told to start over would be told so again.
    expect runs[0] is not none

    for at, node in nodes {
      expected: Advice = if runs[at] is some(run) { :say(run.first) } else { :start_over }
      expect advise(chapter, night_at(chapter, node.path), journal) == expected
    }
  }
}
