import ./dream { Fact }
import ./game { Game }
import ./model
import ./night { Night, Outcome, Readings }
import ./reasons
import ./testing/keystrokes { keys_for }
import ./testing/player { screen_after }
import ./testing/replay { game_at, night_at }
import ./words { Command }

// A way through each chapter, written by hand.
const walkthroughs: List<Text> = [
  "take bow, strike pitch, take chord, take pitch, strike chord, take bow",
  "take lead, clear horn, sound horn, sound bar, raise wind, clear bar, take wind, raise wind, sound horn",
  "drop line, catch bass, play bass, drop bass, catch line, catch bass, play reel, take reel, take scale, drop bass, take reel",
  "raise wind, sound pipe, raise swell, raise key, take swell, take bridge, sound swell, drop swell, take key, drop wind",
  "pass glass, strike glass, pass line, raise line, raise glass, take bow, take pitch, pass line, raise line, pass glass, raise glass, take bow, take hands",
]

// `words` is a verb and a noun, as in "take bow".
fn command_named(chapter: Chapter, words: Str) -> Command {
  offered = chapter.commands()
  found = offered.first_where(one => "{one.verb.name} {one.noun.name}" == words.trim())
  found else panic("the chapter doesn't offer {words}")
}

test "every chapter has a solution that wakes nobody" {
  number = each(0..chapters.size)
  var game = Game(chapters[number])
  for words in walkthroughs[number].split(',') {
    expect game.outcome() == :dreaming
    game.say(command_named(game.chapter, words))
    expect game.now.night.ship.sleep != :awake and game.now.night.hall.sleep != :awake
  }

  expect game.outcome() == :at_peace
}

test "in every night that can be reached, every command does what the model says" {
  chapter = chapters[each(0..chapters.size)]
  nodes = model.chart(chapter)
  for node in nodes {
    var game = game_at(chapter, node.path)
    expect model.position_of(game.now.night) == node.position and game.outcome() == node.outcome

    for command, next in node.exits {
      game.say(command)
      expect model.position_of(game.now.night) == nodes[next].position
      game.undo()
    }
  }
}

test "a chapter's fewest stirs are the model's, and just those wins get the second star" {
  chapter = chapters[each(0..chapters.size)]
  nodes = model.chart(chapter)
  expect nodes[0].to_win?.stirs == chapter.fewest_stirs

  for win in nodes.filter(node => node.outcome is :at_peace) {
    game = game_at(chapter, win.path)
    stirs = model.stirs_between(nodes[0], win)
    expect game.stirs() == stirs and game.is_quietest() == (stirs == chapter.fewest_stirs)
  }
}

fn night_after(chapter: Chapter, commands: Str) -> Night {
  game_at(chapter, commands.split(',').map(words => command_named(chapter, words))).now.night
}

test "to catch the bass while he's dancing, Ivo has to leave the reel" {
  dance = "drop line, catch bass, play bass, drop bass, catch line, catch bass, play reel, play scale, drop bass, take reel"
  dancing = night_after(fishing.chapter, dance).hall.scene
  expect dancing.facts.has(Fact(:reel, "whirling, with Ivo in it"))

  caught = night_after(fishing.chapter, "{dance}, catch bass").hall.scene
  expect caught.facts.has(Fact(:bass, "filling both his arms"))
  expect caught.facts.has(Fact(:reel, "whirling, one dancer short"))
}

test "the wineglass wakes the crew, but doesn't stop them once they're singing" {
  struck = night_after(dawn.chapter, "pass glass, strike glass")
  expect struck.ship.scene.facts.has(Fact(:hands, "on deck, too glum to haul"))
  expect struck.hall.scene.facts.has(Fact(:pitch, "ringing in the air"))

  again = night_after(dawn.chapter, "pass glass, strike glass, pass line, raise line, strike glass")
  expect again.ship.scene.facts.has(Fact(:hands, "singing, and ready to haul"))
}

test "every noun is one thing in each dream" {
  chapter = chapters[each(0..chapters.size)]
  expect chapter.hall.start.map(fact => fact.noun) == chapter.nouns()
  expect Set.of(chapter.nouns()).size == chapter.nouns().size
}

// A change to a thing that isn't in the scene, or a second change to the same one, would be lost.
test "every change that's written has a thing of its own to change" {
  chapter = chapters[each(0..chapters.size)]
  for meaning in chapter.ship.meanings + chapter.hall.meanings {
    for changes in [meaning.makes, meaning.spills] {
      changed = chapter.nouns().count(noun => changes.any(change => change.noun == noun))
      expect changed == changes.size
    }
  }
}

// All that decides the stories on the screen, and the lines below them.
data Event { readings: Readings, obstacles: [Fact?; 2], outcome: Outcome }

// Returns what's in the command's way on the ship, and in the hall.
fn obstacles(chapter: Chapter, before: Night, command: Command) -> [Fact?; 2] {
  [
    reasons.obstacle(chapter.ship, chapter.hall, before.ship.scene, command),
    reasons.obstacle(chapter.hall, chapter.ship, before.hall.scene, command),
  ]
}

// Tries every command in every night that can be reached. Returns each different thing that can
// happen, with keys that make it happen.
fn explore(chapter: Chapter) -> Map<Event, Text> {
  var events = Map<Event, Text>()
  var seen = Set.of([chapter.start()]), waiting = Deque<(Night, Text)>()
  waiting.push_back((chapter.start(), ""))
  while waiting.pop_front() is some((before, earlier_keys)) {
    for command in chapter.commands() {
      after = chapter.obey(before, command)
      keys = earlier_keys + keys_for([command])
      event = Event {
        readings: chapter.read(before, command),
        obstacles: obstacles(chapter, before, command),
        outcome: chapter.outcome(after),
      }

      if not events.has(event) { events[event] = keys }
      if event.outcome is :dreaming and not seen.has(after) {
        seen.add(after)
        waiting.push_back((after, keys))
      }
    }
  }

  events
}

test "every meaning that's written can be found by a player" {
  chapter = chapters[each(0..chapters.size)]
  found = explore(chapter).keys().map(event => event.readings)
  for meaning in chapter.ship.meanings {
    expect found.any(readings => readings.ship == :obeyed(meaning))
  }

  for meaning in chapter.hall.meanings {
    expect found.any(readings => readings.hall == :obeyed(meaning))
  }
}

// A player who believes the clue will set out to change that thing, so that has to be worth doing.
test "if a command can work later, it can work once the thing that was blamed has changed" {
  set_time_limit(120s)
  chapter = chapters[each(0..chapters.size)]
  nodes = model.reachable(chapter, counts_stirs: false)
  var false_clues = Set<Text>()
  for at, node in nodes {
    night = night_at(chapter, node.path)
    later = model.ahead(nodes, at).map(next => nodes[next].position)

    for command, _ in node.exits {
      for side, blamed in obstacles(chapter, night, command) {
        fact = blamed else continue
        if model.meanings(chapter, node.position, command)[side] is not none { continue }
        working = later.filter(one => model.meanings(chapter, one, command)[side] is not none)
        if working.size > 0 and working.all(one => one[side].shows([fact])) {
          false_clues.add("{command}: {fact.noun.name} {fact.text}")
        }
      }
    }
  }

  expect false_clues.keys() == []
}

test "whatever happens, all of its text fits on 80 by 24" {
  set_time_limit(120s)
  chapter = chapters[each(0..chapters.size)]
  for keys in [""] + explore(chapter).values() {
    // Text that's cut off ends in an ellipsis, as the empty prompt does.
    screen = screen_after(keys, chapter)
    expect screen.count("…") == screen.count("> …")
    expect screen.count("Wish:") + screen.count("This dream is at peace.") == 2
  }
}
