// What the player has seen happen in one chapter. Nothing is ever taken out of it.
import ./dream { Dream, Meaning, Reading, Scene }
import ./night { Chapter, Night }
import ./words { Command }

// What one dream told when it obeyed a command.
pub data Story { command: Command, text: Text }

// A command, and every thing in both dreams as they heard it. The sleepers' meters don't matter.
data Attempt { ship: Scene, hall: Scene, command: Command }

fn Attempt.new(night: Night, command: Command) -> Attempt {
  Attempt { ship: night.ship.scene, hall: night.hall.scene, command }
}

pub type Effect = both_obeyed | nothing | ship_left_out | hall_left_out

table effect(ship_obeyed: Bool, hall_obeyed: Bool) -> Effect {
  true  | true  => :both_obeyed
  false | false => :nothing
  false | true  => :ship_left_out
  true  | false => :hall_left_out
}

// Each dream's stories are in the order that they were found.
pub type Journal {
  pub readonly tried: List<Command> = [],
  pub readonly ship: List<Story> = [],
  pub readonly hall: List<Story> = [],
  effects: Map<Attempt, Effect> = Map(),
}

pub fn Journal.new() -> Journal { Journal {} }

pub spec fn is_blank(journal: Journal) -> Bool {
  journal.tried.is_empty()
    and journal.ship.is_empty()
    and journal.hall.is_empty()
    and every night: Night {
      every command: Command { journal.last_time(night, command) is none }
    }
}

// `night` is the one that hears the command.
pub fn Journal.record(edit self, chapter: Chapter, night: Night, command: Command) {
  claim has_learned(self, old self, chapter, night, command)

  // The count rises for just the commands that a story hint takes to be new.
  claim (@ship.size + @hall.size > (old @ship).size + (old @hall).size)
    == tells_new_story(old self, chapter, night, command)

  // A reminder names just the sleeper who would stir again, whatever the meters show by then.
  claim every later: Night {
    if has_same_things(later, night) and chapter.outcome(later) is :dreaming {
      foretells(@last_time(later, command), later, chapter.obey(later, command))
    }
  }

  readings = chapter.read(night, command)
  @tried.push_unique(command)
  add_story(edit @ship, command, readings.ship)
  add_story(edit @hall, command, readings.hall)
  @effects[Attempt(night, command)] =
    effect(readings.ship.makes_sense(), readings.hall.makes_sense())
}

// The journal has gained what this command showed, and is otherwise as it was.
pub spec fn has_learned(
  after: Journal,
  before: Journal,
  chapter: Chapter,
  night: Night,
  command: Command,
) -> Bool {
  ship = chapter.ship.read(night.ship.scene, command)
  hall = chapter.hall.read(night.hall.scene, command)
  after.tried == (if before.tried.has(command) { before.tried } else { before.tried + [command] })
    and has_gained_story(after.ship, before.ship, command, ship)
    and has_gained_story(after.hall, before.hall, command, hall)
    and every other: Night {
      every typed: Command {
        if typed == command and has_same_things(other, night) {
          after.last_time(other, typed) is some(kept) and is_effect_of(kept, ship, hall)
        } else {
          after.last_time(other, typed) == before.last_time(other, typed)
        }
      }
    }
}

spec fn has_gained_story(
  after: [Story],
  before: [Story],
  command: Command,
  reading: Reading,
) -> Bool {
  :obeyed(meaning) = reading else return after == before
  story = Story { command, text: meaning.story }
  if before.has(story) { after == before } else { after == before + [story] }
}

spec fn has_same_things(one: Night, other: Night) -> Bool {
  one.ship.scene == other.ship.scene and one.hall.scene == other.hall.scene
}

spec fn is_effect_of(kept: Effect, ship: Reading, hall: Reading) -> Bool {
  (ship is :obeyed(_)) == (kept is :both_obeyed | :hall_left_out)
    and (hall is :obeyed(_)) == (kept is :both_obeyed | :ship_left_out)
}

spec fn foretells(kept: Effect?, before: Night, after: Night) -> Bool {
  (kept is some(:ship_left_out)) == (after.ship.sleep != before.ship.sleep)
    and (kept is some(:hall_left_out)) == (after.hall.sleep != before.hall.sleep)
}

fn add_story(edit stories: List<Story>, command: Command, reading: Reading) {
  if reading is :obeyed(meaning) { stories.push_unique(Story { command, text: meaning.story }) }
}

// Returns none unless the command has been said with every thing just as it is in this night.
pub fn Journal.last_time(self, night: Night, command: Command) -> Effect? {
  @effects.get(Attempt(night, command))
}

// Returns true if either dream would answer the command with a story that isn't here yet.
pub fn Journal.would_gain_story(self, chapter: Chapter, night: Night, command: Command) -> Bool {
  claim result == tells_new_story(self, chapter, night, command)

  readings = chapter.read(night, command)
  (readings.ship is :obeyed(aboard) and not has_story(@ship, aboard))
    or (readings.hall is :obeyed(on_stage) and not has_story(@hall, on_stage))
}

pub spec fn tells_new_story(
  journal: Journal,
  chapter: Chapter,
  night: Night,
  command: Command,
) -> Bool {
  is_new(journal.ship, command, chapter.ship.read(night.ship.scene, command))
    or is_new(journal.hall, command, chapter.hall.read(night.hall.scene, command))
}

spec fn is_new(stories: [Story], command: Command, reading: Reading) -> Bool {
  reading is :obeyed(meaning) and not stories.has(Story { command, text: meaning.story })
}

pub spec fn lacks_nothing(journal: Journal, chapter: Chapter) -> Bool {
  has_all_of(journal.ship, chapter.ship) and has_all_of(journal.hall, chapter.hall)
}

spec fn has_all_of(stories: [Story], dream: Dream) -> Bool {
  every meaning in dream.meanings {
    stories.has(Story { command: meaning.command, text: meaning.story })
  }
}

pub fn Journal.has_every_story(self, chapter: Chapter) -> Bool {
  claim result == lacks_nothing(self, chapter)

  chapter.ship.meanings.all(meaning => has_story(@ship, meaning))
    and chapter.hall.meanings.all(meaning => has_story(@hall, meaning))
}

fn has_story(stories: [Story], meaning: Meaning) -> Bool {
  stories.has(Story { command: meaning.command, text: meaning.story })
}

pub fn Journal.story_count(self) -> Int { @ship.size + @hall.size }

// Returns words such as "3 of 13".
pub fn Journal.tally(self, chapter: Chapter) -> Text {
  "{@story_count()} of {story_total(chapter.ship) + story_total(chapter.hall)}"
}

// Two meanings of a command may tell the same story.
fn story_total(dream: Dream) -> Size {
  Set.of(dream.meanings.map(meaning => Story {
    command: meaning.command,
    text: meaning.story,
  })).size
}
