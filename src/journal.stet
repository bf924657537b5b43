// What the player has seen happen in one chapter. Nothing is ever taken out of it.
import ./dream { Dream, Reading, Scene }
import ./night { Chapter, Night }
import ./words { Command }

// What one dream told when it obeyed a command.
pub data Story { command: Command, text: Text }

// A command, and every thing in both dreams as they heard it. The sleepers' meters don't matter.
data Attempt { ship: Scene, hall: Scene, command: Command }

fn Attempt.new(night: Night, command: Command) -> Attempt {
  Attempt { ship: night.ship.scene, hall: night.hall.scene, command }
}

pub type Effect = both_obeyed | nothing | ship_left_out | hall_left_out

table effect(ship_obeyed: Bool, hall_obeyed: Bool) -> Effect {
  true  | true  => :both_obeyed
  false | false => :nothing
  false | true  => :ship_left_out
  true  | false => :hall_left_out
}

// Each dream's stories are in the order that they were found.
pub type Journal {
  pub readonly tried: List<Command> = [],
  pub readonly ship: List<Story> = [],
  pub readonly hall: List<Story> = [],
  effects: Map<Attempt, Effect> = Map(),
}

pub fn Journal.new() -> Journal { Journal {} }

// `night` is the one that hears the command.
pub fn Journal.record(edit self, chapter: Chapter, night: Night, command: Command) {
  readings = chapter.read(night, command)
  @tried.push_unique(command)
  add_story(edit @ship, command, readings.ship)
  add_story(edit @hall, command, readings.hall)
  @effects[Attempt(night, command)] =
    effect(readings.ship.makes_sense(), readings.hall.makes_sense())
}

fn add_story(edit stories: List<Story>, command: Command, reading: Reading) {
  if reading is :obeyed(meaning) { stories.push_unique(Story { command, text: meaning.story }) }
}

// Returns none unless the command has been said with every thing just as it is in this night.
pub fn Journal.last_time(self, night: Night, command: Command) -> Effect? {
  @effects.get(Attempt(night, command))
}

pub fn Journal.story_count(self) -> Int { @ship.size + @hall.size }

// Returns words such as "3 of 13".
pub fn Journal.tally(self, chapter: Chapter) -> Text {
  "{@story_count()} of {story_total(chapter.ship) + story_total(chapter.hall)}"
}

// Two meanings of a command may tell the same story.
fn story_total(dream: Dream) -> Size {
  Set.of(dream.meanings.map(meaning => Story {
    command: meaning.command,
    text: meaning.story,
  })).size
}
