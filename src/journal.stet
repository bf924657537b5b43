// What the player has seen happen in one chapter. Nothing is ever taken out of it.
import ./dream { Dream, Reading, Scene }
import ./night { Chapter, Night }
import ./words { Command }

// What one dream told when it obeyed a command.
pub data Story { command: Command, text: Text }

// Each dream's stories are in the order that they were found.
pub type Journal {
  pub readonly tried: List<Command> = [],
  pub readonly ship: List<Story> = [],
  pub readonly hall: List<Story> = [],
}

pub fn Journal.new() -> Journal { Journal {} }

// `night` is the one that hears the command.
pub fn Journal.record(edit self, chapter: Chapter, night: Night, command: Command) {
  readings = chapter.read(night, command)
  @tried.push_unique(command)
  add_story(edit @ship, command, readings.ship)
  add_story(edit @hall, command, readings.hall)
}

fn add_story(edit stories: List<Story>, command: Command, reading: Reading) {
  if reading is :obeyed(meaning) { stories.push_unique(Story { command, text: meaning.story }) }
}

pub fn Journal.story_count(self) -> Int { @ship.size + @hall.size }

// Returns words such as "3 of 13".
pub fn Journal.tally(self, chapter: Chapter) -> Text {
  "{@story_count()} of {story_total(chapter.ship) + story_total(chapter.hall)}"
}

// Two meanings of a command may tell the same story.
fn story_total(dream: Dream) -> Size {
  Set.of(dream.meanings.map(meaning => Story {
    command: meaning.command,
    text: meaning.story,
  })).size
}
