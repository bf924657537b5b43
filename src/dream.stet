// One dream, and how it reads a command.
import ./words { Command, Noun }

// How one thing in a dream stands. The text completes "the bow is …".
pub data Fact { noun: Noun, text: Text }

pub fn Fact.new(noun: Noun, text: Str) -> Fact { Fact { noun, text } }

// The whole state of a dream, which is one fact for each noun. The player sees all of it.
pub data Scene { facts: List<Fact> }

pub fn Scene.has_all(self, wanted: [Fact]) -> Bool {
  claim result == every fact in wanted { @facts.has(fact) }

  wanted.all(fact => @facts.has(fact))
}

// Each change takes the place of the fact about the same noun.
pub fn Scene.changed_by(self, changes: [Fact]) -> Scene {
  // No thing appears, vanishes or moves.
  claim result.facts.size == @facts.size
  claim every at, fact in @facts { result.facts[at].noun == fact.noun }

  // A change takes effect, and leaves the other things alone.
  claim every at, fact in @facts {
    if mentions(changes, fact.noun) {
      changes.has(result.facts[at])
    } else {
      result.facts[at] == fact
    }
  }

  Scene {
    facts: @facts.map(fact => changes.first_where(change => change.noun == fact.noun) else fact),
  }
}

pub spec fn mentions(facts: [Fact], noun: Noun) -> Bool {
  any fact in facts { fact.noun == noun }
}

// One thing that a command can mean in a dream.
pub data Meaning {
  command: Command,
  needs: List<Fact> = [],
  makes: List<Fact> = [],
  // What it changes in the other dream.
  spills: List<Fact> = [],
  story: Text,
}

// A dream as it's written. It doesn't change during play.
pub data Dream {
  opening: Text,
  start: List<Fact>,
  // The dream is at peace while all of `peace` holds. `wish` says that to the player.
  wish: Text,
  peace: List<Fact>,
  meanings: List<Meaning>,
}

pub type Reading = obeyed(Meaning) | not_understood

pub fn Reading.makes_sense(self) -> Bool { self is :obeyed(_) }

pub fn Reading.makes(self) -> List<Fact> {
  if self is :obeyed(meaning) { meaning.makes } else { [] }
}

pub fn Reading.spills(self) -> List<Fact> {
  if self is :obeyed(meaning) { meaning.spills } else { [] }
}

pub fn Dream.read(self, scene: Scene, command: Command) -> Reading {
  claim result.makes_sense()
    == any meaning in @meanings { meaning.command == command and scene.has_all(meaning.needs) }
  claim if result is :obeyed(meaning) {
    @meanings.has(meaning) and meaning.command == command and scene.has_all(meaning.needs)
  }

  // If several meanings fit, the first that's written is used.
  claim every at, meaning in @meanings {
    if fits(meaning, scene, command) and none_fits(@meanings[..at], scene, command) {
      result is :obeyed(used) and used == meaning
    }
  }

  fitting =
    @meanings.first_where(meaning => meaning.command == command and scene.has_all(meaning.needs))
  if fitting is some(meaning) { :obeyed(meaning) } else { :not_understood }
}

spec fn fits(meaning: Meaning, scene: Scene, command: Command) -> Bool {
  meaning.command == command and every need in meaning.needs { scene.facts.has(need) }
}

spec fn none_fits(meanings: [Meaning], scene: Scene, command: Command) -> Bool {
  every meaning in meanings { not fits(meaning, scene, command) }
}
