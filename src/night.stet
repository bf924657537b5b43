// Two sleepers, and what one command does to them both.
import ./dream { Dream, Fact, Reading, Scene, mentions }
import ./words { Command, Noun, Verb }

pub data Chapter {
  title: Text,
  hour: Text,
  verbs: List<Verb>,
  ship: Dream,
  hall: Dream,
  // How soundly both sleep at the start.
  sleep: Sleep = :deep,
  // The stirs in its quietest solution, which a test checks by searching.
  fewest_stirs: Size,
  ending: Text,
}

pub fn Chapter.nouns(self) -> List<Noun> { @ship.start.map(fact => fact.noun) }

pub fn Chapter.commands(self) -> List<Command> {
  claim every command: Command { result.has(command) == offers(self, command) }

  @verbs.flat_map(verb => @nouns().map(noun => Command(verb, noun)))
}

pub spec fn offers(chapter: Chapter, command: Command) -> Bool {
  chapter.verbs.has(command.verb) and mentions(chapter.ship.start, command.noun)
}

pub table Sleep | stirs: Size {
  deep          | 0
  light         | 1
  restless      | 2
  awake         | 3
}

table stirred(sleep: Sleep) -> Sleep {
  :deep               => :light
  :light              => :restless
  :restless or :awake => :awake
}

pub data Sleeper { scene: Scene, sleep: Sleep }

// All that a command can change.
pub data Night { ship: Sleeper, hall: Sleeper }

pub fn Night.stirs(self) -> Int { @ship.sleep.stirs + @hall.sleep.stirs }

pub fn Chapter.start(self) -> Night {
  Night {
    ship: Sleeper { scene: Scene { facts: @ship.start }, sleep: @sleep },
    hall: Sleeper { scene: Scene { facts: @hall.start }, sleep: @sleep },
  }
}

// What each dream made of one command.
pub data Readings { ship: Reading, hall: Reading }

pub fn Chapter.read(self, night: Night, command: Command) -> Readings {
  Readings {
    ship: @ship.read(night.ship.scene, command),
    hall: @hall.read(night.hall.scene, command),
  }
}

// Returns the night as it stands once both sleepers have heard the command.
pub fn Chapter.obey(self, night: Night, command: Command) -> Night {
  spec ship = @ship.read(night.ship.scene, command)
  spec hall = @hall.read(night.hall.scene, command)

  // Both dreams change by what the command meant before either of them changed.
  claim result.ship.scene == night.ship.scene.changed_by(ship.makes()).changed_by(hall.spills())
  claim result.hall.scene == night.hall.scene.changed_by(hall.makes()).changed_by(ship.spills())

  // This is what that comes to for each thing, said without the helpers that the code calls.
  claim is_changed_as_written(night.ship.scene, result.ship.scene, own: ship, other: hall)
  claim is_changed_as_written(night.hall.scene, result.hall.scene, own: hall, other: ship)

  // A sleeper stirs once if only the other dream understood, and otherwise not at all.
  claim stirs_if(hall.makes_sense() and not ship.makes_sense(), night.ship.sleep, result.ship.sleep)
  claim stirs_if(ship.makes_sense() and not hall.makes_sense(), night.hall.sleep, result.hall.sleep)

  // No command disturbs both of them.
  claim result.ship.sleep == night.ship.sleep or result.hall.sleep == night.hall.sleep

  readings = @read(night, command)
  Night {
    ship: night.ship.after(readings.ship, readings.hall),
    hall: night.hall.after(readings.hall, readings.ship),
  }
}

spec fn is_changed_as_written(before: Scene, after: Scene, own: Reading, other: Reading) -> Bool {
  after.facts.size == before.facts.size and every at, fact in before.facts {
    after.facts[at].noun == fact.noun and may_become(fact, after.facts[at], own, other)
  }
}

// A spill wins over the dream's own change, and a thing that neither mentions stays as it was.
spec fn may_become(before: Fact, after: Fact, own: Reading, other: Reading) -> Bool {
  if other is :obeyed(theirs) and mentions(theirs.spills, before.noun) {
    theirs.spills.has(after)
  } else if own is :obeyed(ours) and mentions(ours.makes, before.noun) {
    ours.makes.has(after)
  } else {
    after == before
  }
}

spec fn stirs_if(is_left_out: Bool, before: Sleep, after: Sleep) -> Bool {
  if is_left_out and before != :awake { after.stirs == before.stirs + 1 } else { after == before }
}

fn Sleeper.after(self, own: Reading, other: Reading) -> Sleeper {
  Sleeper {
    scene: @scene.changed_by(own.makes()).changed_by(other.spills()),
    sleep: if other.makes_sense() and not own.makes_sense() { stirred(@sleep) } else { @sleep },
  }
}

// If the dreams changed places, each would come out just the same.
pub proof fn neither_dream_goes_first(chapter: Chapter, night: Night, command: Command) {
  spec swapped = Chapter { ..chapter, ship: chapter.hall, hall: chapter.ship }
  claim swapped.obey(mirrored(night), command) == mirrored(chapter.obey(night, command))
}

spec fn mirrored(night: Night) -> Night { Night { ship: night.hall, hall: night.ship } }

pub type Outcome = dreaming | at_peace | woken

pub fn Chapter.outcome(self, night: Night) -> Outcome {
  spec both_sleep = night.ship.sleep != :awake and night.hall.sleep != :awake
  claim (result == :woken) == not both_sleep
  claim (result == :at_peace)
    == (both_sleep and holds(@ship.peace, night.ship) and holds(@hall.peace, night.hall))

  if night.ship.sleep is :awake or night.hall.sleep is :awake { return :woken }
  is_at_peace = night.ship.scene.has_all(@ship.peace) and night.hall.scene.has_all(@hall.peace)
  if is_at_peace { :at_peace } else { :dreaming }
}

spec fn holds(facts: [Fact], sleeper: Sleeper) -> Bool {
  every fact in facts { sleeper.scene.facts.has(fact) }
}
