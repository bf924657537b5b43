// The vocabulary. A command is one verb and one noun.

pub type Verb = catch | clear | drop | pass | play | raise | sound | strike | take

// The sleepers hear the words and don't see them, so the ship may spell one its own way.
pub table Noun | aboard: Str | is_plural: Bool {
  bar          | "bar"       | false
  bass         | "bass"      | false
  bow          | "bow"       | false
  bridge       | "bridge"    | false
  chord        | "cord"      | false
  glass        | "glass"     | false
  hands        | "hands"     | true
  horn         | "horn"      | false
  key          | "quay"      | false
  lead         | "lead"      | false
  line         | "line"      | false
  pipe         | "pipe"      | false
  pitch        | "pitch"     | false
  reel         | "reel"      | false
  scale        | "scale"     | false
  swell        | "swell"     | false
  wind         | "wind"      | false
}

pub data Command { verb: Verb, noun: Noun }

pub fn Command.new(verb: Verb, noun: Noun) -> Command { Command { verb, noun } }

pub Command is Shown {
  fn text(self) -> Text { "{@verb.name} the {@noun.name}" }
}

expect "{Command(:take, :bow)}" == "take the bow"
