const bow_down = Fact(:bow, "on a chair")
const bow_held = Fact(:bow, "in hand")
const unplayed = Fact(:chord, "unplayed")
const played = Fact(:chord, "played")

const pick_up = Meaning {
  command: Command(:take, :bow),
  needs: [bow_down, unplayed],
  makes: [bow_held],
  story: "He picks it up.",
}

const play = Meaning {
  command: Command(:strike, :chord),
  needs: [bow_held],
  makes: [played],
  story: "He plays.",
}

const bend = Meaning { command: Command(:take, :bow), needs: [played], story: "He bends." }

const recital = Dream {
  opening: "",
  start: [bow_down, unplayed],
  wish: "",
  peace: [played],
  meanings: [pick_up, play, bend],
}

fn reading(facts: [Fact], command: Command) -> Reading { recital.read(Scene { facts }, command) }

test "the same words mean different things as the scene changes" {
  expect reading([bow_down, unplayed], Command(:take, :bow)) == :obeyed(pick_up)
  expect reading([bow_held, played], Command(:take, :bow)) == :obeyed(bend)
}

test "if two meanings fit, the first that's written is used" {
  wave = Meaning { command: pick_up.command, story: "He waves." }
  for meanings in [[pick_up, wave], [wave, pick_up]] {
    dream = Dream { ..recital, meanings: [play] + meanings }
    expect dream.read(Scene { facts: recital.start }, pick_up.command) == :obeyed(meanings[0])
  }
}

test "a command isn't understood if it comes too early, or the dream has no use for it" {
  expect reading(recital.start, Command(:strike, each(:chord, :bow))) == :not_understood
}

test "a change replaces the fact about its noun, and keeps the order" {
  scene = Scene { facts: recital.start }
  expect scene.changed_by([bow_held]).facts == [bow_held, unplayed]
  expect scene.changed_by([played, bow_held]).facts == [bow_held, played]
  expect scene.changed_by([]) == scene
}
