import ./dream { Meaning }

const bow_down = Fact(:bow, "on a chair")
const bow_held = Fact(:bow, "in hand")
const unplayed = Fact(:chord, "unplayed")
const played = Fact(:chord, "played")

const take_bow = Command(:take, :bow)
const strike_chord = Command(:strike, :chord)

const recital = Dream {
  opening: "",
  start: [bow_down, unplayed],
  wish: "",
  peace: [played],
  meanings: [
    Meaning { command: take_bow, needs: [bow_down, unplayed], makes: [bow_held], story: "" },
    Meaning { command: strike_chord, needs: [bow_held], makes: [played], story: "" },
    Meaning { command: take_bow, needs: [played], story: "" },
  ],
}

fn obstacle_in(facts: [Fact], command: Command) -> Fact? {
  obstacle(recital, Scene { facts }, command)
}

test "what's in the way is taken from the meaning that comes nearest to fitting" {
  fading = Fact(:chord, "fading")
  expect obstacle_in([bow_held, fading], take_bow) == fading
}

test "a command that comes too early names what's in its way" {
  expect obstacle_in(recital.start, strike_chord) == bow_down
}

test "nothing is in the way of a command that the dream has no use for" {
  expect obstacle_in(recital.start, Command(:strike, :bow)) is none
}
