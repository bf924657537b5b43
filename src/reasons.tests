import ./dream { Meaning }

const bow_down = Fact(:bow, "on a chair")
const bow_held = Fact(:bow, "in hand")
const unplayed = Fact(:chord, "unplayed")
const played = Fact(:chord, "played")

const take_bow = Command(:take, :bow)
const strike_chord = Command(:strike, :chord)

const recital = Dream {
  opening: "",
  start: [bow_down, unplayed],
  wish: "",
  peace: [played],
  meanings: [
    Meaning { command: take_bow, needs: [bow_down, unplayed], makes: [bow_held], story: "" },
    Meaning { command: strike_chord, needs: [bow_held], makes: [played], story: "" },
    Meaning { command: take_bow, needs: [played], story: "" },
  ],
}

const silence = Dream { ..recital, meanings: [] }

// Beside this dream, none of the recital's meanings is ever past.
const meddler = Dream {
  ..recital,
  meanings: [Meaning { command: strike_chord, spills: recital.start, story: "" }],
}

fn obstacle_in(facts: [Fact], command: Command, other: Dream = silence) -> Fact? {
  obstacle(recital, other, Scene { facts }, command)
}

test "what's in the way is taken from the meaning that comes nearest to fitting" {
  fading = Fact(:chord, "fading")
  expect obstacle_in([bow_held, fading], take_bow, each(silence, meddler)) == fading
}

test "a meaning that has had its turn is passed over, unless a spill could bring it back" {
  expect obstacle_in([bow_held, unplayed], take_bow) == unplayed

  expect obstacle_in([bow_held, unplayed], take_bow, meddler) == bow_held
}

test "a command that can never work again still names what's in its way" {
  broken = Fact(:bow, "broken")
  expect obstacle_in([broken, unplayed], strike_chord) == broken
}

test "a command that comes too early names what's in its way" {
  expect obstacle_in(recital.start, strike_chord) == bow_down
}

test "nothing is in the way of a command that the dream has no use for" {
  expect obstacle_in(recital.start, Command(:strike, :bow)) is none
}
