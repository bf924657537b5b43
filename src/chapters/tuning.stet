// The first chapter is forgiving. One command has to be one-sided, so that the player sees a stir.
import /src/dream { Dream, Fact, Meaning }
import /src/night { Chapter }
import /src/words { Command }

pub const chapter = Chapter {
  title: "Tuning Up",
  hour: "eleven o'clock",
  verbs: [:take, :strike],
  ship,
  hall,
  fewest_stirs: 1,
  ending: "The sea hushes along a dry hull, and it sounds just like applause. In a small bedroom, two people breathe out at the same time.",
}

const bow_leaking = Fact(:bow, "leaking, with nobody there")
const bow_reached = Fact(:bow, "leaking at Mara's knees")
const bow_sealed = Fact(:bow, "sealed tight")
const bow_perch = Fact(:bow, "her seat under the stars")
const pitch_hard = Fact(:pitch, "one hard black lump")
const pitch_broken = Fact(:pitch, "in pieces on the deck")
const pitch_used = Fact(:pitch, "warm and soft")
const cord_hanging = Fact(:chord, "hanging on its peg")
const cord_held = Fact(:chord, "in her hand, untarred")
const cord_tarred = Fact(:chord, "tarred and ready")
const cord_driven = Fact(:chord, "driven into the seam")

const ship = Dream {
  opening: "Mara is alone on a small ship. Somewhere forward, the sea is letting itself in.",
  start: [bow_leaking, pitch_hard, cord_hanging],
  wish: "to hammer tarred cord into the leak, then sit in the bow.",
  peace: [bow_perch],
  meanings: [
    Meaning {
      command: Command(:take, :bow),
      needs: [bow_leaking],
      makes: [bow_reached],
      story: "She takes her place in the bow, and finds the seam that is weeping.",
    },
    Meaning {
      command: Command(:take, :bow),
      needs: [bow_sealed],
      makes: [bow_perch],
      story: "She takes the very tip of the bow, and lets her feet hang over the stars.",
    },
    Meaning {
      command: Command(:strike, :bow),
      story: "She thumps the planks. Something large and polite thumps back.",
    },
    Meaning {
      command: Command(:strike, :pitch),
      needs: [pitch_hard],
      makes: [pitch_broken],
      story: "She swings the mallet, and the pitch cracks like toffee.",
    },
    Meaning {
      command: Command(:take, :pitch),
      needs: [pitch_broken, cord_held],
      makes: [pitch_used, cord_tarred],
      story: "She gathers up the pitch, warms it in her palms and rubs it along the cord.",
    },
    Meaning {
      command: Command(:take, :chord),
      needs: [cord_hanging],
      makes: [cord_held],
      story: "She lifts the cord from its peg. It smells of her grandfather's shed.",
    },
    Meaning {
      command: Command(:strike, :chord),
      needs: [cord_tarred, bow_reached],
      makes: [cord_driven, bow_sealed],
      story: "Three blows drive the cord into the seam. The sea gives up, and goes back outside.",
    },
  ],
}

const bow_on_chair = Fact(:bow, "lying across a chair")
const bow_in_hand = Fact(:bow, "in Ivo's hand")
const bow_taken = Fact(:bow, "long, low and deserved")
const pitch_silent = Fact(:pitch, "asleep in the tuning fork")
const pitch_ringing = Fact(:pitch, "ringing, but not yet his")
const pitch_matched = Fact(:pitch, "true on all four strings")
const chord_unplayed = Fact(:chord, "still unplayed")
const chord_played = Fact(:chord, "glowing in the rafters")

const hall = Dream {
  opening: "Ivo is on stage with a violin that he has never seen before. Nine hundred people wait.",
  start: [bow_on_chair, pitch_silent, chord_unplayed],
  wish: "to tune the violin, play one true chord, and take his bow.",
  peace: [bow_taken],
  meanings: [
    Meaning {
      command: Command(:take, :bow),
      needs: [chord_played, bow_in_hand],
      makes: [bow_taken],
      story: "He bends from the waist. The applause comes down like warm rain.",
    },
    Meaning {
      command: Command(:take, :bow),
      needs: [bow_on_chair],
      makes: [bow_in_hand],
      story: "He picks up the bow. It weighs about as much as a held breath.",
    },
    Meaning {
      command: Command(:strike, :bow),
      needs: [bow_in_hand],
      story: "He raps the bow on the music stand. Nine hundred people sit up straight.",
    },
    Meaning {
      command: Command(:strike, :pitch),
      needs: [pitch_silent],
      makes: [pitch_ringing],
      story: "He knocks the fork on his knee, and a thin silver A stands up in the air.",
    },
    Meaning {
      command: Command(:take, :pitch),
      needs: [pitch_ringing, bow_in_hand],
      makes: [pitch_matched],
      story: "He takes his pitch from the fork, and turns the pegs until the strings agree.",
    },
    Meaning {
      command: Command(:strike, :chord),
      needs: [chord_unplayed, pitch_matched],
      makes: [chord_played],
      story: "Four strings speak at once. The chord rises to the roof, and stays there.",
    },
  ],
}
