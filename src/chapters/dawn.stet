// Each dream holds things that the other needs, and "pass" trades them. A trade only works because
// both dreams read the command before either changes. Each sleeper can stand just one stir.
import /src/dream { Dream, Fact, Meaning }
import /src/night { Chapter }
import /src/words { Command }

pub const chapter = Chapter {
  title: "One Dream",
  hour: "first light",
  verbs: [:pass, :raise, :strike, :take],
  ship,
  hall,
  sleep: :light,
  fewest_stirs: 2,
  ending: "There is only one dream now, and they are both in it. At breakfast, each will begin to tell it to the other. You tiptoe out, and let them sleep.",
}

const ship_rope = Fact(:line, "a rope, too heavy for one")
const ship_tune = Fact(:line, "a tune that wants a chorus")
const ship_spyglass = Fact(:glass, "a spyglass")
const ship_wine = Fact(:glass, "a wineglass, clear as a bell")
const crew_asleep = Fact(:hands, "asleep till the bell rings")
const crew_glum = Fact(:hands, "on deck, too glum to haul")
const crew_singing = Fact(:hands, "singing, and ready to haul")
const hands_joined = Fact(:hands, "joined")
const pitch_heavy = Fact(:pitch, "too wild to see straight")
const pitch_easy = Fact(:pitch, "steadied by the sail")
const bow_lost = Fact(:bow, "pointing nowhere")
const bow_aimed = Fact(:bow, "pointing at a lighted hall")
const bow_arrived = Fact(:bow, "nosing up the center aisle")

const hall_rope = Fact(:line, "a rope, tied to the curtain")
const hall_tune = Fact(:line, "a tune for a violin")
const hall_spyglass = Fact(:glass, "a spyglass")
const hall_wine = Fact(:glass, "a wineglass, pitched at A")
const house_hidden = Fact(:hands, "hidden by a ropeless curtain")
const house_waiting = Fact(:hands, "folded in nine hundred laps")
const house_clapping = Fact(:hands, "applauding")
const pitch_forgotten = Fact(:pitch, "forgotten")
const pitch_ringing = Fact(:pitch, "ringing in the air")
const pitch_matched = Fact(:pitch, "true on all four strings")
const bow_missing = Fact(:bow, "lost, far out in the seats")
const bow_spotted = Fact(:bow, "up in the third balcony")
const bow_in_hand = Fact(:bow, "in Ivo's hand")
const bow_taken = Fact(:bow, "made to a ship in the aisle")

const ship = Dream {
  opening: "It's nearly morning, and sleep is thin. Mara is sure that someone is out there, tuning up.",
  start: [ship_rope, ship_spyglass, crew_asleep, pitch_heavy, bow_lost],
  wish: "to hoist sail, spy him out, go to the bow and take his hands.",
  peace: [hands_joined],
  meanings: [
    Meaning {
      command: Command(:pass, :line),
      needs: [ship_rope],
      spills: [hall_rope],
      story: "She throws the rope into the fog. The fog throws back a tune.",
    },
    Meaning {
      command: Command(:pass, :line),
      needs: [ship_tune],
      spills: [hall_tune],
      story: "She hums the tune over the side, and her rope lands at her feet.",
    },
    Meaning {
      command: Command(:pass, :glass),
      needs: [ship_spyglass],
      spills: [hall_spyglass],
      story: "She hands the spyglass to nobody, and nobody hands her a glass of wine.",
    },
    Meaning {
      command: Command(:pass, :glass),
      needs: [ship_wine],
      spills: [hall_wine],
      story: "She trades the wine for her spyglass. For a moment, their fingers touch.",
    },
    Meaning {
      command: Command(:strike, :glass),
      needs: [ship_wine, crew_asleep],
      makes: [crew_glum],
      spills: [pitch_ringing],
      story: "She strikes eight bells on the wineglass. It wakes the crew, and rings on beyond them.",
    },
    Meaning {
      command: Command(:strike, :glass),
      needs: [ship_wine],
      spills: [pitch_ringing],
      story: "She flicks the wineglass, and the note sails off to someone who needs it.",
    },
    Meaning {
      command: Command(:raise, :hands),
      needs: [crew_asleep],
      makes: [crew_glum],
      story: "All hands! They climb on deck in their dressing gowns, deeply wronged.",
    },
    Meaning {
      command: Command(:raise, :line),
      needs: [ship_tune, crew_glum],
      makes: [crew_singing],
      story: "She raises the tune, and one by one the crew turn it into a shanty.",
    },
    Meaning {
      command: Command(:raise, :line),
      needs: [ship_tune, crew_asleep],
      story: "She sings a verse to the empty deck, and leaves room for the chorus.",
    },
    Meaning {
      command: Command(:raise, :line),
      needs: [pitch_heavy, ship_rope, crew_singing],
      makes: [pitch_easy],
      story: "They haul on the beat. Up goes a sail of red velvet, and the ship stops pitching.",
    },
    Meaning {
      command: Command(:raise, :glass),
      needs: [ship_spyglass, pitch_easy, bow_lost],
      makes: [bow_aimed],
      story: "There! A concert hall, afloat, with all its doors open. She puts the helm over.",
    },
    Meaning {
      command: Command(:raise, :glass),
      needs: [ship_wine],
      story: "She drinks to absent friends, and has a feeling that she's being watched.",
    },
    Meaning {
      command: Command(:take, :pitch),
      needs: [pitch_heavy],
      story: "She takes the pitch of the deck in her knees. It's in three-four time.",
    },
    Meaning {
      command: Command(:take, :bow),
      needs: [bow_aimed],
      makes: [bow_arrived],
      story: "She runs to the bow, as the ship glides in past the cloakroom.",
    },
    Meaning {
      command: Command(:take, :hands),
      needs: [bow_arrived],
      makes: [hands_joined],
      story: "She leans out over the footlights. “There you are,” she says.",
    },
  ],
}

const hall = Dream {
  opening: "It's the last piece of the night. Ivo has no bow and no pitch, and he can smell the sea.",
  start: [hall_tune, hall_wine, house_hidden, pitch_forgotten, bow_missing],
  wish: "to find his bow, play in tune to the house, and take her hands.",
  peace: [hands_joined],
  meanings: [
    Meaning {
      command: Command(:pass, :line),
      needs: [hall_tune],
      spills: [ship_tune],
      story: "He passes the tune into the wings, and a wet rope comes back.",
    },
    Meaning {
      command: Command(:pass, :line),
      needs: [hall_rope],
      spills: [ship_rope],
      story: "He tosses the rope into the dark. His tune returns, with a suntan.",
    },
    Meaning {
      command: Command(:pass, :glass),
      needs: [hall_wine],
      spills: [ship_wine],
      story: "He sets down his wine. When he looks again, it's a brass telescope.",
    },
    Meaning {
      command: Command(:pass, :glass),
      needs: [hall_spyglass],
      spills: [ship_spyglass],
      story: "He holds out the spyglass, and gets his wine back. The stem is warm.",
    },
    Meaning {
      command: Command(:strike, :glass),
      needs: [hall_wine, pitch_forgotten],
      makes: [pitch_ringing],
      story: "He taps the wineglass, and it gives him a perfect, slightly fruity A.",
    },
    Meaning {
      command: Command(:raise, :line),
      needs: [hall_rope, house_hidden],
      makes: [house_waiting],
      story: "He hauls like a sailor. The red curtain goes up, and up, and away.",
    },
    Meaning {
      command: Command(:raise, :line),
      needs: [house_waiting, hall_tune, pitch_matched],
      makes: [house_clapping],
      story: "He lifts the tune as high as it will go. Outside, a ship's crew is singing along.",
    },
    Meaning {
      command: Command(:raise, :hands),
      needs: [house_waiting],
      story: "He asks who else can hear gulls. Nine hundred hands go up.",
    },
    Meaning {
      command: Command(:raise, :glass),
      needs: [bow_missing, hall_spyglass, house_waiting],
      makes: [bow_spotted],
      story: "He sweeps the house with the spyglass. Bow ho! It's in the third balcony.",
    },
    Meaning {
      command: Command(:raise, :glass),
      needs: [hall_wine, house_clapping],
      story: "He toasts the house. The wine catches the lamps, and flashes like a lighthouse.",
    },
    Meaning {
      command: Command(:take, :bow),
      needs: [bow_spotted],
      makes: [bow_in_hand],
      story: "Now that he has seen it so close, he just reaches out and picks it up.",
    },
    Meaning {
      command: Command(:take, :bow),
      needs: [bow_in_hand, house_clapping],
      makes: [bow_taken],
      story: "He bows very low. When he straightens up, there's a ship in the aisle.",
    },
    Meaning {
      command: Command(:take, :pitch),
      needs: [pitch_ringing, bow_in_hand],
      makes: [pitch_matched],
      story: "He takes the note out of the air, and tunes all four strings to it.",
    },
    Meaning {
      command: Command(:take, :hands),
      needs: [bow_taken],
      makes: [hands_joined],
      story: "He puts down the violin and reaches up. “There you are,” he says.",
    },
  ],
}
