// The direct way wins with three stirs. The quiet way is to lose the fish once, on purpose.
import /src/dream { Dream, Fact, Meaning }
import /src/night { Chapter }
import /src/words { Command }

pub const chapter = Chapter {
  title: "Catch and Release",
  hour: "two o'clock",
  verbs: [:catch, :drop, :play, :take],
  ship,
  hall,
  fewest_stirs: 1,
  ending: "Something huge and silver turns in the deep, in time to the music. Under the blanket, two pairs of feet have begun to twitch.",
}

const line_dry = Fact(:line, "wound in")
const line_trailing = Fact(:line, "trailing in the wake")
const line_taut = Fact(:line, "taut and humming")
const line_loose = Fact(:line, "whipping loose in the air")
const bass_free = Fact(:bass, "swimming under the keel")
const bass_fighting = Fact(:bass, "hooked and fighting")
const bass_tired = Fact(:bass, "tired enough to reel in")
const bass_aboard = Fact(:bass, "on deck, looking at her")
const reel_full = Fact(:reel, "wound full")
const reel_out = Fact(:reel, "run out")
const scale_on_fish = Fact(:scale, "on the fish, moon-bright")
const scale_kept = Fact(:scale, "shining in Mara's pocket")

const ship = Dream {
  opening: "A sea bass as long as the ship is keeping pace below. One of its scales is the moon.",
  start: [line_dry, bass_free, reel_full, scale_on_fish],
  wish: "to keep one scale, with the bass set free and the reel wound in.",
  peace: [scale_kept, bass_free, reel_full],
  meanings: [
    Meaning {
      command: Command(:drop, :line),
      needs: [line_dry, bass_free],
      makes: [line_trailing, reel_out],
      story: "She baits the hook with a pajama button, and drops it over the stern.",
    },
    Meaning {
      command: Command(:catch, :bass),
      needs: [bass_free, line_trailing],
      makes: [bass_fighting, line_taut],
      story: "The bass takes the button, and then takes the ship for a walk.",
    },
    Meaning {
      command: Command(:play, :bass),
      needs: [bass_fighting],
      makes: [bass_tired],
      story: "She plays the fish, a yard given and a yard won, until it yawns.",
    },
    Meaning {
      command: Command(:play, :reel),
      needs: [bass_fighting],
      makes: [bass_tired],
      story: "She plays out the reel. The bass runs twice around the world, and comes back tired.",
    },
    Meaning {
      command: Command(:take, :reel),
      needs: [bass_tired],
      makes: [bass_aboard, line_dry, reel_full],
      story: "She takes the reel and winds. The bass steps aboard, like a duchess from a bath.",
    },
    Meaning {
      command: Command(:take, :reel),
      needs: [bass_free, reel_out],
      makes: [line_dry, reel_full],
      story: "Tick, tick, tick. She winds in the line, and gets her button back.",
    },
    Meaning {
      command: Command(:take, :scale),
      needs: [scale_on_fish, bass_aboard],
      makes: [scale_kept],
      story: "The moon comes away in her fingers. There's a new one growing underneath.",
    },
    Meaning {
      command: Command(:drop, :bass),
      needs: [bass_aboard],
      makes: [bass_free, line_loose, reel_out],
      story: "She tips it over the rail. It runs out all her line for fun, and spits the hook.",
    },
    Meaning {
      command: Command(:drop, :bass),
      needs: [bass_tired],
      makes: [bass_free, line_loose],
      story: "So near, and she lets it go. The line leaps out of the sea and writes on the air.",
    },
    Meaning {
      command: Command(:drop, :bass),
      needs: [bass_fighting],
      makes: [bass_free, line_loose],
      story: "She lets it throw the hook. The line comes whipping back over her head.",
    },
    Meaning {
      command: Command(:catch, :line),
      needs: [line_loose],
      makes: [line_trailing],
      story: "She snatches the flying line, and lays it back on the water.",
    },
  ],
}

const line_jingle = Fact(:line, "a jingle stuck in his head")
const line_missing = Fact(:line, "waiting inside the bass")
const line_floating = Fact(:line, "floating, free to catch")
const line_learned = Fact(:line, "his by heart")
const bass_toppling = Fact(:bass, "toppling, very slowly")
const bass_held = Fact(:bass, "filling both his arms")
const reel_waiting = Fact(:reel, "waiting for a tune")
const reel_whirling = Fact(:reel, "whirling, one dancer short")
const reel_joined = Fact(:reel, "whirling, with Ivo in it")
const scale_unplayed = Fact(:scale, "the flourish, yet to come")
const scale_running = Fact(:scale, "running on by itself")

const hall = Dream {
  opening: "The seats are gone, and dancers stand in rows. The band is one double bass, falling over.",
  start: [line_jingle, bass_toppling, reel_waiting, scale_unplayed],
  wish: "to play a reel, top it with a scale, and then join the dance.",
  peace: [reel_joined],
  meanings: [
    Meaning {
      command: Command(:drop, :line),
      needs: [line_jingle],
      makes: [line_missing],
      story: "He drops the line about discount carpets. He has been humming it since he was nine.",
    },
    Meaning {
      command: Command(:catch, :bass),
      needs: [bass_toppling, reel_joined],
      makes: [bass_held, reel_whirling],
      story: "He breaks from the dance to save the bass, which didn't need saving.",
    },
    Meaning {
      command: Command(:catch, :bass),
      needs: [bass_toppling],
      makes: [bass_held],
      story: "He catches it by the waist, like the end of a tango.",
    },
    Meaning {
      command: Command(:play, :bass),
      needs: [bass_held, line_missing],
      makes: [line_floating],
      story: "One pluck, and a bass line walks out and strolls about overhead.",
    },
    Meaning {
      command: Command(:play, :bass),
      needs: [bass_held, line_jingle],
      story: "Out come the carpets, at low, low prices. The dancers study their shoes.",
    },
    Meaning {
      command: Command(:catch, :line),
      needs: [line_floating],
      makes: [line_learned],
      story: "He catches the line as it goes by, and finds that he has always known it.",
    },
    Meaning {
      command: Command(:play, :reel),
      needs: [reel_waiting, line_learned, bass_held],
      makes: [reel_whirling],
      story: "He plays a reel, and the whole floor begins to turn like a plate.",
    },
    Meaning {
      command: Command(:take, :scale),
      needs: [scale_unplayed, reel_whirling, bass_held],
      makes: [scale_running],
      story: "He takes the scale three steps at a time. At the top, the music goes on without him.",
    },
    Meaning {
      command: Command(:play, :scale),
      needs: [scale_unplayed, reel_whirling, bass_held],
      makes: [scale_running],
      story: "He plays a scale so long that it no longer needs him.",
    },
    Meaning {
      command: Command(:drop, :bass),
      needs: [bass_held],
      makes: [bass_toppling],
      story: "He lets go. The bass resumes falling, at a rate that should last till Thursday.",
    },
    Meaning {
      command: Command(:take, :reel),
      needs: [reel_whirling, scale_running, bass_toppling],
      makes: [reel_joined],
      story: "He takes his place in the reel. Somebody's hand is already there.",
    },
  ],
}
