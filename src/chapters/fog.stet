// The ship wants to clear the bar last and the hall wants to clear it early, so some words have to
// be said twice. The puzzle is to give the other dream a use for them both times.
import /src/dream { Dream, Fact, Meaning }
import /src/night { Chapter }
import /src/words { Command }

pub const chapter = Chapter {
  title: "Clearing the Bar",
  hour: "midnight",
  verbs: [:take, :sound, :clear, :raise],
  ship,
  hall,
  fewest_stirs: 2,
  ending: "One long note goes out over open water. Neither sleeper could tell you who blew it, and the curtains lift a little at the window.",
}

const lead_coiled = Fact(:lead, "coiled on its sounding line")
const lead_held = Fact(:lead, "swinging from Mara's hand")
const bar_unknown = Fact(:bar, "ahead, at an unknown depth")
const bar_charted = Fact(:bar, "ahead, with a deep channel")
const bar_astern = Fact(:bar, "safely astern")
const horn_choked = Fact(:horn, "stuffed with a gull's nest")
const horn_empty = Fact(:horn, "ready to call the pilot")
const horn_answered = Fact(:horn, "answered by a pilot's lamp")
const wind_calm = Fact(:wind, "out of the sails")
const wind_fair = Fact(:wind, "driving her along")

const ship = Dream {
  opening: "Fog. Between Mara and the open sea lies a sandbar that has eaten better ships than hers.",
  start: [lead_coiled, bar_unknown, horn_choked, wind_calm],
  wish: "to learn the depth, call the pilot, and sail clear of the bar.",
  peace: [bar_astern],
  meanings: [
    Meaning {
      command: Command(:take, :lead),
      needs: [lead_coiled],
      makes: [lead_held],
      story: "She hefts the sounding lead, seven cold pounds on a very long string.",
    },
    Meaning {
      command: Command(:sound, :bar),
      needs: [bar_unknown, lead_held, wind_calm],
      makes: [bar_charted],
      story: "With the ship lying still, she swings the lead. Two fathoms, two, five! A channel.",
    },
    Meaning {
      command: Command(:clear, :horn),
      needs: [horn_choked],
      makes: [horn_empty],
      story: "She pulls a nest out of the foghorn. The gull says that it will be writing to someone.",
    },
    Meaning {
      command: Command(:sound, :horn),
      needs: [horn_empty],
      makes: [horn_answered],
      story: "The foghorn lows like a lost cow. Far off, the pilot lights a lamp.",
    },
    Meaning {
      command: Command(:raise, :wind),
      needs: [wind_calm],
      makes: [wind_fair],
      story: "She whistles, as sailors never should, and the wind comes running.",
    },
    Meaning {
      command: Command(:take, :wind),
      needs: [wind_fair],
      makes: [wind_calm],
      story: "She takes the wind out of her own sails, and folds it up for later.",
    },
    Meaning {
      command: Command(:clear, :bar),
      needs: [bar_charted, horn_answered, wind_fair],
      makes: [bar_astern],
      story: "Sand whispers along the keel, and lets go. The fog opens on the whole sea.",
    },
    Meaning {
      command: Command(:raise, :lead),
      needs: [lead_held],
      makes: [lead_coiled],
      story: "She hauls up the lead and coils the line. A small crab has come along for the ride.",
    },
  ],
}

const lead_vacant = Fact(:lead, "anybody's for the taking")
const lead_taken = Fact(:lead, "Ivo's, baton and all")
const bar_noisy = Fact(:bar, "loud, and its bell unrung")
const bar_closing = Fact(:bar, "drinking up at last")
const bar_empty = Fact(:bar, "dark, with the stools up")
const horn_wet = Fact(:horn, "gurgling with spit")
const horn_dry = Fact(:horn, "waiting for the wind's cue")
const horn_sung = Fact(:horn, "warm from its solo")
const wind_drinking = Fact(:wind, "at the bar, every oboe")
const wind_seated = Fact(:wind, "seated, with reeds wet")
const wind_playing = Fact(:wind, "holding a soft chord")

const hall = Dream {
  opening: "The interval ended an hour ago. The conductor has left, and the wind section is still drinking.",
  start: [lead_vacant, bar_noisy, horn_wet, wind_drinking],
  wish: "to fetch the wind players, and conduct them under a horn solo.",
  peace: [horn_sung],
  meanings: [
    Meaning {
      command: Command(:take, :lead),
      needs: [lead_vacant],
      makes: [lead_taken],
      story: "Somebody has to. Ivo steps up, and the baton settles in his hand like a bird.",
    },
    Meaning {
      command: Command(:sound, :bar),
      needs: [bar_noisy],
      makes: [bar_closing],
      story: "He rings the bell in the theater bar. Eleven wind players groan in harmony.",
    },
    Meaning {
      command: Command(:clear, :bar),
      needs: [bar_closing, lead_taken],
      makes: [bar_empty, wind_seated],
      story: "He points the baton at the door. Out they file, the bassoon still holding an olive.",
    },
    Meaning {
      command: Command(:raise, :wind),
      needs: [wind_seated],
      makes: [wind_playing],
      story: "He lifts one palm, and the flutes and oboes rise on it like mist.",
    },
    Meaning {
      command: Command(:take, :wind),
      needs: [wind_playing],
      makes: [wind_seated],
      story: "The players stop and take their wind, pink as hams.",
    },
    Meaning {
      command: Command(:clear, :horn),
      needs: [horn_wet],
      makes: [horn_dry],
      story: "The horn player tips out a pint of water and one surprised minnow.",
    },
    Meaning {
      command: Command(:sound, :horn),
      needs: [horn_dry, wind_playing],
      makes: [horn_sung],
      story: "Over the soft chord the horn sings, round and gold and a long way from home.",
    },
    Meaning {
      command: Command(:sound, :horn),
      needs: [horn_dry, bar_noisy],
      story: "The horn tries a few notes. From the bar, someone shouts a request.",
    },
  ],
}
