// The dreams begin to spill into each other. Only the ship can raise a wind, and only the hall can
// raise a swell.
import /src/dream { Dream, Fact, Meaning }
import /src/night { Chapter }
import /src/words { Command }

pub const chapter = Chapter {
  title: "The Home Key",
  hour: "four o'clock",
  verbs: [:raise, :drop, :sound, :take],
  ship,
  hall,
  fewest_stirs: 2,
  ending: "There is salt on the organ keys, and the mooring ropes are humming in C. The wall between the two dreams has worn very thin.",
}

const wind_calm = Fact(:wind, "dead calm")
const wind_blowing = Fact(:wind, "filling the sails")
const sea_flat = Fact(:swell, "flat as a plate")
const sea_running = Fact(:swell, "lifting the whole ship")
const pipe_unblown = Fact(:pipe, "unblown, the crew below")
const pipe_blown = Fact(:pipe, "blown, the crew on deck")
const bridge_empty = Fact(:bridge, "up a fair-weather ladder")
const bridge_manned = Fact(:bridge, "Mara's, wheel in hand")
const quay_far = Fact(:key, "unseen, beyond the shoals")
const quay_near = Fact(:key, "in sight, and made of stone")
const quay_reached = Fact(:key, "alongside, all ropes fast")

const bellows_empty = Fact(:wind, "gone from the bellows")
const bellows_full = Fact(:wind, "in the bellows, and salty")
const shutters_closed = Fact(:swell, "shut, so the organ is soft")
const shutters_open = Fact(:swell, "open, so the organ is loud")
const pipe_silent = Fact(:pipe, "silent")
const pipe_singing = Fact(:pipe, "singing")
const bridge_ahead = Fact(:bridge, "ahead, marked high and loud")
const bridge_crossed = Fact(:bridge, "behind him")
const key_minor = Fact(:key, "low and minor")
const key_high = Fact(:key, "bright, and far from home")
const key_home = Fact(:key, "C major, which is home")

const ship = Dream {
  opening: "Home is just over the horizon, and the ship has sat on a shoal for a hundred years.",
  start: [wind_calm, sea_flat, pipe_unblown, bridge_empty, quay_far],
  wish: "to raise the quay, steer in on a flat sea, and let the wind go.",
  peace: [quay_reached, wind_calm],
  meanings: [
    Meaning {
      command: Command(:raise, :wind),
      needs: [wind_calm],
      makes: [wind_blowing],
      spills: [bellows_full],
      story: "She whistles up more wind than the sails can hold. The rest blows off somewhere.",
    },
    Meaning {
      command: Command(:drop, :wind),
      needs: [wind_blowing],
      makes: [wind_calm],
      spills: [bellows_empty, pipe_silent],
      story: "She lets the wind go. It turns around three times, and lies down everywhere.",
    },
    Meaning {
      command: Command(:sound, :pipe),
      needs: [pipe_unblown],
      makes: [pipe_blown],
      story: "The bosun's pipe brings up the crew, who are all her old schoolteachers.",
    },
    Meaning {
      command: Command(:raise, :key),
      needs: [quay_far, sea_running, wind_blowing, pipe_blown],
      makes: [quay_near],
      story: "They sweep over the shoals and raise the quay, small and gold on the skyline.",
    },
    Meaning {
      command: Command(:take, :swell),
      needs: [sea_running],
      makes: [sea_flat],
      story: "She takes the swell head on, and stares at it until it lies down.",
    },
    Meaning {
      command: Command(:drop, :swell),
      needs: [sea_running],
      makes: [sea_flat],
      story: "She pours one teaspoon of oil on the waters. That does it.",
    },
    Meaning {
      command: Command(:sound, :swell),
      story: "She lowers a line to sound it. Far, far down, something is playing Bach.",
    },
    Meaning {
      command: Command(:take, :bridge),
      needs: [bridge_empty, sea_flat],
      makes: [bridge_manned],
      story: "The ladder holds still, for once. She climbs to the bridge and takes the wheel.",
    },
    Meaning {
      command: Command(:take, :key),
      needs: [quay_near, bridge_manned, sea_flat],
      makes: [quay_reached],
      story: "She lays the ship against the quay, as softly as a cup on a saucer.",
    },
  ],
}

const hall = Dream {
  opening: "Ivo sits at an organ as tall as a cliff. There isn't a breath of air in it, or in the hall.",
  start: [bellows_empty, shutters_closed, pipe_silent, bridge_ahead, key_minor],
  wish: "to play the bridge, take the home key softly, and fall silent.",
  peace: [key_home, pipe_silent],
  meanings: [
    Meaning {
      command: Command(:sound, :pipe),
      needs: [pipe_silent, bellows_full],
      makes: [pipe_singing],
      story: "The great pipe coughs up a gull's feather, and begins to sing.",
    },
    Meaning {
      command: Command(:raise, :swell),
      needs: [shutters_closed],
      makes: [shutters_open],
      spills: [sea_running],
      story: "He opens the swell box. Something vast rolls out of it, and through the wall.",
    },
    Meaning {
      command: Command(:drop, :swell),
      needs: [shutters_open],
      makes: [shutters_closed],
      spills: [sea_flat],
      story: "He eases the swell box shut, and a hush spreads farther than the hall goes.",
    },
    Meaning {
      command: Command(:take, :swell),
      needs: [pipe_singing],
      story: "He takes the tune up to the swell keyboard for a bar, just for the view.",
    },
    Meaning {
      command: Command(:sound, :swell),
      needs: [shutters_open, pipe_singing],
      spills: [sea_running],
      story: "He sounds every stop on the swell. The wave leaves by the fire exit.",
    },
    Meaning {
      command: Command(:raise, :key),
      needs: [key_minor, pipe_singing],
      makes: [key_high],
      story: "He lifts the music by a third, and all the lamps burn whiter.",
    },
    Meaning {
      command: Command(:drop, :key),
      needs: [key_high, pipe_singing],
      makes: [key_minor],
      story: "The music slides back down to the minor. It starts to rain in the balcony.",
    },
    Meaning {
      command: Command(:take, :bridge),
      needs: [bridge_ahead, key_high, shutters_open, pipe_singing],
      makes: [bridge_crossed],
      story: "He takes the bridge with both hands and both feet, and doesn't look down.",
    },
    Meaning {
      command: Command(:take, :key),
      needs: [key_high, bridge_crossed, shutters_closed, pipe_singing],
      makes: [key_home],
      story: "And there's C major, under the mat, where it always was.",
    },
    Meaning {
      command: Command(:drop, :wind),
      needs: [bellows_full],
      makes: [bellows_empty, pipe_silent],
      spills: [wind_calm],
      story: "He lets the bellows sink. The last of the wind leaves as a long, contented sigh.",
    },
  ],
}
