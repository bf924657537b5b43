// A tiny chapter for the tests of the rules.
import ./dream { Dream, Fact, Meaning }
import ./night { Chapter }
import ./words { Command }

pub const calm = Fact(:wind, "calm")
pub const blowing = Fact(:wind, "blowing")
pub const untaken = Fact(:bow, "not taken")
pub const taken = Fact(:bow, "taken")

// In a dream where it's calm, this starts the wind in the other dream.
pub const raise_wind = Command(:raise, :wind)

// In a dream where it's blowing, this brings peace.
pub const take_bow = Command(:take, :bow)
pub const ship_only = Command(:strike, :bow)
pub const hall_only = Command(:strike, :wind)
pub const nonsense = Command(:raise, :bow)

fn windy_dream(private_command: Command) -> Dream {
  Dream {
    opening: "",
    start: [calm, untaken],
    wish: "",
    peace: [taken],
    meanings: [
      Meaning { command: raise_wind, needs: [calm], spills: [blowing], story: "" },
      Meaning { command: take_bow, needs: [blowing], makes: [taken], story: "" },
      Meaning { command: private_command, story: "" },
    ],
  }
}

pub const chapter = Chapter {
  title: "",
  hour: "",
  verbs: [:raise, :strike, :take],
  ship: windy_dream(ship_only),
  hall: windy_dream(hall_only),
  fewest_stirs: 0,
  ending: "",
}
