// Keys for tests to press, as a terminal sends them.
import /src/model
import /src/night { Chapter, Outcome }
import /src/words { Command }

pub const up = "\x1b[A"
pub const down = "\x1b[B"
pub const page_up = "\x1b[5~"
pub const page_down = "\x1b[6~"
pub const home = "\x1b[H"
pub const end = "\x1b[F"

// These end the first chapter, from its opening.
pub const two_star_win = "tb\rtc\rsp\rtp\rsc\rtb\r"
pub const one_star_win = "tc\rsb\rtb\rsp\rtp\rsc\rtb\r"
pub const wake_ivo = "sb\rsb\rsb\r"

pub fn initials(command: Command) -> Text { "{command.verb.name[..1]}{command.noun.name[..1]}" }

// Returns keys that say each command in turn.
pub fn keys_for(commands: [Command]) -> Text {
  commands.map(command => "{initials(command)}\r").join("")
}

// Returns keys that play a chapter until it ends that way.
pub fn keys_to(ending: Outcome, chapter: Chapter) -> Text {
  nodes = model.reachable(chapter)
  ended = nodes.first_where(node => node.outcome == ending) else panic("it can end either way")
  keys_for(ended.path)
}
