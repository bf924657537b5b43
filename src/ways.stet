// What both searches for hints build, and the terms that their claims use for it.
import ./night { Chapter, Night, offers }
import ./words { Command }

// Commands that lead from one night to another. A hint needs only the first, if there is one, so
// the whole plan is kept just in proofs.
pub data Way { first: Command?, end: Night, plan: ProofOnly<Plan> }

// Returns the way that has no commands.
pub fn Way.new(from: Night) -> Way {
  Way { first: none, end: from, plan: proof_only(Plan { commands: [] }) }
}

// Returns this way with one more command, which leads to `end`.
pub fn Way.then(self, command: Command, take end: Night) -> Way {
  Way {
    first: @first else command,
    end,
    plan: proof_only(Plan { commands: @plan.commands + [command] }),
  }
}

// Any number of commands, to be said one after another.
pub spec data Plan { commands: List<Command> }

// As in `Game.say`, a chapter that has ended hears no more.
pub spec fn played(chapter: Chapter, from: Night, commands: [Command]) -> Night {
  last = commands.last() else return from
  night = played(chapter, from, commands[..commands.size - 1])
  if chapter.outcome(night) is :dreaming { chapter.obey(night, last) } else { night }
}

// The way's plan can be typed, begins with `first`, and leads to `end`.
pub spec fn is_way(chapter: Chapter, from: Night, way: Way) -> Bool {
  (every command in way.plan.commands { offers(chapter, command) })
    and way.first == way.plan.commands.first()
    and way.end == played(chapter, from, way.plan.commands)
}

pub spec fn ends_in(ways: [Way], night: Night) -> Bool {
  any way in ways { way.end == night }
}
