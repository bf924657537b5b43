// What the search keeps true as it goes, and the lemmas that its claims need.
part of hints

// Its first command, if it has one, is heard.
spec fn is_heard_way(chapter: Chapter, from: Night, way: Way) -> Bool {
  is_way(chapter, from, way) and (way.first is none or chapter.outcome(from) is :dreaming)
}

// The search has dealt with this night: it has kept the win, or seen all that can follow.
spec fn is_explored(chapter: Chapter, night: Night, seen: Set<Night>, wins: [Way]) -> Bool {
  match chapter.outcome(night) {
    :woken => true
    :at_peace => ends_in(wins, night)
    :dreaming => every command: Command {
      if offers(chapter, command) { seen.has(chapter.obey(night, command)) }
    }
  }
}

// Once every night that's been seen is explored, no commands can lead to any other.
proof fn no_play_leaves(
  chapter: Chapter,
  from: Night,
  seen: Set<Night>,
  wins: [Way],
  commands: [Command],
) {
  require seen.has(from)
  require every night in seen { is_explored(chapter, night, seen, wins) }
  require every command in commands { offers(chapter, command) }
  claim seen.has(played(chapter, from, commands))

  if commands.size > 0 {
    no_play_leaves(chapter, from, seen, wins, commands[..commands.size - 1])
  }
}

proof fn an_ending_lasts(chapter: Chapter, from: Night, commands: [Command]) {
  require chapter.outcome(from) is not :dreaming
  claim played(chapter, from, commands) == from
}

proof fn plays_from_the_front(chapter: Chapter, from: Night, commands: [Command]) {
  require chapter.outcome(from) is :dreaming and commands.size > 0
  claim played(chapter, from, commands)
    == played(chapter, chapter.obey(from, commands[0]), commands[1..])

  if commands.size > 1 {
    plays_from_the_front(chapter, from, commands[..commands.size - 1])
  }
}

proof fn begins_safely(chapter: Chapter, from: Night, plan: Plan) {
  require is_win(chapter, from, plan)
  claim if chapter.outcome(from) is :dreaming and plan.commands.first() is some(first) {
    can_be_won(chapter, chapter.obey(from, first))
      and chapter.outcome(chapter.obey(from, first)) is not :woken
  }

  if chapter.outcome(from) is :dreaming and plan.commands.first() is some(first) {
    next = chapter.obey(from, first)
    plays_from_the_front(chapter, from, plan.commands)
    if chapter.outcome(next) is :woken { an_ending_lasts(chapter, next, plan.commands[1..]) }
  }
}
