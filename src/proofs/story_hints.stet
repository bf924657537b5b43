// What the search keeps true as it goes, and the lemmas that its claims need.
part of story_hints

// If nobody is awake at its end, then its first command woke nobody.
spec fn is_safe_way(chapter: Chapter, from: Night, way: Way) -> Bool {
  is_way(chapter, from, way)
    and if way.first is some(first) and chapter.outcome(way.end) is not :woken {
      chapter.outcome(chapter.obey(from, first)) is not :woken
    } else {
      true
    }
}

spec fn are_ways(chapter: Chapter, from: Night, ways: [Way], length: Int) -> Bool {
  every way in ways {
    is_safe_way(chapter, from, way) and way.plan.commands.size == length
  }
}

// The command is no way to a new story here, and the night that it leads to has been seen.
spec fn is_tried(
  chapter: Chapter,
  night: Night,
  command: Command,
  journal: Journal,
  seen: Set<Night>,
) -> Bool {
  next = chapter.obey(night, command)
  seen.has(next)
    and (chapter.outcome(next) is :woken or not tells_new_story(journal, chapter, night, command))
}

spec fn is_searched(chapter: Chapter, night: Night, journal: Journal, seen: Set<Night>) -> Bool {
  chapter.outcome(night) is not :dreaming or every command: Command {
    if offers(chapter, command) { is_tried(chapter, night, command, journal, seen) }
  }
}

// No plan of up to this length finds a story, or leads to a night that hasn't been seen.
spec fn has_tried_all(
  chapter: Chapter,
  from: Night,
  journal: Journal,
  seen: Set<Night>,
  length: Int,
) -> Bool {
  every plan: Plan {
    if plan.commands.size <= length
        and every command in plan.commands { offers(chapter, command) } {
      seen.has(played(chapter, from, plan.commands))
        and not finds_story(chapter, from, journal, plan)
    }
  }
}

proof fn one_more_round(
  chapter: Chapter,
  from: Night,
  journal: Journal,
  known: Set<Night>,
  seen: Set<Night>,
  length: Int,
) {
  require length >= 0 and has_tried_all(chapter, from, journal, known, length)
  require every night in known {
    seen.has(night) and is_searched(chapter, night, journal, seen)
  }

  claim has_tried_all(chapter, from, journal, seen, length + 1)
}

// Once every night that's been seen is searched, no commands lead to another, or to a new story.
proof fn no_way_is_missed(
  chapter: Chapter,
  from: Night,
  journal: Journal,
  seen: Set<Night>,
  commands: [Command],
) {
  require seen.has(from)
  require every night in seen { is_searched(chapter, night, journal, seen) }
  claim if every command in commands { offers(chapter, command) } {
    seen.has(played(chapter, from, commands))
  }

  claim not finds_story(chapter, from, journal, Plan { commands })

  if commands.size > 0 {
    no_way_is_missed(chapter, from, journal, seen, commands[..commands.size - 1])
  }
}
