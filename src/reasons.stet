// Why a dream didn't understand a command. It's a clue for the player, and no rule depends on it.
import ./dream { Dream, Fact, Scene }
import ./words { Command }

// Returns a fact that stands in the way of the meaning that comes nearest to fitting. A meaning
// that can never fit again would be a false clue, so it only counts if they're all like that.
pub fn obstacle(dream: Dream, other: Dream, scene: Scene, command: Command) -> Fact? {
  // What's said to be in the way is really there, and a meaning needs that thing to be different.
  claim if result is some(fact) {
    scene.facts.has(fact) and any meaning in dream.meanings {
      meaning.command == command
        and any need in meaning.needs { need.noun == fact.noun and need != fact }
    }
  }

  possible = possible_facts(dream, other, scene)
  candidates = dream.meanings.filter(meaning => meaning.command == command)
  nearest = try candidates.min_by(meaning => {
    is_past = not meaning.needs.all(need => possible.has(need))
    (is_past, meaning.needs.count(need => not scene.facts.has(need)))
  })

  unmet = try nearest.needs.first_where(need => not scene.facts.has(need))
  scene.facts.first_where(fact => fact.noun == unmet.noun)
}

// Returns every fact that the dream could still show. It may include some that it can't, since it
// ignores that one fact replaces another, and counts on anything that the other dream can spill.
fn possible_facts(dream: Dream, other: Dream, scene: Scene) -> Set<Fact> {
  var possible = Set.of(scene.facts)
  for meaning in other.meanings { possible.extend(meaning.spills) }
  loop {
    known = possible.size
    for meaning in dream.meanings {
      if meaning.needs.all(need => possible.has(need)) { possible.extend(meaning.makes) }
    }

    if possible.size == known { return possible }
  }
}
