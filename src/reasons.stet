// Why a dream didn't understand a command. It's a clue for the player, and no rule depends on it.
import ./dream { Dream, Fact, Scene }
import ./words { Command }

// Returns a fact that stands in the way of the meaning that comes nearest to fitting.
pub fn obstacle(dream: Dream, scene: Scene, command: Command) -> Fact? {
  // What's said to be in the way is really there, and a meaning needs that thing to be different.
  claim if result is some(fact) {
    scene.facts.has(fact) and any meaning in dream.meanings {
      meaning.command == command
        and any need in meaning.needs { need.noun == fact.noun and need != fact }
    }
  }

  candidates = dream.meanings.filter(meaning => meaning.command == command)
  nearest = try candidates.min_by(meaning => meaning.needs.count(need => not scene.facts.has(need)))
  unmet = try nearest.needs.first_where(need => not scene.facts.has(need))
  scene.facts.first_where(fact => fact.noun == unmet.noun)
}
