// A second version of the rules, written from SPEC.md and NOTES.md, and a chart of every night that
// it can reach. It reads a chapter as data. It must call none of the game's functions, or one slip
// would change both.
import ./dream { Dream, Fact, Meaning }
import ./night { Chapter, Night, Outcome, Sleep }
import ./words { Command }

const stirs_to_wake = 3

// `things` has each noun's text, at that noun's number.
pub data Half { things: List<Text>, stirs: Int }
pub type Position = [Half; 2]

fn half_of(facts: [Fact], sleep: Sleep) -> Half {
  var half = Half { things: [], stirs: stirs_of(sleep) }
  half.write(facts)
  half
}

table stirs_of(sleep: Sleep) -> Int {
  :deep     => 0
  :light    => 1
  :restless => 2
  :awake    => 3
}

pub fn position_of(night: Night) -> Position {
  [
    half_of(night.ship.scene.facts, night.ship.sleep),
    half_of(night.hall.scene.facts, night.hall.sleep),
  ]
}

fn Half.write(edit self, facts: [Fact]) {
  for fact in facts {
    @things.grow_to(Int(fact.noun) + 1, "")
    @things[Int(fact.noun)] = fact.text
  }
}

pub fn Half.shows(self, facts: [Fact]) -> Bool {
  facts.all(fact => @things[Int(fact.noun)] == fact.text)
}

fn meaning_in(dream: Dream, half: Half, command: Command) -> Meaning? {
  for meaning in dream.meanings {
    if meaning.command == command and half.shows(meaning.needs) { return meaning }
  }

  none
}

// Returns what the ship and the hall each take the command to mean.
pub fn meanings(chapter: Chapter, before: Position, command: Command) -> [Meaning?; 2] {
  [meaning_in(chapter.ship, before[0], command), meaning_in(chapter.hall, before[1], command)]
}

fn position_after(chapter: Chapter, before: Position, command: Command) -> Position {
  meant = meanings(chapter, before, command)
  var after = before
  for side in 0..2 {
    if meant[side] is some(own) { after[side].write(own.makes) }
    if meant[1 - side] is some(other) {
      after[side].write(other.spills)
      if meant[side] is none { after[side].stirs += 1 }
    }
  }

  after
}

fn outcome_of(chapter: Chapter, position: Position) -> Outcome {
  if position.any(half => half.stirs >= stirs_to_wake) { return :woken }
  is_won = position[0].shows(chapter.ship.peace) and position[1].shows(chapter.hall.peace)
  if is_won { :at_peace } else { :dreaming }
}

// A quieter way is better, and then a shorter one.
pub data Cost { stirs: Int, commands: Int }

// One night on the chart. Nights refer to each other by their numbers, and the opening is 0.
pub data Node {
  position: Position,
  outcome: Outcome,
  // One way to get here from the opening.
  path: List<Command>,
  // Where each command leads. A night that has ended has no exits.
  exits: Map<Command, Size> = Map(),
  // The best way from here to peace, or none if the night is lost.
  to_win: Cost? = none,
}

pub fn chart(chapter: Chapter) -> List<Node> {
  var nodes = reachable(chapter)

  // Where the hints search forward, this spreads costs backward from the wins until they settle.
  var is_settled = false
  while not is_settled {
    is_settled = true
    for at in reverse 0..nodes.size {
      best = best_cost(nodes, nodes[at])
      if best != nodes[at].to_win { is_settled = false }
      nodes[at].to_win = best
    }
  }

  nodes
}

fn best_cost(nodes: [Node], from: Node) -> Cost? {
  if from.outcome is :at_peace { return Cost { stirs: 0, commands: 0 } }
  costs = from.exits.filter_map((_, to) => cost_by_way_of(from, nodes[to]))
  costs.min_by(cost => (cost.stirs, cost.commands))
}

// Returns the cost of the best win whose first command leads to `next`.
pub fn cost_by_way_of(from: Node, next: Node) -> Cost? {
  rest = try next.to_win
  Cost { stirs: stirs_between(from, next) + rest.stirs, commands: 1 + rest.commands }
}

pub fn stirs_between(earlier: Node, later: Node) -> Int {
  later.position.sum(half => half.stirs) - earlier.position.sum(half => half.stirs)
}

// Returns the nights that any commands can lead to from this one, and that one itself.
pub fn ahead(nodes: [Node], from: Size) -> List<Size> {
  var found: List<Size> = [from], seen = Set.of([from]), at = 0
  while at < found.size {
    for _, next in nodes[found[at]].exits {
      if seen.add(next) { found.push(next) }
    }

    at += 1
  }

  found
}

// Without `counts_stirs` nobody ever wakes, which shows all that the dreams themselves allow.
pub fn reachable(chapter: Chapter, counts_stirs: Bool = true) -> List<Node> {
  commands = chapter.hall.start.flat_map(fact => chapter.verbs.map(verb => Command {
    verb,
    noun: fact.noun,
  }))

  opening = [half_of(chapter.ship.start, chapter.sleep), half_of(chapter.hall.start, chapter.sleep)]
  var nodes: List<Node> = [
    Node { position: opening, outcome: outcome_of(chapter, opening), path: [] },
  ]
  var numbers = Map<Position, Size>(), at = 0
  numbers[opening] = 0
  while at < nodes.size {
    if nodes[at].outcome is :dreaming {
      for command in commands {
        var position = position_after(chapter, nodes[at].position, command)
        if not counts_stirs {
          for edit half in position { half.stirs = 0 }
        }

        number = numbers.get_or_insert(position, nodes.size)
        if number == nodes.size {
          path = nodes[at].path + [command]
          nodes.push(Node { position, outcome: outcome_of(chapter, position), path })
        }

        nodes[at].exits[command] = number
      }
    }

    at += 1
  }

  nodes
}

// Returns every line that says a command, in lower case and with no extra spaces.
pub fn spellings(chapter: Chapter) -> List<(Text, Command)> {
  var lines = List<(Text, Command)>()
  for verb in chapter.verbs {
    for fact in chapter.hall.start {
      command = Command { verb, noun: fact.noun }
      for noun in [fact.noun.name, fact.noun.aboard] {
        lines.push_unique(("{verb.name[..1]}{noun[..1]}", command))
        for first in [verb.name, verb.name[..1]] {
          for last in [noun, noun[..1]] {
            lines.push_unique(("{first} {last}", command))
            lines.push_unique(("{first} the {last}", command))
          }
        }
      }
    }
  }

  lines
}

// A command, and the night that heard it.
pub data Said { before: Position, command: Command }

// Returns the different stories that one dream has told for a command, in the order found.
pub fn stories_told(chapter: Chapter, history: [Said], side: Size, command: Command) -> List<Text> {
  var stories = List<Text>()
  for said in history.filter(one => one.command == command) {
    if meanings(chapter, said.before, command)[side] is some(meaning) {
      stories.push_unique(meaning.story)
    }
  }

  stories
}

// Returns what the prompt should say happened last time.
pub fn reminder(chapter: Chapter, history: [Said], now: Position, command: Command) -> Text? {
  said = try history.last_where(
    one => one.command == command
      and one.before[0].things == now[0].things
      and one.before[1].things == now[1].things
  )
  after = position_after(chapter, said.before, command)
  if after[0].stirs > said.before[0].stirs { return "Mara stirred." }
  if after[1].stirs > said.before[1].stirs { return "Ivo stirred." }
  if meanings(chapter, said.before, command)[0] is none {
    "nothing happened."
  } else {
    "both obeyed."
  }
}

// One story, and the dream that tells it.
pub data Told { side: Size, command: Command, story: Text }

pub fn told_by(chapter: Chapter, before: Position, command: Command) -> List<Told> {
  var told = List<Told>()
  for side, meant in meanings(chapter, before, command) {
    if meant is some(meaning) { told.push(Told { side, command, story: meaning.story }) }
  }

  told
}

pub fn every_story(chapter: Chapter) -> Set<Told> {
  var stories = Set<Told>()
  for side, dream in [chapter.ship, chapter.hall] {
    for meaning in dream.meanings {
      stories.add(Told { side, command: meaning.command, story: meaning.story })
    }
  }

  stories
}

// A run of commands whose last one tells a new story.
pub data StoryRun { first: Command, commands: Int }

// Returns each night's best run to a story that hasn't been found, of those that wake nobody. Like
// `chart`, this works backward until nothing changes.
pub fn story_runs(chapter: Chapter, nodes: [Node], found: Set<Told>) -> List<StoryRun?> {
  var best = nodes.map(
    node => earliest_of_shortest(chapter, node.exits.filter_map((command, to) => {
      is_new = told_by(chapter, node.position, command).any(told => not found.has(told))
      if is_new and nodes[to].outcome is not :woken {
        some(StoryRun { first: command, commands: 1 })
      } else {
        none
      }
    }))
  )

  var is_settled = false
  while not is_settled {
    is_settled = true
    for at in reverse 0..nodes.size {
      if best[at]?.commands == 1 { continue }
      runs = nodes[at].exits.filter_map((command, to) => best[to].map(rest => StoryRun {
        first: command,
        commands: 1 + rest.commands,
      }))

      run = earliest_of_shortest(chapter, runs)
      if run != best[at] { is_settled = false }
      best[at] = run
    }
  }

  best
}

fn earliest_of_shortest(chapter: Chapter, runs: [StoryRun]) -> StoryRun? {
  runs.min_by(
    run => (
      run.commands,
      chapter.verbs.find(run.first.verb) else panic("it's one of the chapter's verbs"),
      chapter.hall.start.find_where(fact => fact.noun == run.first.noun)
        else panic("it's one of the chapter's nouns"),
    )
  )
}
