import ./book
import ./dream { Dream, Meaning }
import ./model { Node }
import ./sample { blowing, calm, hall_only, nonsense, raise_wind, ship_only, take_bow }

test "the advice is the next command of the quietest way" {
  var game = Game(sample.chapter)
  for command in [raise_wind, take_bow] {
    expect advise(game) == :say(command)
    game.say(command)
  }

  expect advise(game) == :finished
}

fn fewest_stirs(chapter: Chapter) -> Int {
  start = chapter.start()
  way = quietest_way(chapter, start) else panic("every chapter has a solution")
  way.end.stirs() - start.stirs()
}

// Returns the sample chapter, with one more meaning that the ship tries first.
fn sample_with(meaning: Meaning) -> Chapter {
  ship = sample.chapter.ship
  Chapter { ..sample.chapter, ship: Dream { ..ship, meanings: [meaning] + ship.meanings } }
}

test "a quiet way is better than a short one" {
  shortcut = Meaning {
    command: ship_only,
    makes: [sample.taken],
    spills: [sample.taken],
    story: "",
  }

  expect advise(Game(sample_with(shortcut))) == :say(raise_wind)
  expect fewest_stirs(sample_with(shortcut)) == 0
}

// Once the ship has a wind of its own, it can never send one to the hall.
const own_wind = Meaning { command: ship_only, needs: [calm], makes: [blowing], story: "" }

test "in a dead end, the advice is to undo just as far as the mistake" {
  var game = Game(sample_with(own_wind))
  for command in [nonsense, ship_only, nonsense, take_bow] { game.say(command) }
  expect game.outcome() == :dreaming and advise(game) == :undo(3)
}

test "after any play in any chapter, the hints lead to peace and wake nobody" (
  number: u8,
  choices: List<u8>,
) {
  var game = Game(book.chapters[number % book.chapters.size])
  commands = game.chapter.commands()
  for choice in choices { game.say(commands[choice % commands.size]) }

  if advise(game) is :undo(turns) {
    for _ in 0..turns { game.undo() }
  }

  while advise(game) is :say(command) {
    game.say(command)
    expect game.outcome() != :woken
  }

  expect game.outcome() == :at_peace
}

// `trail` has the model's number for each night in the game's history, and ends with the present.
fn expect_best_advice(game: Game, nodes: [Node], trail: [Size]) {
  here = nodes[trail[trail.size - 1]]
  match advise(game) {
    :finished => expect here.outcome == :at_peace

    // Each such command brings the best win one nearer, so the hints can't go around in circles.
    :say(command) => {
      expect here.outcome == :dreaming and here.to_win is not none
      expect model.cost_by_way_of(here, nodes[here.exits[command]]) == here.to_win
    }
    :undo(turns) => {
      expect here.to_win is none
      expect trail.reversed().find_where(at => nodes[at].to_win is not none) == turns
    }
  }
}

test "in every night that can be reached, the hint is the best that the model knows" {
  set_time_limit(120s)
  chapter = book.chapters[each(0..book.chapters.size)]
  nodes = model.chart(chapter)
  for node in nodes {
    var game = Game(chapter), trail: List<Size> = [0]
    for at, command in node.path {
      game.say(command)
      trail.push(nodes[trail[at]].exits[command])
    }

    expect_best_advice(game, nodes, trail)
  }
}

test "the turns to undo include those that changed nothing, and stop at a fresh start" {
  var game = Game(sample_with(own_wind))
  for command in [raise_wind, take_bow] { game.say(command) }
  game.start_over()
  for command in [ship_only, nonsense, hall_only, nonsense, nonsense, hall_only, hall_only] {
    game.say(command)
  }

  expect game.outcome() == :woken

  for turns in reverse 1..=7 {
    expect advise(game) == :undo(turns)
    game.undo()
  }

  expect advise(game) == :say(raise_wind)
}
