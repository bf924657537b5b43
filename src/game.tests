import ./sample { hall_only, nonsense, raise_wind, ship_only, take_bow }

const commands = [raise_wind, take_bow, ship_only, hall_only, nonsense]

type Choice = Int where 0 <= it < 5
type Step = say(Choice) | undo | start_over

test "undo retraces any play, one whole game at a time" (steps: List<Step>) {
  var game = Game(sample.chapter), earlier = List<Game>()
  for step in steps {
    before = game
    match step {
      :say(choice) => game.say(commands[choice])
      :start_over => game.start_over()
      :undo => game.undo()
    }

    if step is :undo {
      expected = earlier.pop() else Game(sample.chapter)
      expect game == expected
    } else if game != before {
      earlier.push(before)
    }
  }
}

test "a sleeper who has woken hears no more, until undo puts them back to sleep" {
  var game = Game(sample.chapter)
  for _ in 0..3 { game.say(ship_only) }
  woken = game
  game.say(raise_wind)
  expect game == woken and game.outcome() == :woken

  game.undo()
  expect game.outcome() == :dreaming and game.now.night.hall.sleep == :restless
}

test "starting over returns to the opening" {
  var game = Game(sample.chapter)
  for command in [ship_only, raise_wind, take_bow] { game.say(command) }
  expect game.outcome() == :at_peace

  game.start_over()
  expect game.now == Game(sample.chapter).now
}

test "starting over is one turn, and none at all at the opening" {
  var game = Game(sample.chapter)
  game.start_over()
  expect game == Game(sample.chapter)

  game.say(ship_only)
  before = game
  for _ in 0..2 { game.start_over() }
  game.undo()
  expect game == before
}
