import ./sample { blowing, calm, hall_only, nonsense, raise_wind, ship_only, take_bow, untaken }
import ./testing/replay { night_at }

fn night_after(commands: [Command]) -> Night { night_at(sample.chapter, commands) }

fn sleep_after(commands: [Command]) -> (Sleep, Sleep) {
  night = night_after(commands)
  (night.ship.sleep, night.hall.sleep)
}

test "both dreams read a command before either changes" {
  // If either went first, its wind would stop the other from understanding.
  windy = Sleeper { scene: Scene { facts: [blowing, untaken] }, sleep: :deep }
  expect night_after([raise_wind]) == Night { ship: windy, hall: windy }
}

test "if a dream and a spill change the same thing, the spill wins" {
  var chapter = sample.chapter
  chapter.ship.meanings[0].makes = [calm, sample.taken]
  chapter.hall.meanings[0].makes = [calm]
  night = chapter.obey(chapter.start(), raise_wind)
  expect night.ship.scene.facts == [blowing, sample.taken]
  expect night.hall.scene.facts == [blowing, untaken]
}

test "a spill reaches a dream that didn't understand, and its sleeper still stirs" {
  var night = sample.chapter.start()
  night.hall.scene.facts[0] = Fact(:wind, "held")
  after = sample.chapter.obey(night, raise_wind)
  expect after.ship == night.ship
  expect after.hall == Sleeper { scene: Scene { facts: [blowing, untaken] }, sleep: :light }
}

test "a command that only one dream understands stirs the other sleeper" {
  expect sleep_after([ship_only]) == (:deep, :light)
  expect sleep_after([hall_only]) == (:light, :deep)
  expect sleep_after([hall_only, raise_wind, hall_only]) == (:restless, :deep)
}

test "a command that neither understands changes nothing" {
  expect night_after([nonsense]) == night_after([])
}

test "the third stir wakes a sleeper" {
  command = each(ship_only, hall_only)
  expect sample.chapter.outcome(night_after([command, command])) == :dreaming
  expect sample.chapter.outcome(night_after([command, command, command])) == :woken
}

test "peace takes both dreams, with both sleepers asleep" {
  won = night_after([raise_wind, take_bow])
  expect sample.chapter.outcome(won) == :at_peace
  expect sample.chapter.outcome(Night { ..won, hall: night_after([]).hall }) == :dreaming
  expect sample.chapter.outcome(Night { ..won, hall: Sleeper { ..won.hall, sleep: :awake } })
    == :woken
}
