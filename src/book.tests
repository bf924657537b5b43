import ./game { Game }

// A way through each chapter, written by hand.
const walkthroughs: List<Text> = [
  "take bow, strike pitch, take chord, take pitch, strike chord, take bow",
]

test "every chapter has a solution that wakes nobody" {
  number = each(0..chapters.size)
  var game = Game(chapters[number])
  offered = game.chapter.commands()
  for words in walkthroughs[number].split(',') {
    expect game.outcome() == :dreaming
    command = offered.first_where(one => "{one.verb.name} {one.noun.name}" == words.trim())
    game.say(command else panic("the chapter doesn't offer {words}"))
    expect game.now.night.ship.sleep != :awake and game.now.night.hall.sleep != :awake
  }

  expect game.outcome() == :at_peace
}

test "every noun is one thing in each dream" {
  chapter = chapters[each(0..chapters.size)]
  expect chapter.hall.start.map(fact => fact.noun) == chapter.nouns()
  expect Set.of(chapter.nouns()).size == chapter.nouns().size
}
