import ./chapters/organ
import ./chapters/tuning
import ./testing/keystrokes { wake_ivo }
import ./testing/player { Player, frame_after, screen_after }

test "the same words do different things on the two halves" {
  expect screen_after("tb\r")
    .lines()
    .any(
      line => line.contains("She takes her place in the bow")
        and line.contains("He picks up the bow")
    )
}

test "a sleeper who is left out is shown stirring, and why" {
  screen = screen_after("sb\r")
  expect screen.contains("Not while the bow is lying") and screen.contains("Left out, Ivo stirs.")
  expect screen_after(wake_ivo).contains("Ivo sits up in the dark")
}

// Returns all that's underlined, with a space between the pieces.
fn underlined(frame: tui.Frame) -> Text {
  runs = frame.runs().flat_map(row => row.filter(run => run.style.underline))
  runs.map(run => run.text).join(" ")
}

// Returns each row that has reverse video, with that in brackets, and single spaces.
fn reversed_rows(frame: tui.Frame) -> List<Text> {
  frame.runs().filter(row => row.any(run => run.style.reverse)).map(row => {
    text = row.map(run => if run.style.reverse { "[{run.text}]" } else { run.text }).join("")
    text.words().list().join(" ")
  })
}

test "the initials that can come next are underlined, and the chosen words are reversed" {
  opening = frame_after("", organ.chapter)
  expect underlined(opening) == "r d s t" and reversed_rows(opening) == []

  verb = frame_after("r", organ.chapter)
  expect underlined(verb) == "w s p b k"
  expect reversed_rows(verb) == ["verbs [raise] drop sound take"]

  command = frame_after("rq", organ.chapter)
  expect underlined(command) == ""
  expect reversed_rows(command) == [
    "│ [quay] unseen, beyond the shoals ││ [key] low and minor │",
    "verbs [raise] drop sound take",
    "nouns wind swell pipe bridge [key]",
  ]
  expect frame_after("rq\x7f", organ.chapter).runs() == verb.runs()
}

test "undo brings back the whole screen" {
  expect screen_after("tb\rtc\ru") == screen_after("tb\r")
  expect screen_after("{wake_ivo}uuuu") == screen_after("")
  expect screen_after("tc\rx") == screen_after("")
  expect screen_after("tc\rxu") == screen_after("tc\r")
}

test "the pictures move as time passes, and the game doesn't" {
  var player = Player.in_chapter()
  first = player.frame().text()
  player.session.advance(beat)
  expect player.frame().text() != first and player.play() == Play(tuning.chapter)
}

test "a small terminal loses the pictures, and keeps the meters and the wishes" {
  var player = Player.in_chapter(size: each((80, 19), (60, 24)))
  screen = player.frame().text()
  expect not screen.contains("( -.- )")
  expect screen.count("fast asleep") == 2 and screen.count("Wish:") == 2
}
