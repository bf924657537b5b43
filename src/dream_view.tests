// These tests draw the whole screen and cut it down the middle, so they see which half shows what.
import ./book
import ./chapters/dawn
import ./chapters/fog
import ./chapters/organ
import ./dream { Dream, Meaning }
import ./model
import ./night { Chapter }
import ./sample
import ./testing/keystrokes { keys_for }
import ./testing/player { Player, frame_after, prompt_of }

const columns = 80
const middle = columns / 2

// Returns the words in the left panel and in the right one, with one space between them.
fn halves(frame: tui.Frame) -> [Text; 2] {
  var left = "", right = ""
  for line in frame.text().lines() {
    if not line.starts_with("│") { continue }
    cells = line.char_list()
    for cell in cells[1..middle - 1] { left.push_char(cell) }
    for cell in cells[middle + 1..columns - 1] { right.push_char(cell) }
  }

  [left.words().list().join(" "), right.words().list().join(" ")]
}

// These are in order of stirs.
const meters: List<Text> = ["○○○ fast asleep", "●○○ stirring", "●●○ restless", "●●● awake"]
const faces: List<Text> = ["( -.- )", "( ~.~ )", "( o.- )", "( O.O )"]

fn shows_only(half: Str, choices: [Text], stirs: Int) -> Bool {
  choices.filter(choice => half.contains(choice)) == [choices[stirs]]
}

// On 18 rows, the meters are drawn without the pictures.
test "Mara stirs and wakes on the left, while Ivo sleeps on" {
  stirs = each(1..=3)
  frame = frame_after("sw\r".repeat(stirs), sample.chapter, size: (columns, each(24, 18)))
  [left, right] = halves(frame)
  expect shows_only(left, meters, stirs) and shows_only(right, meters, 0)
  expect left.contains(if stirs == 3 { "Left out, Mara wakes." } else { "Left out, Mara stirs." })
  expect not right.contains("Left out")
  expect frame.text().contains("Mara sits up in the dark") == (stirs == 3)
}

test "Ivo stirs and wakes on the right, while Mara sleeps on" {
  stirs = each(1..=3)
  frame = frame_after("sb\r".repeat(stirs), sample.chapter, size: (columns, each(24, 18)))
  [left, right] = halves(frame)
  expect shows_only(left, meters, 0) and shows_only(right, meters, stirs)
  expect right.contains(if stirs == 3 { "Left out, Ivo wakes." } else { "Left out, Ivo stirs." })
  expect not left.contains("Left out")
  expect frame.text().contains("Ivo sits up in the dark") == (stirs == 3)
}

test "Mara's title is on the left, and Ivo's on the right" {
  titles = frame_after("", sample.chapter).text()
  (left, right) = titles.lines()[1].cut_text("Ivo dreams of a concert hall")
  expect left.contains("Mara dreams of a ship") and right is not none
}

test "both dreams answer README.md's first turns as it says" {
  [ship, hall] = halves(frame_after("take the bow\r"))
  expect ship.contains("She takes her place in the bow, and finds the seam that is weeping.")
  expect hall.contains("He picks up the bow. It weighs about as much as a held breath.")

  [obeying, left_out] = halves(frame_after("take the bow\rtc\r"))
  expect obeying.contains("She lifts the cord from its peg. It smells of her grandfather's shed.")
  expect left_out.contains("Those words mean nothing here. Left out, Ivo stirs.")
  expect halves(frame_after("take the bow\rtc\ru")) == [ship, hall]
}

test "in every night that can be reached, each half shows its own sleeper, things and wish" {
  set_time_limit(120s)
  chapter = book.chapters[each(0..book.chapters.size)]
  for node in model.chart(chapter) {
    shown = halves(frame_after(keys_for(node.path), chapter))
    for side, dream in [chapter.ship, chapter.hall] {
      half = node.position[side]
      expect shows_only(shown[side], meters, half.stirs)
        and shows_only(shown[side], faces, half.stirs)

      things =
        chapter.nouns().map(noun => "{[noun.aboard, noun.name][side]} {half.things[Int(noun)]}")
      expect shown[side].contains(things.join(" "))

      is_at_peace = half.stirs < 3 and half.shows(dream.peace)
      expect shown[side].ends_with(
        if is_at_peace { "★ This dream is at peace." } else { "Wish: {dream.wish}" }
      )
    }
  }
}

test "a dream that's at peace alone has its stars or its cheers, and play goes on" {
  (peace, stars, cheers) = ("This dream is at peace.", "*", `\o/`)
  var player = Player.in_chapter(fog.chapter)
  screen = player.press("tl\rsb\rch\rsh\rrw\rcb\r")
  [calm_ship, waiting_hall] = halves(player.frame())
  expect calm_ship.contains(peace) and calm_ship.contains(stars)
  expect not waiting_hall.contains(peace) and not waiting_hall.contains(cheers)
  expect prompt_of(screen).starts_with("> …")

  player.send("xtl\rsb\rcb\rch\rrw\rsh\r")
  [waiting_ship, calm_hall] = halves(player.frame())
  expect not waiting_ship.contains(peace) and not waiting_ship.contains(stars)
  expect calm_hall.contains(peace) and calm_hall.contains(cheers)

  undone = player.press("u")
  expect not undone.contains(stars) and not undone.contains(cheers)
}

test "whatever a command means, each half tells its own story, and says who was left out or spilled" {
  set_time_limit(120s)
  chapter = book.chapters[each(0..book.chapters.size)]
  var tried = Set<[Meaning?; 2]>()
  for node in model.chart(chapter) {
    for command, _ in node.exits {
      meant = model.meanings(chapter, node.position, command)
      if not tried.add(meant) { continue }

      for side, shown in halves(frame_after(keys_for(node.path + [command]), chapter)) {
        (own, other) = (meant[side], meant[1 - side])
        if own is some(meaning) { expect shown.contains(meaning.story) }
        is_puzzled = shown.contains("Not while") or shown.contains("Those words mean nothing here.")
        expect is_puzzled == (own is none)
        expect shown.contains("Left out") == (own is none and other is not none)
        expect shown.contains("spills in.") == (other is some(theirs) and theirs.spills.size > 0)
      }
    }
  }
}

test "a dream that can't obey says why, in its own spelling" {
  [left, right] = halves(frame_after("dk\r", organ.chapter))
  expect left.contains("Those words mean nothing here.")
  expect right.contains("Not while the key is low and minor.")
  expect halves(frame_after("tk\r", organ.chapter))[0]
    .contains("Not while the quay is unseen, beyond the shoals.")
  expect halves(frame_after("rh\r", dawn.chapter))[1]
    .contains("Not while the hands are hidden by a ropeless curtain.")
}

test "the reason is what stood in the way before the other dream spilled in" {
  needs_wind = Meaning { command: sample.raise_wind, needs: [sample.blowing], story: "" }
  hall = Dream { ..sample.chapter.hall, meanings: [needs_wind] }
  right = halves(frame_after("rw\r", Chapter { ..sample.chapter, hall }))[1]
  expect right.contains("wind blowing") and right.contains("Not while the wind is calm.")
}

test "a dream doesn't blame a thing that's just as the command will need it" {
  // The crew has its shanty and the curtain is up. To raise the line again, they must trade it
  // back.
  [left, right] = halves(frame_after("pg\rsg\rpl\rrl\rrl\r", dawn.chapter))
  expect left.contains("Not while the line is a tune that wants a chorus.")
  expect right.contains("Not while the line is a rope, tied to the curtain.")
}

fn style_of(frame: tui.Frame, text: Str) -> Style? {
  for row in frame.runs() {
    if row.first_where(run => run.text.contains(text)) is some(found) { return found.style }
  }

  none
}

test "a spill from the ship shows in the hall, in the ship's color" {
  frame = frame_after("rw\r", organ.chapter)
  hall = halves(frame)[1]
  expect hall.contains("wind in the bellows, and salty")
  expect hall.contains("Left out, Ivo stirs. ≈ The ship spills in.")
  expect style_of(frame, "in the bellows, and salty") == Style { bold: true, color: :cyan }
  expect style_of(frame, "filling the sails") == Style { bold: true }
  expect style_of(frame, "flat as a plate") == Style {}
}

test "a spill from the hall shows on the ship, and is marked for just that turn" {
  frame = frame_after("rs\r", organ.chapter)
  ship = halves(frame)[0]
  expect ship.contains("swell lifting the whole ship")
  expect ship.contains("Left out, Mara stirs. ≈ The concert hall spills in.")
  expect style_of(frame, "lifting the whole ship") == Style { bold: true, color: :yellow }
  expect style_of(frame, "open, so the organ is loud") == Style { bold: true }
  expect style_of(frame_after("rs\rdk\r", organ.chapter), "lifting the whole ship") == Style {}
}

// Returns the style of each thing's text, on the left half and on the right.
fn thing_styles(keys: Str, chapter: Chapter) -> [List<Style>; 2] {
  rows = frame_after(keys, chapter).runs()
  first = 2 + pictures.rows
  things = rows[first..first + chapter.nouns().size]
  column = 2 + noun_columns
  [things.map(row => style_at(row, column)), things.map(row => style_at(row, middle + column))]
}

fn style_at(row: [Run], column: Size) -> Style {
  row.flat_map(run => List.filled(run.text.char_count(), run.style))[column]
}

const plain = Style {}
const bold = Style { bold: true }

// The things are the wind, the swell, the pipe, the bridge and the key.
test "dropping the wind highlights the pipe only if it was singing" {
  from_ship = Style { bold: true, color: :cyan }
  ship: List<Style> = [Style { bold: true, color: :yellow }, plain, plain, plain, plain]
  expect thing_styles("rw\rdw\r", organ.chapter) == [ship, [from_ship, plain, plain, plain, plain]]
  expect thing_styles("rw\rsp\rdw\r", organ.chapter)
    == [ship, [from_ship, plain, from_ship, plain, plain]]
}

test "a spill that changes nothing is told, and highlights nothing" {
  keys = "rw\rrs\rsp\rss\r"
  expect thing_styles(keys, organ.chapter) == [List.filled(5, plain), List.filled(5, plain)]
  expect halves(frame_after(keys, organ.chapter))[0].contains("≈ The concert hall spills in.")
}

test "starting over highlights nothing" {
  expect thing_styles("rw\rx", organ.chapter) == [List.filled(5, plain), List.filled(5, plain)]
}

test "whatever a command does, just the things that it changed are highlighted" {
  set_time_limit(120s)
  chapter = book.chapters[each(0..book.chapters.size)]
  nouns = chapter.nouns()
  nodes = model.reachable(chapter)
  var tried = Set<([Meaning?; 2], List<List<Bool>>)>()
  for node in nodes {
    for command, next in node.exits {
      (before, after) = (node.position, nodes[next].position)
      meant = model.meanings(chapter, before, command)
      changed = [0, 1].map(
        side => nouns.map(noun => before[side].things[Int(noun)] != after[side].things[Int(noun)])
      )
      if not tried.add((meant, changed)) { continue }

      for side, styles in thing_styles(keys_for(node.path + [command]), chapter) {
        for at, noun in nouns {
          is_spilled =
            meant[1 - side] is some(other) and other.spills.any(fact => fact.noun == noun)
          marked = if is_spilled {
            Style { ..bold, color: [Color.yellow, :cyan][side] }
          } else {
            bold
          }

          expect styles[at] == if changed[side][at] { marked } else { plain }
        }
      }
    }
  }
}

test "a trade is told as it was read, before either dream changed" {
  [left, right] = halves(frame_after("pl\r", dawn.chapter))
  expect left.contains("line a tune that wants a chorus") and left.contains("She throws the rope")
  expect right.contains("line a rope, tied to the curtain") and right.contains("He passes the tune")
}

test "undo brings back a spill's story and its colors" {
  detour = each("rs\ru", "xu", "rs\rxrs\ruuu")
  expect frame_after("rw\r{detour}", organ.chapter).runs()
    == frame_after("rw\r", organ.chapter).runs()
}
