// These tests draw the whole screen and cut it down the middle, so they see which half shows what.
import ./app { App }
import ./book
import ./model
import ./night { Chapter }
import ./sample
import ./view
import ./words { Command }

const columns = 80
const middle = columns / 2

fn frame_after(chapter: Chapter, keys: Str, rows: Int = 24) -> tui.Frame {
  var app = App([chapter]), session = ui.Session.new((columns, rows))
  session.send_keys("\r{keys}")
  session.render((edit provider) => with ui.View = edit provider { view.show(edit app) })
}

// Returns the words in the left panel and in the right one, with one space between them.
fn halves(frame: tui.Frame) -> [Text; 2] {
  var left = "", right = ""
  for line in frame.text().lines() {
    if not line.starts_with("│") { continue }
    cells = line.char_list()
    for cell in cells[1..middle - 1] { left.push_char(cell) }
    for cell in cells[middle + 1..columns - 1] { right.push_char(cell) }
  }

  [left.words().list().join(" "), right.words().list().join(" ")]
}

fn keys_for(commands: [Command]) -> Text {
  commands.map(command => "{command.verb.name[..1]}{command.noun.name[..1]}\r").join("")
}

// These are in order of stirs.
const meters: List<Text> = ["○○○ fast asleep", "●○○ stirring", "●●○ restless", "●●● awake"]
const faces: List<Text> = ["( -.- )", "( ~.~ )", "( o.- )", "( O.O )"]

fn shows_only(half: Str, choices: [Text], stirs: Int) -> Bool {
  choices.filter(choice => half.contains(choice)) == [choices[stirs]]
}

// On 18 rows, the meters are drawn without the pictures.
test "Mara stirs and wakes on the left, while Ivo sleeps on" {
  stirs = each(1..=3)
  frame = frame_after(sample.chapter, "sw\r".repeat(stirs), rows: each(24, 18))
  [left, right] = halves(frame)
  expect shows_only(left, meters, stirs) and shows_only(right, meters, 0)
  expect left.contains(if stirs == 3 { "Left out, Mara wakes." } else { "Left out, Mara stirs." })
  expect not right.contains("Left out")
  expect frame.text().contains("Mara sits up in the dark") == (stirs == 3)
}

test "Ivo stirs and wakes on the right, while Mara sleeps on" {
  stirs = each(1..=3)
  frame = frame_after(sample.chapter, "sb\r".repeat(stirs), rows: each(24, 18))
  [left, right] = halves(frame)
  expect shows_only(left, meters, 0) and shows_only(right, meters, stirs)
  expect right.contains(if stirs == 3 { "Left out, Ivo wakes." } else { "Left out, Ivo stirs." })
  expect not left.contains("Left out")
  expect frame.text().contains("Ivo sits up in the dark") == (stirs == 3)
}

test "Mara's title is on the left, and Ivo's on the right" {
  titles = frame_after(sample.chapter, "").text()
  (left, right) = titles.lines()[1].cut_text("Ivo dreams of a concert hall")
  expect left.contains("Mara dreams of a ship") and right is not none
}

test "in every night that can be reached, each half shows its own sleeper, things and wish" {
  set_time_limit(120s)
  chapter = book.chapters[each(0..book.chapters.size)]
  for node in model.chart(chapter) {
    shown = halves(frame_after(chapter, keys_for(node.path)))
    for side, dream in [chapter.ship, chapter.hall] {
      half = node.position[side]
      expect shows_only(shown[side], meters, half.stirs)
        and shows_only(shown[side], faces, half.stirs)

      things =
        chapter.nouns().map(noun => "{[noun.aboard, noun.name][side]} {half.things[Int(noun)]}")
      expect shown[side].contains(things.join(" "))

      is_at_peace = half.stirs < 3 and half.shows(dream.peace)
      expect shown[side].ends_with(
        if is_at_peace { "★ This dream is at peace." } else { "Wish: {dream.wish}" }
      )
    }
  }
}
