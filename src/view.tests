import ./book

// Returns the text on the screen after these keys, in a book that has the first chapter twice.
fn screen_after(keys: Str) -> Text {
  var again = book.chapters[0]
  again.title = "Encore"
  var app = App([book.chapters[0], again]), session = ui.Session.new((80, 24))
  session.send_keys(keys, uses_alt: false)
  session.render((edit provider) => with ui.View = edit provider { show(edit app) }).text()
}

const solution = "tb\rsp\rtc\rtp\rsc\rtb\r"

test "the list opens any chapter" {
  expect screen_after("").contains("Two Sleepers, One Dream")
  expect screen_after("\r").contains("Tuning Up ·")
  expect screen_after("\x1b[B\r").contains("Encore ·")
}

test "a chapter is as it was left" {
  expect screen_after("\rtb\r\x1b").contains("dreaming")
  expect screen_after("\rtb\r\x1b\x1b[B\rtc\r\x1b\x1b[A\r") == screen_after("\rtb\r")
}

test "after an ending, Enter goes on to the next chapter, and then to the list" {
  expect screen_after("\r{solution}").contains("just like applause")
  expect screen_after("\r{solution}\r").contains("Encore ·")
  expect screen_after("\r{solution}\r{solution}\r").count("★★ perfect peace") == 2
}

test "an ending says whether there's a quieter way" {
  expect screen_after("\r{solution}").contains("1 stir. There's no quieter way.")
  expect screen_after("\rsb\r{solution}").contains("2 stirs. It can be done with 1.")
  expect screen_after("\rsb\r{solution}\x1b").contains("★ at peace")
}

type Extent = Int where 0 <= it <= 130

test "any keys can be pressed on a terminal of any size" (
  columns: Extent,
  rows: Extent,
  choices: List<u8>,
) {
  keys = "\r\r\rtsbpcux?\x7f\x1bé7 \t".char_list()
  var app = App([book.chapters[0]]), session = ui.Session.new((columns, rows))
  for choice in choices {
    session.send_keys("{keys[choice % keys.size]}", uses_alt: false)
  }

  _ = session.render((edit provider) => with ui.View = edit provider { show(edit app) })
  expect not session.has_quit()
}
