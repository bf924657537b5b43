import file_details
import system { FakeDisk }
import ./book

with Fs, Disk, FileInfo, FileControl = FakeDisk.new()

fn opened() -> SaveFile {
  (save, _) = open("night", book.chapters)
  save
}

fn SaveFile.take_turn(edit self) {
  @add("Tuning Up", :undo)
  @write()
}

fn moves_on_disk() -> Size { save_format.moves_in(book.chapters, io.read("night")).size }

test "a missing or empty file is a new game, and each run adds to the last" {
  if each(false, true) { io.save("night", "") }
  for run in 0..3 {
    (found, moves) = open("night", book.chapters)
    expect moves.size == run
    var save = found
    save.take_turn()
  }
}

test "a save that's in use is refused by any name, even before its first turn" {
  var save = opened()
  if each(false, true) { save.take_turn() }
  file_details.make_symlink("night", "alias")
  expect open("night", book.chapters) fails io.Error { reason: :busy, .. }
  expect open("alias", book.chapters) fails io.Error { reason: :busy, .. }
  save.take_turn()
}

test "wherever the disk fills up, the save stays whole, and the next write catches up" {
  var save = opened()
  before = each(0, 1)
  for _ in 0..before { save.take_turn() }
  Fs.free_bytes = each(0..if before == 0 { 58 } else { 18 })
  expect save.take_turn() fails io.Error { reason: :full, .. }
  expect moves_on_disk() == before

  Fs.free_bytes = 1000
  save.take_turn()
  expect moves_on_disk() == before + 2
}

test "what a killed run left unfinished is written over" {
  io.save("night", "{save_format.no_moves} Catch and Release: catch the scale\n.")
  var save = opened()
  save.take_turn()
  expect io.read_text("night").ends_with("format 1\n- Tuning Up: undo\n.")
}

test "a power cut while line ends are written over leaves a save that opens" {
  // The next line reaches into the disk's second block, which may be written before the first.
  earlier = 225
  io.save("night", "{save_format.no_moves.replace(".", "- Tuning Up: undo\n".repeat(earlier))}.\n")
  var save = opened()
  Fs.power_loss_after = each(0..8)
  save.take_turn() catch _ {}
  Fs.restart(each(0..40))
  expect earlier <= moves_on_disk() <= earlier + 1
}

test "a save that can only be read opens, and is written once it can be" {
  io.save("night", save_format.no_moves)
  file_details.chmod("night", 0o444)
  var save = opened()
  expect save.take_turn() fails io.Error { reason: :denied, .. }
  expect open("night", book.chapters) fails io.Error { reason: :busy, .. }

  file_details.chmod("night", 0o644)
  save.take_turn()
  expect moves_on_disk() == 2
}

test "a save that's removed, emptied or put back from a copy is written again, and locked" {
  var save = opened()
  save.take_turn()
  earlier = io.read("night")
  save.take_turn()
  match each(0..3) {
    0 => io.remove("night")
    1 => io.save("night", "")
    else => io.save("night", earlier)
  }

  save.take_turn()
  expect moves_on_disk() == 3
  expect open("night", book.chapters) fails io.Error { reason: :busy, .. }
}

test "another file that takes the save's place is left alone" {
  var save = opened()
  save.take_turn()
  ours = io.read_text("night")
  other: Text = each(
    "hello",
    "{ours[..50]}",
    ours.replace("undo", "start over"),
    ours.replace(".", "- One Dream: undo\n."),
  )
  io.save("night", other)
  expect save.take_turn() fails _
  expect io.read_text("night") == other
}
