// The file that keeps the save, which is locked for as long as the program runs.
//
// It's added to in place. `io.save` would put a new file there each turn, and so lose the lock.
import io
import ./game { Move }
import ./night { Chapter }
import ./save_format { SavedMove }

pub type SaveFile {
  pub readonly path: Path,
  // The folder to make when the file is missing. One that the player chose isn't ours to make.
  own_folder: Path?,
  // This is none until there's a file to lock.
  locked: io.File?,
  // All that the file should hold, even while it can't be written.
  text: List<u8>,
}

// Fails with `busy` if another copy has the file. A missing one is made empty, to be locked.
pub fn open(
  path: Path,
  chapters: [Chapter],
  own_folder: Path? = none,
) -> (SaveFile, List<SavedMove>) {
  // Without its folder the game still starts, and its first turn shows "Not saved".
  if own_folder is some(folder) {
    io.make_folders(folder) catch _ {}
  }

  locked = open_or_make(path)
  var contents = List<u8>()
  if locked is some(file) {
    file.lock(wait: 0s)
    contents = file.read_all()
  }

  moves = save_format.moves_in(chapters, contents)
  (SaveFile { path, own_folder, locked, text: save_format.finished_part(contents) }, moves)
}

// Fails if something other than a file is there. Reading a pipe could wait forever.
fn check_kind(path: Path) {
  if io.stat(path) is some(found) and found.kind is not :file {
    fail io.error(path, if found.kind is :folder { :is_folder } else { :not_file })
  }
}

// The game can be played without writing, so that failure is left for the first turn to report.
fn open_or_make(path: Path) -> io.File? {
  check_kind(path)
  io.open_to_write(path) catch _ {
    // Unlike `io.open`, this can lock a file that may only be read.
    match Disk.open(:path(path), :manage, :default) {
      :ok(handle) => io.File.of(handle, path.display())
      :failed(:missing) => return none
      :failed(reason) => fail io.error(path, reason)
    }
  }
}

pub fn SaveFile.add(edit self, title: Str, move: Move) { save_format.add(edit @text, title, move) }

// How much of the save a file has. An empty file counts as a save with no moves, and any other
// may have line ends or an unfinished write after its save.
data Found { full_stop_at: Size, save_size: Size, file_size: Size }

// Fails if the file has anything but this save, as it is now or as it once was.
fn SaveFile.read_back(self, file: io.File) -> Found {
  contents = file.read_all()
  save = save_format.finished_part(contents)
  if not save_format.carries_on(save, @text) { fail file.error(:changed) }
  Found {
    full_stop_at: save_format.full_stop_at(save),
    save_size: save.size,
    file_size: contents.size,
  }
}

pub type Loss = nothing | last_turns | whole_game

// Returns what the next run would lack, if the file were left as it is now.
pub fn SaveFile.loss(self) -> Loss {
  if @text == save_format.no_moves.bytes { return :nothing }
  check_kind(@path) catch _ { return :whole_game }
  found = @read_back(io.open(@path)) catch _ { return :whole_game }
  if found.save_size == @text.size { return :nothing }
  if found.save_size == save_format.no_moves.size { :whole_game } else { :last_turns }
}

// Writes whatever the file lacks. It's opened and read afresh, since it may have been removed,
// replaced or protected, or an earlier write may have stopped partway.
pub fn SaveFile.write(edit self) {
  check_kind(@path)
  is_missing = not io.exists(@path)
  if is_missing and @own_folder is some(folder) { io.make_folders(folder) }
  file = io.open_to_write(@path, create: is_missing)
  if @locked is some(held) and held.stat().is_same_file(file.stat()) { return @catch_up(file) }

  file.lock(wait: 0s)
  @catch_up(file)
  @locked = file
}

fn SaveFile.catch_up(self, file: io.File) {
  found = @read_back(file)
  @write_rest(file, found) catch e {
    @roll_back(found)
    fail e
  }
}

fn SaveFile.write_rest(self, file: io.File, found: Found) {
  if found.file_size == 0 { write_and_sync(file, 0, save_format.no_moves) }

  // Without this sync, a power cut could leave a line end before new text, which is refused.
  file.resize(found.save_size)
  if found.file_size > found.save_size { file.sync() }

  // Until the last write replaces its full stop, the file still holds the save that it did.
  write_and_sync(file, found.save_size, @text[found.save_size..])
  write_and_sync(file, found.full_stop_at, @text[found.full_stop_at..found.save_size])
}

// Part of a heading would be refused, and a byte whose sync failed mustn't be built on.
fn SaveFile.roll_back(self, found: Found) {
  // After a sync has failed, only a new handle can put the file back.
  file = io.open_to_write(@path, create: false)
  if found.file_size == 0 {
    file.resize(0)
  } else {
    file.write_at(found.full_stop_at, save_format.full_stop)
  }
}

fn write_and_sync(file: io.File, at: Size, bytes: [u8]) {
  file.write_at(at, bytes)
  file.sync()
}
