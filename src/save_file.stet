// The file that her progress is kept in. One game at a time may use it, and only what this game
// itself last read from the file, or wrote there, may be saved over.
import file_changes { Snapshot }
import file_details
import io
import ./app { App }
import ./saves

const new_file_mode = 0o666  // less her umask

pub type SaveFile { path: Path }

// All that changes about the file. It's behind a port because the view, which saves too, runs in a
// task of its own.
shared port Tracker = FileState { has_lock, keep_lock, is_own, confirm, begin_write, undo_write }
default Tracker = FileState {}

type FileState {
  // Once this game has the lock, it keeps it until the program ends.
  lock: io.Lock? = none,
  // What this game last read or wrote. There's more than one candidate only while it isn't known
  // whether a write reached the file.
  candidates: List<List<u8>> = [],
}

fn FileState.has_lock(self) -> Bool { @lock is not none }

fn FileState.keep_lock(edit self, take lock: io.Lock) { @lock = lock }

fn FileState.is_own(self, contents: [u8]) -> Bool { @candidates.has(contents) }

// The file is known to hold these contents, and they're this game's.
fn FileState.confirm(edit self, contents: [u8]) { @candidates = [contents] }

fn FileState.begin_write(edit self, contents: [u8]) { @candidates.push(contents) }

fn FileState.undo_write(edit self) { _ = @candidates.pop() }

// Returns the file and what it holds, which is none if it's missing. Fails with :busy if another
// game is using it.
pub fn SaveFile.open(path: Path) -> (SaveFile, List<u8>?) {
  file = SaveFile { path }
  found = file.read()

  // She can still play in a folder that can't be written, and each save tries for the lock again.
  file.lock() catch e {
    if e.reason is :busy { fail e }
  }

  // Another game may have saved and quit just before this one got the lock.
  if file.read().bytes != found.bytes { fail io.error(path, :busy) }
  if found.bytes is some(contents) { Tracker.confirm(contents) }
  (file, found.bytes)
}

// Fails with :changed if the file was changed outside this game.
pub fn SaveFile.save(self, app: App) {
  found = @confirm_unchanged()
  @lock()
  @write_over(found, saves.encode(app.saved()))
}

// Returns what the file holds, or fails with :changed if that isn't this game's.
fn SaveFile.confirm_unchanged(self) -> Snapshot {
  // This comes before the read, which would hang if a pipe had taken the file's place.
  if io.stat(@path) is some(stat) and stat.kind is not :file { fail io.error(@path, :changed) }
  found = @read()

  // A missing file holds nothing to lose.
  if found.bytes is some(contents) {
    if not Tracker.is_own(contents) { fail io.error(@path, :changed) }
    Tracker.confirm(contents)
  }

  found
}

// Keeps other games out from now on, or fails with :busy if one has the file.
fn SaveFile.lock(self) {
  if Tracker.has_lock() { return }

  // A save replaces the file, so the lock is on another one beside it, wherever a link leads.
  Tracker.keep_lock(io.lock("{file_details.resolve_link(@path)}.lock", 0s))
}

fn SaveFile.write_over(self, found: Snapshot, contents: [u8]) {
  Tracker.begin_write(contents)
  found.replace_if_unchanged(@path, contents, mode: new_file_mode) catch e {
    @recover_from_write(contents)
    fail e
  }

  Tracker.confirm(contents)
}

// A write can fail even after the new file has taken its place, so this looks at whether it has. If
// the file can't be read, either may be there, and the next save finds out.
fn SaveFile.recover_from_write(self, contents: [u8]) {
  left = @read() catch _ { return }
  if left.bytes == contents { Tracker.confirm(contents) } else { Tracker.undo_write() }
}

fn SaveFile.read(self) -> Snapshot { file_changes.snapshot(@path) }
