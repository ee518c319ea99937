// The file that her progress is kept in. One game at a time may use it.
import file_changes { Snapshot }
import file_details
import io
import ./app { App }
import ./saves

const new_file_mode = 0o666  // less her umask

pub type SaveFile {
  path: Path,
  // What it held when this game began, or none if it was missing.
  first_contents: List<u8>?,
}

// This keeps the lock until the program ends. It's a port because the view, which may be the first
// to get the lock, runs in a task of its own.
shared port Reservation = LockHolder { is_held, hold }
default Reservation = LockHolder {}

type LockHolder { lock: io.Lock? = none }

fn LockHolder.is_held(self) -> Bool { @lock is not none }

fn LockHolder.hold(edit self, take lock: io.Lock) { @lock = lock }

// Only what this game itself last read from the file, or wrote there, may be saved over.
shared port Ownership = OwnContents { settle_on, may_replace, begin_write, undo_write }
default Ownership = OwnContents {}

// There's more than one candidate only while it isn't known whether a write reached the file.
type OwnContents { candidates: List<List<u8>> = [] }

fn OwnContents.settle_on(edit self, contents: [u8]) { @candidates = [contents] }

fn OwnContents.begin_write(edit self, contents: [u8]) { @candidates.push(contents) }

fn OwnContents.undo_write(edit self) { _ = @candidates.pop() }

// A missing file holds nothing to lose. Finding a candidate there shows that it's the right one.
fn OwnContents.may_replace(edit self, found: Snapshot) -> Bool {
  contents = found.bytes else return true
  if not @candidates.has(contents) { return false }
  @settle_on(contents)
  true
}

// Fails with :busy if another game is using the file.
pub fn SaveFile.open(path: Path) -> SaveFile {
  file = SaveFile { path, first_contents: read(path) }

  // She can still play in a folder that can't be written, and each save tries for the lock again.
  file.reserve() catch e {
    if e.reason is :busy { fail e }
  }

  // Another game may have saved and quit just before this one got the lock.
  if read(path) != file.first_contents { fail io.error(path, :busy) }
  if file.first_contents is some(contents) { Ownership.settle_on(contents) }
  file
}

// Returns none if there was no file yet.
pub fn SaveFile.resume(self) -> App? { saves.decode(try @first_contents) }

// Fails with :changed if the file was changed outside this game.
pub fn SaveFile.save(self, app: App) {
  // If a pipe has taken its place, reading that would hang.
  if io.stat(@path) is some(stat) and stat.kind is not :file { fail io.error(@path, :changed) }
  found = file_changes.snapshot(@path)
  if not Ownership.may_replace(found) { fail io.error(@path, :changed) }
  @reserve()

  contents = saves.encode(app.saved())
  Ownership.begin_write(contents)
  found.replace_if_unchanged(@path, contents, mode: new_file_mode) catch e {
    // A save can fail even after the new file has taken its place.
    left = read(@path) catch _ { fail e }
    if left == contents { Ownership.settle_on(contents) } else { Ownership.undo_write() }
    fail e
  }

  Ownership.settle_on(contents)
}

// Keeps other games out from now on, unless one has the file.
fn SaveFile.reserve(self) {
  if Reservation.is_held() { return }

  // A save replaces the file, so the lock is on another one beside it, wherever a link leads.
  Reservation.hold(io.lock("{file_details.resolve_link(@path)}.lock", 0s))
}

fn read(path: Path) -> List<u8>? {
  io.read(path) catch io.Error { reason: :missing, .. } { return none }
}
