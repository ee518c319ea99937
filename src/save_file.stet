// The file that her progress is kept in. One game at a time may use it.
import file_details
import io
import ./app { App }
import ./saves

pub type SaveFile {
  path: Path,
  // What it held when this game began, or none if it was missing.
  first_contents: List<u8>?,
}

// This keeps the lock until the program ends. It's a port because the view, which may be the first
// to get the lock, runs in a task of its own.
shared port Reservation = LockHolder { is_held, hold }
default Reservation = LockHolder {}

type LockHolder { lock: io.Lock? = none }

fn LockHolder.is_held(self) -> Bool { @lock is not none }

fn LockHolder.hold(edit self, take lock: io.Lock) { @lock = lock }

// Fails with :busy if another game is using the file.
pub fn SaveFile.open(path: Path) -> SaveFile {
  file = SaveFile { path, first_contents: read(path) }

  // She can still play in a folder that can't be written, and each save tries for the lock again.
  file.reserve() catch e {
    if e.reason is :busy { fail e }
  }

  file
}

// Returns none if there was no file yet.
pub fn SaveFile.resume(self) -> App? { saves.decode(try @first_contents) }

pub fn SaveFile.save(self, app: App) {
  @reserve()
  io.save(@path, saves.encode(app.saved()))
}

// Keeps other games out from now on, unless one has the file or has saved since this one read it.
fn SaveFile.reserve(self) {
  if Reservation.is_held() { return }

  // A save replaces the file, so the lock is on another one beside it, wherever a link leads.
  lock = io.lock("{file_details.resolve_link(@path)}.lock", 0s)
  if read(@path) != @first_contents { fail io.error(@path, :busy) }
  Reservation.hold(lock)
}

fn read(path: Path) -> List<u8>? {
  io.read(path) catch io.Error { reason: :missing, .. } { return none }
}
