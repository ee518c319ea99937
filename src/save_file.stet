// The file that her progress is kept in.
import io
import ./app { App }
import ./saves

// Returns none if there's no file yet.
pub fn load(path: Path) -> App? {
  contents = io.read(path) catch io.Error { reason: :missing, .. } { return none }
  saves.decode(contents)
}

pub fn save(path: Path, app: App) { io.save(path, saves.encode(app.saved())) }
