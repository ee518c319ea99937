// When the game saves, and what happens if that fails.
//
// During play, it saves when a star or a trial is gained or bettered, and at Ctrl-Z. A failure puts
// a warning on the screen until a save succeeds, and she plays on.
//
// It saves once more at the end, however the view ended. A failure is reported on standard error,
// and makes `q` exit with 1.
import io
import extra/term_ui as ui
import ./app { App }
import ./game { Game }
import ./save_file { SaveFile }
import ./view

// Runs one pass of the view, and then saves if that's called for.
pub fn show_and_save(edit app: App, file: SaveFile) {
  // Suspending can hang on a frozen terminal, and then a signal would come too late to save.
  is_suspending = is_ctrl_z_pressed()
  before = tally_of(app)
  view.show(edit app)
  has_gained = tally_of(app) != before
  if has_gained or is_suspending { app.has_save_failed = try_to_save(app, file) is not none }
}

// Unlike `ui.is_pressed`, this passes the key on, so that it still suspends the game.
fn is_ctrl_z_pressed() -> Bool {
  var is_pressed = false
  ui.intercept_keys(event => {
    is_pressed = event is :key(:char('z'), :ctrl)
    false
  })

  is_pressed
}

// A summary that changes just when a star or a trial is gained or bettered, in any town.
data Tally { stars: Int = 0, trials: Int = 0, seconds: Int = 0 }

fn tally_of(app: App) -> Tally {
  var tally = Tally {}
  tally.add(app.game)
  for _, visit in app.left { tally.add(visit) }
  tally
}

fn Tally.add(edit self, visit: Game) {
  @stars += visit.stars
  @trials += visit.logbook.trials.size
  @seconds += visit.logbook.trials.sum(trial => trial.seconds)
}

pub type LastSave = saved | failed_and_reported | failed(io.Error)

// Call this before the terminal is put back. Signals are still being caught then, so one can't cut
// the save short, and a frozen terminal can't hold it up.
pub fn save_at_end(app: App, file: SaveFile) -> LastSave {
  error = as_cleanup(() => try_to_save(app, file)) else return :saved

  // A frozen terminal can't be put back, so only a report that goes to a terminal waits for that.
  if Terminal.is_terminal(:error) { return :failed(error) }
  report(error)
  :failed_and_reported
}

// Call this once the terminal has been put back. It returns the exit code.
pub fn LastSave.conclude(self, ending: ui.Ending) -> u8 {
  if self is :failed(error) { report(error) }
  match ending {
    :quit => if self is :saved { 0 } else { 1 }
    :interrupted => 130  // as a shell reports Ctrl-C
  }
}

fn try_to_save(app: App, file: SaveFile) -> io.Error? {
  file.save(app) catch e { return e }
  none
}

fn report(error: io.Error) {
  if error.reason is :changed {
    Log.line("cones: the game couldn't be saved: {error.path} was changed outside this game")
  } else {
    Log.line("cones: the game couldn't be saved: {error}")
  }
}
