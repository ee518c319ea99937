// cones
//
// Runs The Woman with Cones on the terminal until the player quits.
import cli
import io
import screen_io { ScreenIo }
import settings
import terminal
import extra/term_ui as ui
import ./app { App }
import ./display { Display }
import ./save_file { SaveFile }
import ./town { TownNumber }
import ./view

// Walk a jammed town, and find the roads that it would be better off without.
data Options {
  town: TownNumber?,  // the town to start in, from 1 to 8, if not the one she was last in
  save: cli.File?,    // where to keep her progress, if not in ~/.woman-with-cones
}

Options is cli.Cli { town as "TOWN", save as "--save FILE" }

// How long the program has to finish after a signal such as SIGTERM.
const time_to_stop = 5s

// How the view ended, and whether her progress was then saved.
data Outcome { ending: ui.Ending, is_saved: Bool }

// Takes over the terminal, runs the view until it ends, saves, and then puts the terminal back.
fn run_on_screen(edit app: App, file: SaveFile) -> Outcome {
  var unreported: io.Error? = none
  (outcome, received) = terminal.full_screen(time_to_stop, screen => {
    ending = run_view(edit app, file, screen)

    // Signals are still being caught here, so one that comes now can't cut the save short.
    as_cleanup(() => file.save(app)) catch e { unreported = e }
    is_saved = unreported is none

    // A frozen terminal can't be put back, so only a report that goes there waits until it has
    // been.
    if not Terminal.is_terminal(:error) and unreported.take() is some(error) {
      report_unsaved(error)
    }

    display.finish()
    Outcome { ending, is_saved }
  })

  if unreported is some(error) { report_unsaved(error) }

  // If a signal stopped the program, it exits by that signal once main has returned.
  if received is some(signal) { Signals.exit_with_signal(signal) }
  outcome
}

fn report_unsaved(error: io.Error) {
  if error.reason is :changed {
    Log.line("cones: the game couldn't be saved: {error.path} was changed outside this game")
  } else {
    Log.line("cones: the game couldn't be saved: {error}")
  }
}

fn run_view(edit app: App, file: SaveFile, screen: terminal.Screen) -> ui.Ending {
  options = ui.Options { uses_mouse: false }
  with ScreenIo = screen.io(), ScreenIo = Display { screen } {
    ui.run(edit app, options, (edit draft, edit provider) => with ui.View = edit provider {
      show_and_save(edit draft, file)
    })
  }
}

fn show_and_save(edit app: App, file: SaveFile) {
  // Suspending can hang on a frozen terminal, and then a signal would come too late to save.
  var is_suspending = false
  ui.intercept_keys(event => {
    is_suspending = event is :key(:char('z'), :ctrl)
    false
  })

  before = app.tally()
  view.show(edit app)
  if app.tally() == before and not is_suspending { return }

  app.has_save_failed = false
  file.save(app) catch _ { app.has_save_failed = true }
}

fn save_path(options: Options) -> Path {
  if options.save is some(file) { return file.path() }
  settings.path("HOME/.woman-with-cones")
    else fail settings.invalid("HOME", "it isn't set, so use --save FILE")
}

pub fn main() -> u8 {
  options = cli.read<Options>("cones") catch e { return cli.report(e) }
  path = save_path(options) catch e { return io.report(1, "cones: {e}") }
  file = SaveFile.open(path) catch e {
    if e.reason is :busy { return io.report(1, "cones: another game is using {path}") }
    return io.report(1, "cones: can't read {e}")
  }

  resumed = file.resume() catch e {
    return io.report(1, "cones: can't resume from {path}: {e.message}")
  }

  var app = resumed else App(options.town else 1)
  if options.town is some(number) { app.travel(number - app.number) }
  outcome = run_on_screen(edit app, file) catch e {
    return io.report(1, "cones: can't use the terminal: {e}")
  }

  match outcome.ending {
    :quit => if outcome.is_saved { 0 } else { 1 }
    :interrupted => 130  // as a shell reports Ctrl-C
  }
}
