// cones
//
// Runs The Woman with Cones on the terminal until the player quits.
import cli
import io
import screen_io { ScreenIo }
import settings
import terminal
import extra/term_ui as ui
import ./app { App }
import ./display { Display }
import ./save_file { SaveFile }
import ./saves
import ./saving
import ./town { TownNumber }

// Walk a jammed town, and find the roads that it would be better off without.
data Options {
  town: TownNumber?,  // the town to start in, from 1 to 8, if not the one she was last in
  save: cli.File?,    // where to keep her progress, if not in ~/.woman-with-cones
}

Options is cli.Cli { town as "TOWN", save as "--save FILE" }

// Plays until the view ends, and returns the exit code.
fn play(edit app: App, file: SaveFile) -> u8 {
  ((ending, last_save), received) = display.take_over(screen => {
    view_ending = run_view(edit app, file, screen)
    (view_ending, saving.save_at_end(app, file))
  })

  exit_code = last_save.conclude(ending)

  // If a signal stopped the program, it exits by that signal once main has returned.
  if received is some(signal) { Signals.exit_with_signal(signal) }
  exit_code
}

fn run_view(edit app: App, file: SaveFile, screen: terminal.Screen) -> ui.Ending {
  options = ui.Options { uses_mouse: false }

  // The view gets the Display, which only changes how output is written. It passes its other calls
  // on to the provider before it, which is the Screen's own.
  with ScreenIo = screen.io(), ScreenIo = Display { screen } {
    ui.run(edit app, options, (edit draft, edit provider) => with ui.View = edit provider {
      saving.show_and_save(edit draft, file)
    })
  }
}

fn save_path(options: Options) -> Path {
  if options.save is some(file) { return file.path() }
  settings.path("HOME/.woman-with-cones")
    else fail settings.invalid("HOME", "it isn't set, so use --save FILE")
}

// Resumes from the save's contents, or starts a new game if there's no save yet.
fn starting_app(saved: [u8]?, town: TownNumber?) -> App {
  var app = if saved is some(contents) { saves.decode(contents) } else { App(town else 1) }
  if town is some(number) { app.travel(number - app.number) }
  app
}

pub fn main() -> u8 {
  options = cli.read<Options>("cones") catch e { return cli.report(e) }
  path = save_path(options) catch e { return io.report(1, "cones: {e}") }
  (file, contents) = SaveFile.open(path) catch e {
    if e.reason is :busy { return io.report(1, "cones: another game is using {path}") }
    return io.report(1, "cones: can't read {e}")
  }

  var app = starting_app(contents, options.town) catch e {
    return io.report(1, "cones: can't resume from {path}: {e.message}")
  }

  play(edit app, file) catch e { io.report(1, "cones: can't use the terminal: {e}") }
}
