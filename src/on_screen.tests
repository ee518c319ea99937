// Helpers for the tests that run the view with no terminal, on a ui.Session.
import extra/term_ui as ui
import extra/tui { Frame }
import ./app { App }
import ./playing { keys_to, road_named }
import ./town { TownNumber }
import ./view

// In the first town, this walks from the Elms onto the shortcut.
pub const to_shortcut = "llllljjjjjjj"

pub data Screen { app: App, session: ui.Session }

// A new game, with the help closed.
pub fn Screen.new(number: TownNumber = 1) -> Screen {
  var app = App(number)
  app.page = :streets
  Screen { app, session: ui.Session.new((80, 24)) }
}

pub fn Screen.render(edit self) -> Frame {
  @session.render((edit provider) => with ui.View = edit provider { view.show(edit @app) })
}

// Returns the text on the screen after these keys are typed.
pub fn Screen.press(edit self, keys: Str) -> Text {
  @session.send_keys(keys)
  @render().text()
}

pub fn screen_after(keys: Str) -> Text {
  var screen = Screen()
  screen.press(keys)
}

// Walks to this road, and types the keys there.
pub fn Screen.press_at(edit self, road: Size, keys: Str) -> Text {
  @press("{keys_to(@app.game, road)}{keys}")
}

// The same, for a road that's known by its name.
pub fn Screen.press_on(edit self, road_name: Str, keys: Str) -> Text {
  @press_at(road_named(@app.game, road_name), keys)
}

// Walks to each of these roads and uses a cone there, with a wait after each.
pub fn Screen.try_cones(edit self, road_names: [Str]) {
  for name in road_names {
    _ = @press_on(name, " ")
    _ = @stand_until_settled()
  }
}

// Presses `.` until the traffic has settled, and returns how many steps that took.
pub fn Screen.stand_until_settled(edit self) -> Int {
  var steps = 0
  while not @app.game.is_settled {
    _ = @press(".")
    steps += 1
  }

  steps
}

// Returns the text on the screen once the clock has run for ten seconds.
pub fn Screen.watch(edit self) -> Text {
  for _ in 0..100 {
    @session.advance(100ms)
    _ = @press("")
  }

  @press("")
}
