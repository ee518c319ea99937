// What each key does, and which page is drawn.
import extra/term_ui as ui
import extra/tui { Frame }
import ./app { App }
import ./game { Game }
import ./help
import ./layout { Contents }
import ./logbook_view
import ./map_view
import ./panel
import ./walk { Direction }
import ./words

const tick = 100ms

const key_reminder =
  "←↓↑→ walk  a ask  space cone  w wait  t tip  b logbook  n next  ? help  q quit"

table keys_for(direction: Direction) -> [tui.Key; 2] {
  :north => [:up, :char('k')]
  :south => [:down, :char('j')]
  :west  => [:left, :char('h')]
  :east  => [:right, :char('l')]
}

// This runs again after every key or timer, so the state only changes inside a handler.
pub fn show(edit app: App) {
  // No key or timer ever takes a star away.
  claim app.stars_earned() >= (old app).stars_earned()

  if ui.is_pressed(:char('q')) { ui.quit() }
  match app.page {
    :help => handle_help_keys(edit app)
    :streets => handle_street_keys(edit app)
    :logbook(_) => handle_logbook_keys(edit app)
  }

  // Each tick also has the cars drawn again.
  if ui.every("tick", tick) and app.is_waiting { app.keep_waiting() }
  elapsed = ui.elapsed()
  ui.canvas((edit frame) => {
    var page = draw_page(app, elapsed)
    if app.has_save_failed { layout.put_save_warning(edit page) }
    layout.put_centered(edit frame, page)
  })
}

fn handle_help_keys(edit app: App) {
  closing_keys: List<tui.Key> = [:enter, :escape, :char(' '), :char('?')]
  for key in closing_keys {
    if ui.is_pressed(key) { app.page = :streets }
  }
}

fn handle_logbook_keys(edit app: App) {
  for direction in [Direction.north, Direction.south] {
    for key in keys_for(direction) {
      if ui.is_pressed(key) { app.choose_trial(direction.y) }
    }
  }

  if ui.is_pressed(:enter) { app.go_back() }
  if ui.is_pressed(:escape) { app.page = :streets }
  if ui.is_pressed(:char('b')) { app.page = :streets }
}

fn handle_street_keys(edit app: App) {
  claim app.stars_earned() >= (old app).stars_earned()

  // Any key ends a wait, and then does what it usually does.
  ui.intercept_keys(_ => {
    app.is_waiting = false
    false
  })

  for direction in Direction.all {
    for key in keys_for(direction) {
      if ui.is_pressed(key) { app.game.walk(direction) }
    }
  }

  if ui.is_pressed(:char('.')) { app.game.pass_time() }
  if ui.is_pressed(:char('w')) { app.start_waiting() }
  if ui.is_pressed(:char('a')) { app.game.ask() }
  if ui.is_pressed(:char('t')) { app.game.take_tip() }
  if ui.is_pressed(:char('b')) { app.page = :logbook(0) }
  if ui.is_pressed(:char('?')) { app.page = :help }
  if ui.is_pressed(:escape) { app.game.dismiss_news() }
  if ui.is_pressed(:char('r')) { app.game.start_over() }
  if ui.is_pressed(:char('n')) { app.travel(1) }
  if ui.is_pressed(:char('p')) { app.travel(-1) }
  if ui.is_pressed(:char(' ')) { app.game.use_cone() }
  if ui.is_pressed(:char('m')) { app.game.move_cone() }
}

fn draw_page(app: App, elapsed: Duration) -> Frame {
  match app.page {
    :help => help.draw((layout.columns, layout.rows))
    :streets => layout.draw(app, street_contents(app.game, elapsed))
    :logbook(chosen) => layout.draw(app, logbook_view.contents(app.game, chosen))
  }
}

fn street_contents(game: Game, elapsed: Duration) -> Contents {
  Contents {
    map: map_view.draw(game, elapsed),
    beside_map: panel.draw(game),
    caption: words.whereabouts(game),
    message: words.news(game),
    keys: key_reminder,
  }
}
