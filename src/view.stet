// What the screen shows, and what each key does.
import extra/term_ui as ui
import extra/tui { Frame, Run }
import ./app { App }
import ./atlas { blueprints }
import ./help
import ./map_view
import ./names
import ./palette
import ./panel
import ./roads { Kind }
import ./score
import ./walk { Direction }
import ./words

const columns = 80
const rows = 24
const tick = 100ms
const key_reminder = "arrows walk  a ask  space cone  w wait  t tip  n next town  ? help  q quit"

table keys_for(direction: Direction) -> [tui.Key; 2] {
  :north => [:up, :char('k')]
  :south => [:down, :char('j')]
  :west  => [:left, :char('h')]
  :east  => [:right, :char('l')]
}

// This runs again after every key or timer, so the state only changes inside a handler.
pub fn show(edit app: App) {
  // No key or timer ever takes a star away.
  claim app.stars_earned() >= (old app).stars_earned()

  if ui.is_pressed(:char('q')) { ui.quit() }
  if app.is_reading_help { handle_help_keys(edit app) } else { handle_keys(edit app) }

  // Each tick also has the cars drawn again.
  if ui.every("tick", tick) and app.is_waiting { app.keep_waiting() }
  elapsed = ui.elapsed()
  ui.canvas((edit frame) => {
    page = if app.is_reading_help { help.draw((columns, rows)) } else { draw(app, elapsed) }
    put_centered(edit frame, page)
  })
}

fn handle_help_keys(edit app: App) {
  closing_keys: List<tui.Key> = [:enter, :escape, :char(' '), :char('?')]
  for key in closing_keys {
    if ui.is_pressed(key) { app.is_reading_help = false }
  }
}

fn handle_keys(edit app: App) {
  // Any key ends a wait, and then does what it usually does.
  ui.intercept_keys(_ => {
    app.is_waiting = false
    false
  })

  for direction in Direction.all {
    for key in keys_for(direction) {
      if ui.is_pressed(key) { app.game.walk(direction) }
    }
  }

  if ui.is_pressed(:char('.')) { app.game.pass_time() }
  if ui.is_pressed(:char('w')) { app.start_waiting() }
  if ui.is_pressed(:char('a')) { app.game.ask() }
  if ui.is_pressed(:char('t')) { app.game.take_tip() }
  if ui.is_pressed(:char('?')) { app.is_reading_help = true }
  if ui.is_pressed(:escape) { app.game.move_on() }
  if ui.is_pressed(:char('r')) { app.game.start_over() }
  if ui.is_pressed(:char('n')) { app.travel(1) }
  if ui.is_pressed(:char('p')) { app.travel(-1) }
  if ui.is_pressed(:char(' ')) { app.game.use_cone() }
}

fn put_centered(edit frame: Frame, screen: Frame) {
  if frame.columns < columns or frame.rows < rows {
    advice = "Make the window at least {columns} by {rows}, or press q to quit."
    put_wrapped(edit frame, 0, 0, frame.columns, advice)
  } else {
    frame.put_frame((frame.columns - columns) / 2, (frame.rows - rows) / 2, screen)
  }
}

fn put_wrapped(edit frame: Frame, column: Int, row: Int, width: Size, text: Str) {
  for line, runs in tui.wrap([Run { text }], width) { frame.put_row(column, row + line, runs) }
}

fn draw(app: App, elapsed: Duration) -> Frame {
  var frame = Frame.new((columns, rows))
  put_heading(edit frame, app)
  frame.put_frame(0, 1, map_view.draw(app.game, elapsed))
  frame.put_frame(map_view.size.0, 1, panel.draw(app.game))
  put_legend(edit frame, 19)
  frame.put(1, 20, words.whereabouts(app.game), palette.strong)
  put_wrapped(edit frame, 1, 21, columns - 2, words.news(app.game))
  frame.put(1, 23, key_reminder, palette.faint)
  frame
}

fn put_heading(edit frame: Frame, app: App) {
  frame.put(1, 0, app.game.town.name, palette.strong)
  frame.append("  town {app.number} of {blueprints.size}", palette.faint)
  all_stars = score.max_stars * blueprints.size
  earned = if app.total_stars() == all_stars {
    "Every town is moving!"
  } else {
    "★ {app.total_stars()} of {all_stars}"
  }

  frame.put(columns - 1 - earned.char_count(), 0, earned, palette.star)
}

fn put_legend(edit frame: Frame, row: Int) {
  entries = Kind.all.map(kind => {
    time = "{names.minutes(kind.seconds_when_empty)}+{kind.seconds_per_car}s"
    "{kind.across}{kind.across} {kind.name} {time}"
  })

  frame.put(1, row, "{entries.join("  ")} a car", palette.faint)
}
