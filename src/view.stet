// What the screen shows, and what each key does.
import extra/term_ui as ui
import extra/tui { Frame, Run }
import ./app { App }
import ./atlas { blueprints }
import ./game { Game }
import ./help
import ./logbook_view
import ./map_view
import ./names
import ./palette
import ./panel
import ./roads { Kind }
import ./score
import ./walk { Direction }
import ./words

const columns = 80
const rows = 24
const tick = 100ms

const key_reminder =
  "←↓↑→ walk  a ask  space cone  w wait  t tip  b logbook  n next  ? help  q quit"

const logbook_reminder = "↓↑ choose  Enter go back to this trial  Esc or b close  q quit"

table keys_for(direction: Direction) -> [tui.Key; 2] {
  :north => [:up, :char('k')]
  :south => [:down, :char('j')]
  :west  => [:left, :char('h')]
  :east  => [:right, :char('l')]
}

// This runs again after every key or timer, so the state only changes inside a handler.
pub fn show(edit app: App) {
  // No key or timer ever takes a star away.
  claim app.stars_earned() >= (old app).stars_earned()

  if ui.is_pressed(:char('q')) { ui.quit() }
  match app.page {
    :help => handle_help_keys(edit app)
    :streets => handle_street_keys(edit app)
    :logbook(_) => handle_logbook_keys(edit app)
  }

  // Each tick also has the cars drawn again.
  if ui.every("tick", tick) and app.is_waiting { app.keep_waiting() }
  elapsed = ui.elapsed()
  ui.canvas((edit frame) => {
    var page = draw_page(app, elapsed)
    if app.has_save_failed { put_save_warning(edit page) }
    put_centered(edit frame, page)
  })
}

fn handle_help_keys(edit app: App) {
  closing_keys: List<tui.Key> = [:enter, :escape, :char(' '), :char('?')]
  for key in closing_keys {
    if ui.is_pressed(key) { app.page = :streets }
  }
}

fn handle_logbook_keys(edit app: App) {
  for direction in [Direction.north, Direction.south] {
    for key in keys_for(direction) {
      if ui.is_pressed(key) { app.choose_trial(direction.y) }
    }
  }

  if ui.is_pressed(:enter) { app.go_back() }
  if ui.is_pressed(:escape) { app.page = :streets }
  if ui.is_pressed(:char('b')) { app.page = :streets }
}

fn handle_street_keys(edit app: App) {
  // Any key ends a wait, and then does what it usually does.
  ui.intercept_keys(_ => {
    app.is_waiting = false
    false
  })

  for direction in Direction.all {
    for key in keys_for(direction) {
      if ui.is_pressed(key) { app.game.walk(direction) }
    }
  }

  if ui.is_pressed(:char('.')) { app.game.pass_time() }
  if ui.is_pressed(:char('w')) { app.start_waiting() }
  if ui.is_pressed(:char('a')) { app.game.ask() }
  if ui.is_pressed(:char('t')) { app.game.take_tip() }
  if ui.is_pressed(:char('b')) { app.page = :logbook(0) }
  if ui.is_pressed(:char('?')) { app.page = :help }
  if ui.is_pressed(:escape) { app.game.dismiss_news() }
  if ui.is_pressed(:char('r')) { app.game.start_over() }
  if ui.is_pressed(:char('n')) { app.travel(1) }
  if ui.is_pressed(:char('p')) { app.travel(-1) }
  if ui.is_pressed(:char(' ')) { app.game.use_cone() }
  if ui.is_pressed(:char('m')) { app.game.move_cone() }
}

fn put_centered(edit frame: Frame, screen: Frame) {
  if frame.columns < columns or frame.rows < rows {
    advice = "Make the window at least {columns} by {rows}, or press q to quit."
    put_wrapped(edit frame, 0, 0, frame.columns, advice)
  } else {
    frame.put_frame((frame.columns - columns) / 2, (frame.rows - rows) / 2, screen)
  }
}

fn put_wrapped(edit frame: Frame, column: Int, row: Int, width: Size, text: Str) {
  for line, runs in tui.wrap([Run { text }], width) { frame.put_row(column, row + line, runs) }
}

fn draw_page(app: App, elapsed: Duration) -> Frame {
  var frame = Frame.new((columns, rows))
  match app.page {
    :help => return help.draw((columns, rows))
    :streets => put_streets(edit frame, app.game, elapsed)
    :logbook(chosen) => put_logbook(edit frame, app.game, chosen)
  }

  put_heading(edit frame, app)
  put_legend(edit frame, 19)
  frame
}

fn put_streets(edit frame: Frame, game: Game, elapsed: Duration) {
  frame.put_frame(0, 1, map_view.draw(game, elapsed))
  frame.put_frame(map_view.size.0, 1, panel.draw(game))
  frame.put(1, 20, words.whereabouts(game), palette.strong)
  put_wrapped(edit frame, 1, 21, columns - 2, words.news(game))
  frame.put(1, 23, key_reminder, palette.faint)
}

fn put_logbook(edit frame: Frame, game: Game, chosen: Size) {
  trials = game.logbook.ranked()
  frame.put_frame(map_view.size.0, 1, logbook_view.draw(trials, chosen))
  frame.put(1, 23, logbook_reminder, palette.faint)
  if trials.is_empty() {
    frame.put_frame(0, 1, map_view.draw_still(game, game.traffic))
    frame.put(1, 20, words.empty_logbook, palette.strong)
    frame.put(1, 21, words.how_to_enter_a_trial, palette.plain)
  } else {
    trial = trials[chosen].value
    frame.put_frame(0, 1, map_view.draw_still(game, trial.traffic))
    frame.put(1, 20, words.verdict_on(game.town, trial), palette.strong)
    put_wrapped(edit frame, 1, 21, columns - 2, words.closures_in(game.town, trial))
  }
}

fn put_heading(edit frame: Frame, app: App) {
  frame.put(1, 0, app.game.town.name, palette.strong)
  frame.append("  town {app.number} of {blueprints.size}", palette.faint)
  all_stars = score.max_stars * blueprints.size
  earned = if app.total_stars() == all_stars {
    "Every town is moving!"
  } else {
    "★ {app.total_stars()} of {all_stars}"
  }

  frame.put(columns - 1 - earned.char_count(), 0, earned, palette.star)
}

// This just fits in the heading, between the longest name and "Every town is moving!"
fn put_save_warning(edit frame: Frame) {
  frame.put(31, 0, "The game couldn't be saved", palette.warning)
}

fn put_legend(edit frame: Frame, row: Int) {
  entries = Kind.all.map(kind => {
    time = "{names.minutes(kind.seconds_when_empty)}+{kind.seconds_per_car}s"
    "{kind.across}{kind.across} {kind.name} {time}"
  })

  frame.put(1, row, "{entries.join("  ")} a car", palette.faint)
}
