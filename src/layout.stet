// Where things go on the streets' page and the logbook's, which are laid out alike.
import extra/tui { Frame, Run }
import ./app { App }
import ./atlas { blueprints }
import ./map_view
import ./names
import ./palette
import ./roads { Kind }
import ./score

pub const columns = 80
pub const rows = 24

// Text stays this far from each side.
const margin = 1

const heading_row = 0
const map_row = heading_row + 1
const legend_row = map_row + map_view.size.1
const caption_row = legend_row + 1
const message_row = caption_row + 1  // A message may take two rows.
const keys_row = rows - 1

// What differs between the two pages.
pub data Contents { map: Frame, beside_map: Frame, caption: Text, message: Text, keys: Str }

pub fn draw(app: App, contents: Contents) -> Frame {
  var frame = Frame.new((columns, rows))
  put_heading(edit frame, app)
  frame.put_frame(0, map_row, contents.map)
  frame.put_frame(map_view.size.0, map_row, contents.beside_map)
  put_legend(edit frame)
  frame.put(margin, caption_row, contents.caption, palette.strong)
  put_wrapped(edit frame, margin, message_row, columns - 2 * margin, contents.message)
  frame.put(margin, keys_row, contents.keys, palette.faint)
  frame
}

fn put_heading(edit frame: Frame, app: App) {
  frame.put(margin, heading_row, app.game.town.name, palette.strong)
  frame.append("  town {app.number} of {blueprints.size}", palette.faint)
  all_stars = score.max_stars * blueprints.size
  earned = if app.total_stars() == all_stars {
    "Every town is moving!"
  } else {
    "★ {app.total_stars()} of {all_stars}"
  }

  frame.put(columns - margin - earned.char_count(), heading_row, earned, palette.star)
}

// This just fits in the heading, between the longest name and "Every town is moving!"
pub fn put_save_warning(edit frame: Frame) {
  frame.put(31, heading_row, "The game couldn't be saved", palette.warning)
}

fn put_legend(edit frame: Frame) {
  entries = Kind.all.map(kind => {
    time = "{names.minutes(kind.seconds_when_empty)}+{kind.seconds_per_car}s"
    "{kind.across}{kind.across} {kind.name} {time}"
  })

  frame.put(margin, legend_row, "{entries.join("  ")} a car", palette.faint)
}

// Puts a page in the middle of the window, if there's room for it.
pub fn put_centered(edit window: Frame, page: Frame) {
  if window.columns < columns or window.rows < rows {
    advice = "Make the window at least {columns} by {rows}, or press q to quit."
    put_wrapped(edit window, 0, 0, window.columns, advice)
  } else {
    window.put_frame((window.columns - columns) / 2, (window.rows - rows) / 2, page)
  }
}

fn put_wrapped(edit frame: Frame, column: Int, row: Int, width: Size, text: Str) {
  for line, runs in tui.wrap([Run { text }], width) { frame.put_row(column, row + line, runs) }
}
