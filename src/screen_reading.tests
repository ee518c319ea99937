// Helpers that read the screen as a player would. They know where things are drawn without asking
// the code that draws them, so that one slip can't change both.
import extra/tui { Color, Frame }
import ./roads { Junction, Road }
import ./walk { Spot }

// She can see a road from anywhere along it, including both ends.
pub fn can_see(spot: Spot, road: Road) -> Bool {
  (from, to) = (walk.spot_of(road.from), walk.spot_of(road.to))
  from.x <= spot.x <= to.x and from.y <= spot.y <= to.y
}

pub fn runs_across(road: Road) -> Bool { road.to == road.from + 1 }

// The map on a screen, in which everything is found by where she's drawn.
pub type ShownMap { pub readonly lines: List<List<Char>>, her_spot: Spot }

pub fn ShownMap.new(text: Str, her_spot: Spot) -> ShownMap {
  ShownMap { lines: text.lines().map(line => line.char_list()), her_spot }
}

// Returns the column and the row that a junction is drawn at.
pub fn ShownMap.position_of(self, junction: Junction) -> (Int, Int) {
  her_row = @lines.find_where(line => line.has('@')) else panic("she isn't drawn")
  her_column = @lines[her_row].find('@') else panic("she's in that row")
  spot = walk.spot_of(junction)
  (her_column + (spot.x - @her_spot.x) * 2, her_row + spot.y - @her_spot.y)
}

// Returns the column and the row of each of a road's cells, from its west or north end.
fn ShownMap.positions_along(self, road: Road) -> List<(Int, Int)> {
  (column, row) = @position_of(road.from)
  if runs_across(road) {
    List.filled_by(9, i => (column + 1 + i, row))
  } else {
    List.filled_by(4, i => (column, row + 1 + i))
  }
}

pub fn ShownMap.cells_of(self, road: Road) -> List<Char> {
  @positions_along(road).map(((column, row)) => @lines[row][column])
}

// A count starts below a road's fourth cell, or to the right of its second.
pub fn ShownMap.count_beside(self, road: Road) -> Text {
  (cell, right, below) = if runs_across(road) { (3, 0, 1) } else { (1, 1, 0) }
  (column, row) = @positions_along(road)[cell]
  var count = ""
  line = @lines[row + below]
  for mark in line[min(column + right, line.size)..] {
    if mark is not '0'..='9' | '?' { break }
    count.push_char(mark)
  }

  count
}

// Returns the color of each of a road's cells.
pub fn colors_of(frame: Frame, her_spot: Spot, road: Road) -> List<Color> {
  colors = frame.runs().map(row => {
    row.flat_map(run => List.filled(run.text.char_count(), run.style.color))
  })

  ShownMap(frame.text(), her_spot).positions_along(road).map(((column, row)) => colors[row][column])
}

// Returns the words that follow a label, to the end of its line.
pub fn words_after(text: Str, label: Str) -> List<Text> {
  rest = text.cut_text(label).1 else panic("{label} isn't shown")
  rest.cut('\n').0.words().map(word => Text(word))
}

// Returns the part of a line that's to the right of the map.
pub fn beside_map(line: Str) -> Text {
  var beside = ""
  for column, cell in line.trim_end().char_list() {
    if column >= 58 { beside.push_char(cell) }
  }

  beside
}

// Reads the logbook's list off the screen.
pub fn trials_listed(text: Str) -> List<Text> {
  var listed = List<Text>()
  for line in text.lines()[3..19] {
    entry = beside_map(line)
    if not entry.is_blank() { listed.push(entry.words().list().join(" ")) }
  }

  listed
}
