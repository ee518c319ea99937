// Reads a town's drawing. The drawings are part of the program, so a bad one is a bug, and panics.
import ./roads { Junction, Kind, Road, junction_at }

// How many characters it is from one junction to the next.
const across = 4
const down = 2

pub type Drawing { pub readonly roads: List<Road>, junctions: Map<Char, Junction> }

pub fn Drawing.new(text: Str) -> Drawing {
  var found = List<Road>(), junctions = Map<Char, Junction>()
  lines = text.lines().map(line => line.char_list())
  for y, line in lines {
    for x, letter in line {
      if letter is not 'a'..='z' { continue }
      (column, row) = (x / across, y / down)
      from = junction_at(column, row)
      junctions[letter] = from
      if kind_at(lines, x + 1, y) is some(kind) {
        found.push(Road { from, to: junction_at(column + 1, row), kind })
      }

      if kind_at(lines, x, y + 1) is some(kind) {
        found.push(Road { from, to: junction_at(column, row + 1), kind })
      }
    }
  }

  Drawing { roads: found, junctions }
}

fn kind_at(lines: [List<Char>], x: Int, y: Int) -> Kind? {
  line = try lines.get(y)
  glyph = try line.get(x)
  if glyph == ' ' { return none }
  Kind.all.first_where(kind => glyph == kind.across or glyph == kind.down)
    else panic("{glyph} isn't a road")
}

// Returns the junctions that two letters name.
pub fn Drawing.pair(self, letters: Str) -> (Junction, Junction) {
  [first, second] = letters.char_list().filter_map(letter => @junctions.get(letter))
    else panic("{letters} isn't two junctions")
  (first, second)
}

pub fn Drawing.road_between(self, letters: Str) -> Size {
  (a, b) = @pair(letters)
  @roads.find_where(road => road.joins(a, b)) else panic("no road joins {letters}")
}

test "each line becomes a road of its kind" {
  drawing = Drawing("a───b━━━c\n║       ┆\nd   e═══f")
  expect drawing.roads == [
    Road { from: 0, to: 1, kind: :lane },
    Road { from: 0, to: 6, kind: :avenue },
    Road { from: 1, to: 2, kind: :street },
    Road { from: 2, to: 8, kind: :alley },
    Road { from: 7, to: 8, kind: :avenue },
  ]
  expect drawing.pair("fa") == (8, 0) and drawing.road_between("fc") == 3
}
