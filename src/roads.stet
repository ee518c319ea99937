// Junctions, roads, and how long a road takes.

// Junctions lie on a grid, which is as large as an 80 by 24 screen has room for.
pub const grid_columns = 6
pub const grid_rows = 4
pub const junction_count = grid_columns * grid_rows

// Junctions are numbered along each row in turn.
pub type Junction = Int where 0 <= it < junction_count

pub fn junction_at(column: Int, row: Int) -> Junction {
  require 0 <= column < grid_columns, 0 <= row < grid_rows

  row * grid_columns + column
}

// `across` and `down` are the lines that it's drawn with.
pub table Kind | title: Str | seconds_when_empty: Int | seconds_per_car: Int | across: Char
    | down: Char {
  alley  | "Alley"  | 30  | 1  | '┄' | '┆'
  lane   | "Lane"   | 20  | 10 | '─' | '│'
  street | "Street" | 200 | 4  | '━' | '┃'
  avenue | "Avenue" | 540 | 1  | '═' | '║'
}

// Traffic runs both ways, and cars in either direction slow each other down.
pub data Road { from: Junction, to: Junction, kind: Kind }

pub fn Road.seconds(self, cars: Int) -> Int {
  @kind.seconds_when_empty + @kind.seconds_per_car * cars
}

pub fn Road.joins(self, a: Junction, b: Junction) -> Bool {
  (@from == a and @to == b) or (@from == b and @to == a)
}

test "a lane beats an avenue until it's crowded" {
  lane = Road { from: 0, to: 1, kind: :lane }
  avenue = Road { ..lane, kind: :avenue }
  expect lane.seconds(1) == 30 and avenue.seconds(1) == 541
  expect lane.seconds(60) == 620 and avenue.seconds(60) == 600
}
