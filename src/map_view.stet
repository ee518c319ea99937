// Draws the town from above.
import extra/tui { Frame, Style }
import ./game { Count, Game }
import ./names
import ./palette
import ./roads { Junction, Road }
import ./traffic { Traffic }
import ./walk { Spot, road_steps, spot_of }

pub const size = (58, 18)

// A cell is about twice as tall as it's wide, so a step east is two cells and a step south is one.
const step_width = 2

// This many cars would put an arrow in every cell of a road.
const cars_when_full = 90

table arrow(is_across: Bool, is_forward: Bool) -> Str {
  true  | true  => "▸"
  true  | false => "◂"
  false | true  => "▾"
  false | false => "▴"
}

// The frame, and the cell in it that the grid's north-west corner is drawn at.
type Sheet { frame: Frame, left: Int, top: Int }

fn Sheet.put(edit self, spot: Spot, text: Str, style: Style, right: Int = 0, below: Int = 0) {
  @frame.put(@left + spot.x * step_width + right, @top + spot.y + below, text, style)
}

// `elapsed` only moves the arrows along. The traffic itself changes when she takes a step.
pub fn draw(game: Game, elapsed: Duration) -> Frame {
  draw_town(game, game.traffic, (edit sheet) => {
    for index in 0..game.traffic.roads.size { sheet.draw_cars(game.traffic, index, elapsed) }
    for index, count in game.notebook { sheet.draw_count(game.traffic.roads[index], count) }
    if game.news is :asked(driver) { sheet.draw_route(game.traffic, driver) }
    for index in game.tipped_roads() { sheet.draw_tip(game.traffic.roads[index]) }
  })
}

// A still picture of the town with this traffic's cones and jams, for the logbook.
pub fn draw_still(game: Game, traffic: Traffic) -> Frame {
  draw_town(game, traffic, (edit _) => {})
}

// What `add_marks` draws goes over the roads, and under the places and her.
fn draw_town(game: Game, traffic: Traffic, add_marks: fn(edit Sheet)) -> Frame {
  var sheet = blank_sheet(traffic.roads)
  for index in 0..traffic.roads.size { sheet.draw_road(traffic, index) }
  add_marks(edit sheet)
  sheet.draw_places(game)
  sheet.put(game.spot, "@", palette.worker)
  sheet.frame
}

// Centers a small town, and leaves room for a name above and to the right of any junction.
fn blank_sheet(roads: [Road]) -> Sheet {
  var far = Spot { x: 0, y: 0 }
  for road in roads {
    end = spot_of(road.to)
    far = Spot { x: max(far.x, end.x), y: max(far.y, end.y) }
  }

  Sheet {
    frame: Frame.new(size),
    left: (size.0 - 4 - far.x * step_width) / 2,
    top: (size.1 - far.y) / 2,
  }
}

fn is_across(road: Road) -> Bool { road.to == road.from + 1 }

fn line(road: Road) -> Text {
  "{if is_across(road) { road.kind.across } else { road.kind.down }}"
}

// How many cells a road has between its junctions.
fn length(road: Road) -> Int {
  road_steps * (if is_across(road) { step_width } else { 1 }) - 1
}

// Draws in one of a road's cells, which are counted from its west or north end.
fn Sheet.put_on(edit self, road: Road, cell: Int, text: Str, style: Style) {
  (right, below) = if is_across(road) { (cell + 1, 0) } else { (0, cell + 1) }
  @put(spot_of(road.from), text, style, right, below)
}

fn Sheet.draw_road(edit self, traffic: Traffic, index: Size) {
  road = traffic.roads[index]
  for cell in 0..length(road) { @put_on(road, cell, line(road), road_style(traffic, index)) }

  for end in [road.from, road.to] { @put(spot_of(end), "o", palette.faint) }

  // The cone is drawn at both ends, so that she can't hide it by standing on it.
  if traffic.closed.has(index) {
    for cell in [0, length(road) - 1] { @put_on(road, cell, "▲", palette.cone) }
  }
}

fn road_style(traffic: Traffic, index: Size) -> Style {
  palette.congestion(traffic.road_seconds(index) - traffic.roads[index].seconds(0))
}

// The more cars a road has the more arrows it gets, and the longer it takes the slower they creep.
fn Sheet.draw_cars(edit self, traffic: Traffic, index: Size, elapsed: Duration) {
  road = traffic.roads[index]
  cells = length(road)
  ms_per_cell = (800 + traffic.road_seconds(index) * 10) / cells
  moved = elapsed.ms() / ms_per_cell + index
  style = Style { ..road_style(traffic, index), bold: true }
  for is_forward in [true, false] {
    cars = traffic.cars_from(index, if is_forward { road.from } else { road.to })
    arrows = (cars * cells).ceil_div(cars_when_full)
    for place in 0..arrows {
      cell = (moved + place * cells / arrows) % cells
      @put_on(
        road,
        if is_forward { cell } else { cells - 1 - cell },
        arrow(is_across(road), is_forward),
        style,
      )
    }
  }
}

// Dots a driver's route from home to work. The roads' own lines show between the dots.
fn Sheet.draw_route(edit self, traffic: Traffic, driver: Size) {
  route = traffic.drivers[driver].route
  for leg, index in route.roads {
    road = traffic.roads[index]
    for cell in 0..length(road) {
      mark = if cell % 3 == 1 { "•" } else { line(road) }
      @put_on(road, cell, mark, palette.route)
    }

    @put(spot_of(route.junctions[leg]), "•", palette.route)
  }
}

fn Sheet.draw_tip(edit self, road: Road) { @put_on(road, length(road) / 2, "×", palette.tip) }

// A count goes below its road, or to the right of it.
fn Sheet.draw_count(edit self, road: Road, count: Count) {
  (right, below) = if is_across(road) { (4, 1) } else { (1, 2) }
  (text, style) = if count.is_fresh {
    ("{count.cars}", palette.plain)
  } else {
    ("{count.cars}?", palette.faint)
  }

  @put(spot_of(road.from), text, style, right, below)
}

fn Sheet.draw_places(edit self, game: Game) {
  for commute in game.town.commutes {
    @draw_place(commute.home, "⌂", names.home(game.town, commute.home), palette.home)
    @draw_place(commute.work, "■", names.workplace(game.town, commute.work), palette.workplace)
  }
}

fn Sheet.draw_place(edit self, junction: Junction, mark: Str, name: Str, style: Style) {
  @put(spot_of(junction), mark, style)
  @put(spot_of(junction), name, style, right: 1, below: -1)
}
