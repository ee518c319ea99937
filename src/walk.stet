// Where she can stand, and where a step takes her.
import ./roads { Junction, Road, grid_columns }

// It's this many steps from one junction to the next.
pub const road_steps = 5

pub table Direction | x: Int | y: Int {
  north             | 0      | -1
  south             | 0      | 1
  west              | -1     | 0
  east              | 1      | 0
}

// Measured in steps from the north-west corner of the grid.
pub data Spot { x: Int, y: Int }

pub fn spot_of(junction: Junction) -> Spot {
  Spot { x: junction % grid_columns * road_steps, y: junction / grid_columns * road_steps }
}

// The spot that's this many steps from one junction toward its neighbor.
pub fn spot_between(from: Junction, to: Junction, steps: Int) -> Spot {
  (start, end) = (spot_of(from), spot_of(to))
  start.toward(end, steps)
}

fn Spot.toward(self, goal: Spot, steps: Int) -> Spot {
  Spot { x: @x + (goal.x - @x).sign() * steps, y: @y + (goal.y - @y).sign() * steps }
}

fn Spot.next(self, direction: Direction) -> Spot {
  Spot { x: @x + direction.x, y: @y + direction.y }
}

// Returns the road that this spot is on. A junction belongs to none.
pub fn Spot.road(self, roads: [Road]) -> Size? {
  for index, road in roads {
    for steps in 1..road_steps {
      if spot_between(road.from, road.to, steps) == self { return index }
    }
  }

  none
}

// Returns the road that this spot is on, or all the roads that meet at it.
pub fn Spot.roads_in_sight(self, roads: [Road]) -> List<Size> {
  if @road(roads) is some(index) { return [index] }

  var meeting = List<Size>()
  for index, road in roads {
    if spot_of(road.from) == self or spot_of(road.to) == self { meeting.push(index) }
  }

  meeting
}

fn Spot.nearest_junction(self) -> Spot {
  half = road_steps / 2
  Spot {
    x: (@x + half).floor_div(road_steps) * road_steps,
    y: (@y + half).floor_div(road_steps) * road_steps,
  }
}

// Returns where one step takes her, or none if no road goes that way. If she tries to turn just
// short of a corner, or just past it, she steps toward the corner. Cones don't stop her.
pub fn Spot.step(self, direction: Direction, roads: [Road]) -> Spot? {
  ahead = @next(direction)
  corner = @nearest_junction()
  if ahead == corner or ahead.road(roads) is not none { return ahead }
  if corner.next(direction).road(roads) is not none { return @toward(corner, 1) }
  none
}
