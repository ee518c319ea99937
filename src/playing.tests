// Helpers for the tests that play the game: finding a road, walking to it and waiting.
import ./atlas { blueprints }
import ./drawing { Drawing }
import ./game { Game }
import ./names
import ./town { TownNumber }
import ./walk { Direction, Spot }

pub table letter_for(direction: Direction) -> Char {
  :north => 'k'
  :south => 'j'
  :west  => 'h'
  :east  => 'l'
}

// Returns the keys for the shortest walk from where she is onto this road.
pub fn keys_to(game: Game, road: Size) -> Text {
  var found = Map.of_pairs([(game.spot, Text())]), queue: List<Spot> = [game.spot]
  loop {
    spot = queue.remove(0)
    keys = found.get(spot) else panic("a queued spot has been found")
    if spot.road(game.traffic.roads) == road { return keys }
    for direction in Direction.all {
      next = spot.step(direction, game.traffic.roads) else continue
      if found.has(next) { continue }
      found[next] = "{keys}{letter_for(direction)}"
      queue.push(next)
    }
  }
}

pub fn road_named(game: Game, name: Str) -> Size {
  all_names = List.filled_by(game.traffic.roads.size, road => names.road(game.town, road))
  all_names.find_where(other => other == name) else panic("there's no {name}")
}

pub fn unused_road(game: Game) -> Size {
  List.filled_by(game.traffic.roads.size, road => game.traffic.cars_on(road)).find(0)
    else panic("every road is used")
}

// For each town, the cones that gave the longest journey in a search of every set of up to six.
const worst_cones: List<Text> = [
  "ab bf gh jk",
  "af cd gl hi hm in",
  "cd gl ij in kp ot",
  "cd ci jk no op qw",
  "ek gh ij mn ms nt",
  "ci hn no ou pq vw",
  "jk op ou qr qw uv",
  "jp kq no pv qr qw",
]

pub fn worst_closures(number: TownNumber) -> List<Size> {
  drawing = Drawing(blueprints[number - 1].drawing)
  worst_cones[number - 1].words().map(letters => drawing.road_between(letters))
}

// Lets time pass until the traffic has settled.
pub fn settle(edit game: Game) {
  while not game.is_settled { game.pass_time() }
}
