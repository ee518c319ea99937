// Helpers for the tests that play from the keyboard.
import ./game { Game }
import ./names
import ./walk { Direction, Spot }

pub table letter_for(direction: Direction) -> Char {
  :north => 'k'
  :south => 'j'
  :west  => 'h'
  :east  => 'l'
}

// Returns the keys for the shortest walk from where she is onto this road.
pub fn keys_to(game: Game, road: Size) -> Text {
  var found = Map.of_pairs([(game.spot, Text())]), queue: List<Spot> = [game.spot]
  loop {
    spot = queue.remove(0)
    keys = found.get(spot) else panic("a queued spot has been found")
    if spot.road(game.traffic.roads) == road { return keys }
    for direction in Direction.all {
      next = spot.step(direction, game.traffic.roads) else continue
      if found.has(next) { continue }
      found[next] = "{keys}{letter_for(direction)}"
      queue.push(next)
    }
  }
}

pub fn road_named(game: Game, name: Str) -> Size {
  all_names = List.filled_by(game.traffic.roads.size, road => names.road(game.town, road))
  all_names.find_where(other => other == name) else panic("there's no {name}")
}
