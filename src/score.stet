// Stars, for a share of the saving that the town's tested closures give.
import ./town { Town }

pub const max_stars = 3
pub type Stars = Int where 0 <= it <= max_stars

// Three stars need only 90%, since the same cones in another order can settle a little differently.
const percent_per_star = 30

// The total travel time that earns this many stars.
pub fn target_seconds(town: Town, count: Stars) -> Int {
  claim deserves(town, result, count) and not deserves(town, result + 1, count)

  opening = town.opening.total_seconds()
  opening - ((opening - town.best_seconds) * percent_per_star * count).ceil_div(100)
}

pub fn stars(town: Town, total_seconds: Int) -> Stars {
  claim result == deserved_stars(town, total_seconds)

  // There's no star for traffic that's no better than she found it.
  claim if total_seconds >= town.opening.total_time() { result == 0 }

  for count in reverse 1..=max_stars {
    if total_seconds <= target_seconds(town, count) { return count }
  }

  0
}

// This total saves at least 30% of what the tested closures do, for each of `count` stars.
spec fn deserves(town: Town, total_seconds: Int, count: Int) -> Bool {
  opening = town.opening.total_time()
  100 * (opening - total_seconds) >= 30 * count * (opening - town.best_seconds)
}

pub spec fn deserved_stars(town: Town, total_seconds: Int) -> Int {
  Int(deserves(town, total_seconds, 1))
    + Int(deserves(town, total_seconds, 2))
    + Int(deserves(town, total_seconds, 3))
}

test "each star is earned at its target, and not a second above it" {
  visited = town.load(1)
  count = each(1..=max_stars)
  expect stars(visited, target_seconds(visited, count)) == count
  expect stars(visited, target_seconds(visited, count) + 1) == count - 1
  expect stars(visited, visited.opening.total_seconds()) == 0
    and stars(visited, visited.best_seconds) == 3
}
