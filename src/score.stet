// Stars, for a share of the saving that the town's tested closures give.
import ./town { Town }

pub const max_stars = 3
pub type Stars = Int where 0 <= it <= max_stars

// Three stars need only 90%, since the same cones in another order can settle a little differently.
const percent_per_star = 30

// The total travel time that earns this many stars.
pub fn target_seconds(town: Town, count: Stars) -> Int {
  opening = town.opening.total_seconds()
  opening - ((opening - town.best_seconds) * percent_per_star * count).ceil_div(100)
}

pub fn stars(town: Town, total_seconds: Int) -> Stars {
  for count in reverse 1..=max_stars {
    if total_seconds <= target_seconds(town, count) { return count }
  }

  0
}

test "each star is earned at its target, and not a second above it" {
  visited = town.load(1)
  count = each(1..=max_stars)
  expect stars(visited, target_seconds(visited, count)) == count
  expect stars(visited, target_seconds(visited, count) + 1) == count - 1
  expect stars(visited, visited.opening.total_seconds()) == 0
    and stars(visited, visited.best_seconds) == 3
}
