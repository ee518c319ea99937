// Why the traffic always settles. None of this is built into the program.
//
// Rosenthal's potential is the sum of what every road would take with one car, two cars and so on
// up to its count. It's never negative, and each change of route lowers it by just the time that
// the driver saves. A step in which nobody moves brings the turn nearer to somebody who will.
part of traffic

spec fn road_potential(road: Road, cars: Int) -> Int {
  claim result >= 0

  if cars <= 0 { return 0 }
  road_potential(road, cars - 1) + road.kind.seconds_when_empty + road.kind.seconds_per_car * cars
}

spec fn potential_of(roads: [Road], drivers: [Driver], index: Size) -> Int {
  road = roads.get(index) else return 0
  road_potential(road, drivers.count(driver => driver.route.roads.has(index)))
}

spec fn potential(roads: [Road], drivers: [Driver]) -> Int {
  claim result >= 0

  range_list(0, roads.size).sum(index => potential_of(roads, drivers, index))
}

// Adding up a route's roads is the same as going through all the roads, and skipping the others.
proof fn sum_over_town(taken: [Size], count: Size, f: fn(Size) -> Int) {
  require taken.all_distinct(road => road), every road in taken { road < count }
  claim taken.sum(road => f(road))
    == range_list(0, count).sum(road => if taken.has(road) { f(road) } else { 0 })

  if taken.last() is some(last) {
    rest = taken[..taken.size - 1]
    sum_over_town(rest, count, f)
    sum_differs_at(
      range_list(0, count),
      last,
      road => if taken.has(road) { f(road) } else { 0 },
      road => if rest.has(road) { f(road) } else { 0 },
    )
  }
}

spec fn share_of(roads: [Road], drivers: [Driver], index: Int, road: Size) -> Int {
  if drivers.get(index) is some(driver) and driver.route.roads.has(road) {
    road_time(roads, drivers, road)
  } else {
    0
  }
}

proof fn potential_follows_the_mover(roads: [Road], before: [Driver], index: Int, route: Route) {
  require 0 <= index < before.size
  require before[index].route.never_doubles_back(), route.never_doubles_back()
  require every road in before[index].route.roads { road < roads.size }
  require every road in route.roads { road < roads.size }

  spec after = rerouted(before, index, route)
  claim potential(roads, before) - potential(roads, after)
    == journey_time(roads, before, index) - journey_time(roads, after, index)

  sum_over_town(before[index].route.roads, roads.size, road => road_time(roads, before, road))
  sum_over_town(route.roads, roads.size, road => road_time(roads, after, road))
  prove every road in 0..roads.size {
    potential_of(roads, before, road) - share_of(roads, before, index, road)
      == potential_of(roads, after, road) - share_of(roads, after, index, road)
  }
}

// The first driver in the list who could gain, or the end of the list if nobody could.
spec fn Snapshot.first_restless(self, from: Int) -> Int {
  require 0 <= from <= @drivers.size
  decreases @drivers.size - from
  claim from <= result <= @drivers.size
  claim result == @drivers.size or not @is_content(result)
  claim every index in from..result { @is_content(index) }

  if from == @drivers.size or not @is_content(from) { from } else { @first_restless(from + 1) }
}

// This is never negative, and gets smaller with each step until the traffic has settled.
pub spec fn Traffic.unrest(self) -> Int {
  claim result >= 0

  turns_to_wait = place_in_line(@snapshot().first_restless(0), @turn, @drivers.size)
  potential(@roads, @drivers) * (@drivers.size + 1) + turns_to_wait
}
