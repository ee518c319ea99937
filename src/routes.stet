// Finds the quickest route between two junctions. A road is named by its index in the town's list.
import ./roads { Junction, Road, junction_count }

// `roads[i]` runs from `junctions[i]` to `junctions[i + 1]`.
pub data Route { junctions: List<Junction>, roads: List<Size> }

// The route runs from `start` to `end` without a gap, on roads that are open.
pub spec fn Route.leads(
  self,
  roads: [Road],
  closed: [Size],
  start: Junction,
  end: Junction,
) -> Bool {
  @junctions.size == @roads.size + 1
    and @junctions[0] == start
    and @junctions[@roads.size] == end
    and every i, road in @roads {
      road < roads.size
        and not closed.has(road)
        and roads[road].joins(@junctions[i], @junctions[i + 1])
    }
}

// The route uses no road twice, so its driver is just one car on each.
pub spec fn Route.never_doubles_back(self) -> Bool { @roads.all_distinct(road => road) }

// Tests a route that came from outside the program.
pub fn Route.is_sound(self, roads: [Road], closed: [Size], start: Junction, end: Junction) -> Bool {
  claim result == (@leads(roads, closed, start, end) and @never_doubles_back())

  if @junctions.size != @roads.size + 1 { return false }
  for leg, road in @roads {
    if road >= roads.size or closed.has(road) or @roads[..leg].has(road) { return false }
    if not roads[road].joins(@junctions[leg], @junctions[leg + 1]) { return false }
  }

  @junctions[0] == start and @junctions[@roads.size] == end
}

// How long these roads take together, if `times` has the time of every road in town.
pub spec fn duration(taken: [Size], times: [Int]) -> Int {
  taken.sum(road => times.get(road) else 0)
}

// The quickest way to a junction that the search has found so far.
pub data Trip { route: Route, seconds: Int }

// Returns none if no open road leads there. This is the Bellman-Ford search.
pub fn quickest(
  roads: [Road],
  closed: [Size],
  times: [Int],
  start: Junction,
  end: Junction,
) -> Trip? {
  require times.size == roads.size
  proved require every seconds in times { seconds >= 0 }
  claim terminates
  claim if result is some(trip) {
    trip.route.leads(roads, closed, start, end)
      and trip.route.never_doubles_back()
      and trip.seconds == duration(trip.route.roads, times)
  }

  claim every other: Route {
    if other.leads(roads, closed, start, end) {
      result is some(trip) and trip.seconds <= duration(other.roads, times)
    }
  }

  var best: List<Trip?> = List.filled(junction_count, none)
  best[start] = Trip { route: Route { junctions: [start], roads: [] }, seconds: 0 }
  loop {
    decreases (unreached(best), seconds_in_all(best))

    if not improve(edit best, roads, closed, times, start) { break }
  }

  prove every other: Route {
    if other.leads(roads, closed, start, end) { is_within(best[end], duration(other.roads, times)) }
  } by {
    none_is_quicker(best, roads, closed, times, start, end, other, other.roads.size)
  }

  best[end]
}

// Tries every open road in both directions. Returns whether that found anything quicker.
fn improve(
  edit best: List<Trip?>,
  roads: [Road],
  closed: [Size],
  times: [Int],
  start: Junction,
) -> Bool {
  proved require times.size == roads.size, are_real(best, roads, closed, times, start)
  proved require every seconds in times { seconds >= 0 }
  claim are_real(best, roads, closed, times, start)
  claim if result { is_progress(old best, best) }
  claim result or every i, road in roads { closed.has(i) or is_no_help(best, road, times[i]) }

  spec before = best
  var has_improved = false
  for index, road in roads {
    invariant if has_improved { is_progress(before, best) } else { best == before }
    invariant are_real(best, roads, closed, times, start)
    invariant has_improved
      or every i in 0..index { closed.has(i) or is_no_help(best, roads[i], times[i]) }

    if closed.has(index) { continue }
    if extend(edit best, index, times[index], road.from, road.to) { has_improved = true }
    if extend(edit best, index, times[index], road.to, road.from) { has_improved = true }
  }

  has_improved
}

// Carries the best trip to `from` on along one road, if that's a quicker way to `to`.
fn extend(
  edit best: List<Trip?>,
  road: Size,
  road_seconds: Int,
  from: Junction,
  to: Junction,
) -> Bool {
  trip = best[from] else return false
  seconds = trip.seconds + road_seconds
  if best[to] is some(known) and known.seconds <= seconds { return false }

  route = Route { junctions: trip.route.junctions + [to], roads: trip.route.roads + [road] }
  best[to] = Trip { route, seconds }
  true
}

spec fn is_within(found: Trip?, seconds: Int) -> Bool {
  found is some(trip) and trip.seconds <= seconds
}

spec fn are_real(
  best: [Trip?],
  roads: [Road],
  closed: [Size],
  times: [Int],
  start: Junction,
) -> Bool {
  best.size == junction_count and is_within(best[start], 0) and every end in 0..junction_count {
    if best[end] is some(trip) {
      trip.route.leads(roads, closed, start, end)
        and trip.seconds == duration(trip.route.roads, times)
        and trip.seconds >= 0
        and trip.route.never_doubles_back()
        // No junction on the way is any farther off, so going back to one is never quicker.
        and every junction in trip.route.junctions { is_within(best[junction], trip.seconds) }
    }
  }
}

spec fn unreached(best: [Trip?]) -> Int { best.count(found => found is none) }

spec fn seconds_in_all(best: [Trip?]) -> Int { best.sum(found => found?.seconds else 0) }

// The search has reached another junction, or else has reached the same ones sooner.
spec fn is_progress(before: [Trip?], after: [Trip?]) -> Bool {
  unreached(after) < unreached(before)
    or (unreached(after) == unreached(before) and seconds_in_all(after) < seconds_in_all(before))
}

// Neither end of this road can be reached any sooner by driving along it.
spec fn is_no_help(best: [Trip?], road: Road, seconds: Int) -> Bool {
  best.size == junction_count
    and (if best[road.from] is some(trip) { is_within(best[road.to], trip.seconds + seconds) })
    and (if best[road.to] is some(trip) { is_within(best[road.from], trip.seconds + seconds) })
}

// Once no road helps, the search is at least as quick as any route over its first `count` roads.
proof fn none_is_quicker(
  best: [Trip?],
  roads: [Road],
  closed: [Size],
  times: [Int],
  start: Junction,
  end: Junction,
  other: Route,
  count: Int,
) {
  require times.size == roads.size, best.size == junction_count, is_within(best[start], 0)
  require every i, road in roads { closed.has(i) or is_no_help(best, road, times[i]) }
  require other.leads(roads, closed, start, end), 0 <= count <= other.roads.size
  claim is_within(best[other.junctions[count]], duration(other.roads[..count], times))

  if count > 0 {
    none_is_quicker(best, roads, closed, times, start, end, other, count - 1)
  }
}
