// The drivers, and how they choose their routes. No count of cars is stored: each is taken from the
// drivers' routes when it's needed, so none can go stale.
part settling

import ./roads { Junction, Road }
import ./routes { Route, Trip, duration }

// The claims spell out 6 and 4, as the rules do, and don't use these two constants. That way, a
// slip in either one makes a proof fail.
pub const cone_count = 6

// How many drivers reconsider their routes at each step.
const drivers_per_step = 4

pub data Journey { home: Junction, work: Junction }
pub data Driver { journey: Journey, route: Route }

// There's no open route for this journey.
pub data CutOff { journey: Journey }
pub data NoConesLeft {}

pub type Traffic {
  pub readonly roads: List<Road>,
  pub readonly drivers: List<Driver> = [],
  // The roads that have a cone on them, in the order that they were closed.
  pub readonly closed: List<Size> = [],
  // The driver who reconsiders next. They take turns, and start over at any change of cones, so
  // that what a closure does never depends on how long she took to walk there.
  turn: Size = 0,
}
  // Nobody is cut off.
  claim every driver in @drivers { driver.can_get_to_work(@roads, @closed) }
  claim every driver in @drivers { driver.route.never_doubles_back() }
  // She has six cones.
  claim @closed.size <= 6
  // Each cone is on a road of its own.
  claim @closed.all_distinct(road => road) and every road in @closed { road < @roads.size }
  // It's always some driver's turn, if there are any.
  claim @turn < max(@drivers.size, 1)
  // Nothing changes the roads, or anyone's home or job.
  claim every method { @has_same_town_as(old self) }

spec fn Driver.can_get_to_work(self, roads: [Road], closed: [Size]) -> Bool {
  @route.leads(roads, closed, @journey.home, @journey.work)
}

// The drivers set out one at a time, each by the route that's quickest just then.
pub fn Traffic.new(take roads: List<Road>, journeys: [Journey]) -> Traffic {
  claim if succeeds {
    result.roads == roads
      and result.closed.is_empty()
      and result.drivers.map(driver => driver.journey) == journeys
  }

  claim if fails CutOff(refusal) {
    journeys.has(refusal.journey) and has_no_route(roads, [], refusal.journey)
  }

  var drivers = List<Driver>()
  for journey in journeys {
    times = times_for(roads, drivers, [])
    trip = routes.quickest(roads, [], times, journey.home, journey.work)
      else fail CutOff { journey }
    drivers.push(Driver { journey, route: trip.route })
  }

  Traffic { roads, drivers }
}

// The time that each road would take a driver who is now on `own_roads`. He's already counted on
// those, and would be one more car on any other.
fn times_for(roads: [Road], drivers: [Driver], own_roads: [Size]) -> List<Int> {
  claim result.size == roads.size
  claim every i, road in roads {
    result[i] == road.seconds(count_cars(drivers, i) + Int(not own_roads.has(i)))
  }

  List.filled_by(
    roads.size,
    i => roads[i].seconds(count_cars(drivers, i) + Int(not own_roads.has(i))),
  )
}

fn count_cars(drivers: [Driver], road: Size) -> Int {
  drivers.count(driver => driver.route.roads.has(road))
}

pub fn Traffic.cars_on(self, road: Size) -> Int { count_cars(@drivers, road) }

// How many cars drive onto this road at this end of it.
pub fn Traffic.cars_from(self, road: Size, end: Junction) -> Int {
  @drivers.count(
    driver => driver.route.roads.find(road) is some(leg) and driver.route.junctions[leg] == end
  )
}

pub fn Traffic.road_seconds(self, road: Size) -> Int {
  claim result == road_time(@roads, @drivers, road)

  @roads[road].seconds(@cars_on(road))
}

pub fn Traffic.journey_seconds(self, driver: Size) -> Int {
  claim result == journey_time(@roads, @drivers, driver)

  @drivers[driver].route.roads.sum(road => @road_seconds(road))
}

pub fn Traffic.total_seconds(self) -> Int {
  claim result == @total_time()

  var total = 0
  for driver in 0..@drivers.size { total += @journey_seconds(driver) }
  total
}

// Returns the open route that would get this driver to work soonest, with his own car counted on
// it.
fn quickest_for(roads: [Road], closed: [Size], drivers: [Driver], index: Size) -> Trip? {
  require index < drivers.size
  spec now = Snapshot { roads, closed, drivers }
  claim (result is none) == has_no_route(roads, closed, drivers[index].journey)
  claim if result is some(trip) {
    now.is_quickest(index, trip.route)
      and trip.route.never_doubles_back()
      and trip.seconds == now.time_by(index, trip.route)
  }

  Driver { journey, route } = drivers[index]
  times = times_for(roads, drivers, route.roads)

  // The times that he plans by are the ones that he'd get, whichever route he moved to.
  prove every other: Route { duration(other.roads, times) == now.time_by(index, other) }

  routes.quickest(roads, closed, times, journey.home, journey.work)
}

// Returns the driver's quickest route, if it's strictly quicker than the one that he's on.
pub fn Traffic.quicker_route(self, driver: Size) -> Route? {
  claim (result is none) == @snapshot().is_content(driver)
  claim if result is some(route) {
    @snapshot().would_gain(driver, route) and @snapshot().is_quickest(driver, route)
  }

  trip = quickest_for(@roads, @closed, @drivers, driver) else panic("a driver always has a route")
  if trip.seconds < @journey_seconds(driver) { trip.route } else { none }
}

fn Traffic.reconsider(edit self, driver: Size) {
  // Nobody else changes route.
  claim @drivers == rerouted(old @drivers, driver, @drivers[driver].route)
  claim (old self).snapshot().is_selfish_choice(driver, @drivers[driver].route)

  // He stays as he is, or else his journey really is quicker afterward.
  claim @drivers == old @drivers
    or journey_time(@roads, @drivers, driver) < journey_time(@roads, old @drivers, driver)

  claim @drivers == old @drivers or potential(@roads, @drivers) < potential(@roads, old @drivers)

  route = @quicker_route(driver) else return
  proof potential_follows_the_mover(@roads, @drivers, driver, route)
  @drivers[driver].route = route
}

// A few drivers reconsider, one after another, so that each sees what the last one did.
pub fn Traffic.step(edit self) {
  // The next four drivers each make a selfish choice, and nobody else changes route.
  claim @is_one_step_after(old self)

  // Settled traffic stays as it is.
  claim if (old self).snapshot().is_everyone_content() { @snapshot() == (old self).snapshot() }

  // Unless it had settled already, the traffic is nearer to settling.
  claim (old self).snapshot().is_everyone_content() or @unrest() < (old self).unrest()

  spec before = self
  for done in 0..min(drivers_per_step, @drivers.size) {
    invariant @is_turns_after(before, done)
    invariant if before.snapshot().is_everyone_content() { @drivers == before.drivers }
    invariant potential(@roads, @drivers) < potential(@roads, before.drivers)
      or (@drivers == before.drivers and every i in 0..@drivers.size {
        place_in_line(i, before.turn, @drivers.size) >= done or before.snapshot().is_content(i)
      })

    spec found = @drivers
    prove place_in_line(@turn, before.turn, @drivers.size) == done
    @reconsider(@turn)

    // The drivers that he found are the ones that the claim judges his choice by.
    prove at_turn_of(@turn, before.turn, before.drivers, @drivers) == found
    @turn = (@turn + 1) % @drivers.size
  }
}

pub fn Traffic.is_settled(self) -> Bool {
  claim result == @snapshot().is_everyone_content()

  for driver in 0..@drivers.size {
    if @quicker_route(driver) is not none { return false }
  }

  true
}

// settling.stet has the reason why this ends.
pub fn Traffic.settle(edit self) {
  claim terminates
  claim @snapshot().is_everyone_content() and @closed == old @closed

  while not @is_settled() {
    decreases @unrest()

    @step()
  }
}

// Sets a cone down on an open road. Its drivers are diverted at once, since any open route is
// quicker than a closed one.
pub fn Traffic.close(edit self, road: Size) {
  require road < @roads.size, not @closed.has(road)
  claim if fails { identical(self, old self) } else { @closed == old @closed + [road] }
  claim (fails NoConesLeft) == ((old @closed).size == 6)

  // A refusal names a journey that somebody makes, and that would have no way round.
  claim if fails CutOff(refusal) {
    @drivers.any(driver => driver.journey == refusal.journey)
      and has_no_route(@roads, @closed + [road], refusal.journey)
  }

  // Each of the road's drivers takes the quickest open route, given where the cars are by then,
  // and nobody else changes route.
  claim if succeeds { @snapshot().has_diverted(road, old @drivers) and @turn == 0 }

  if @closed.size == cone_count { fail NoConesLeft {} }

  closed = @closed + [road]
  var drivers = @drivers
  for index, Driver { journey, route } in @drivers {
    invariant every i in index..drivers.size { drivers[i] == @drivers[i] }
    invariant Snapshot { roads: @roads, closed, drivers }.has_diverted_first(index, road, @drivers)

    if not route.roads.has(road) { continue }
    trip = quickest_for(@roads, closed, drivers, index) else fail CutOff { journey }
    drivers[index].route = trip.route
  }

  (@drivers, @closed, @turn) = (drivers, closed, 0)
}

// Picks a cone up. Drivers find the road again as their turns come round.
pub fn Traffic.reopen(edit self, road: Size) {
  claim @drivers == old @drivers and @closed == (old @closed).filter(other => other != road)
  claim @turn == 0

  @closed.retain(other => other != road)
  @turn = 0
}

// Moves the latest cone to an open road. That road's drivers are diverted, and may use the one that
// the cone has left.
pub fn Traffic.move_cone(edit self, road: Size) {
  require road < @roads.size, not @closed.has(road), not @closed.is_empty()
  spec closed = with_latest_moved(old @closed, road)
  claim if fails { identical(self, old self) } else { @closed == closed }
  claim if succeeds { @snapshot().has_diverted(road, old @drivers) and @turn == 0 }

  // It needs no spare cone, so it's only refused if somebody would have no way round.
  claim never fails NoConesLeft
  claim if fails CutOff(refusal) {
    @drivers.any(driver => driver.journey == refusal.journey)
      and has_no_route(@roads, closed, refusal.journey)
  }

  var moved = self
  moved.reopen(@closed[@closed.size - 1])
  moved.close(road)
  self = moved
}

// What a save keeps of the traffic. The roads, homes and jobs come from the town.
pub data SavedTraffic { routes: List<Route>, closed: List<Size>, turn: Size }

pub fn Traffic.saved(self) -> SavedTraffic {
  claim @is_saved_as(result)

  SavedTraffic { routes: @drivers.map(driver => driver.route), closed: @closed, turn: @turn }
}

// Returns the same town's traffic as it was saved, or none if that breaks a rule.
pub fn Traffic.restored(self, saved: SavedTraffic) -> Traffic? {
  claim if result is some(traffic) {
    traffic.has_same_town_as(self) and traffic.is_saved_as(saved)
  }

  // Whatever traffic was saved, it's accepted and comes back the same.
  claim every traffic: Traffic {
    if traffic.has_same_town_as(self) and traffic.is_saved_as(saved) { result == traffic }
  }

  SavedTraffic { closed, turn, .. } = saved
  if saved.routes.size != @drivers.size or turn >= max(@drivers.size, 1) { return none }
  if closed.size > cone_count { return none }
  for index, road in closed {
    if road >= @roads.size or closed[..index].has(road) { return none }
  }

  var drivers = List<Driver>()
  for index, route in saved.routes {
    journey = @drivers[index].journey
    if not route.is_sound(@roads, closed, journey.home, journey.work) { return none }
    drivers.push(Driver { journey, route })
  }

  Traffic { roads: @roads, drivers, closed, turn }
}

// What follows is for the claims. It says what a journey takes by counting heads, with no thought
// for how a driver would estimate that.

spec fn road_time(roads: [Road], drivers: [Driver], index: Size) -> Int {
  road = roads.get(index) else return 0
  cars = drivers.count(driver => driver.route.roads.has(index))
  road.kind.seconds_when_empty + road.kind.seconds_per_car * cars
}

pub spec fn journey_time(roads: [Road], drivers: [Driver], index: Int) -> Int {
  driver = drivers.get(index) else return 0
  driver.route.roads.sum(road => road_time(roads, drivers, road))
}

pub spec fn Traffic.total_time(self) -> Int {
  range_list(0, @drivers.size).sum(driver => journey_time(@roads, @drivers, driver))
}

spec fn rerouted(drivers: [Driver], index: Int, route: Route) -> [Driver] {
  driver = drivers.get(index) else return drivers
  drivers.with_item_at(index, Driver { ..driver, route })
}

pub spec fn has_no_route(roads: [Road], closed: [Size], journey: Journey) -> Bool {
  every route: Route { not route.leads(roads, closed, journey.home, journey.work) }
}

pub spec fn with_latest_moved(closed: [Size], road: Size) -> [Size] {
  if closed.is_empty() { closed } else { closed[..closed.size - 1] + [road] }
}

// The traffic as a driver finds it when he has to choose, which may be partway through a change.
pub spec data Snapshot { roads: List<Road>, closed: List<Size>, drivers: List<Driver> }

pub spec fn Traffic.snapshot(self) -> Snapshot {
  Snapshot { roads: @roads, closed: @closed, drivers: @drivers }
}

spec fn Snapshot.is_open_to(self, index: Int, route: Route) -> Bool {
  @drivers.get(index) is some(driver)
    and route.leads(@roads, @closed, driver.journey.home, driver.journey.work)
}

// What the driver's journey would take if he alone moved to this route.
spec fn Snapshot.time_by(self, index: Int, route: Route) -> Int {
  journey_time(@roads, rerouted(@drivers, index, route), index)
}

// This route is open to the driver, and he'd get to work sooner if he alone moved to it.
spec fn Snapshot.would_gain(self, index: Int, route: Route) -> Bool {
  @is_open_to(index, route) and @time_by(index, route) < journey_time(@roads, @drivers, index)
}

// This route is open to the driver, and no other would get him to work sooner.
spec fn Snapshot.is_quickest(self, index: Int, route: Route) -> Bool {
  @is_open_to(index, route) and every other: Route {
    if @is_open_to(index, other) { @time_by(index, route) <= @time_by(index, other) }
  }
}

spec fn Snapshot.is_content(self, index: Int) -> Bool {
  every route: Route { not @would_gain(index, route) }
}

pub spec fn Snapshot.is_everyone_content(self) -> Bool {
  every index in 0..@drivers.size { @is_content(index) }
}

// The driver keeps his route if no other is strictly quicker, and otherwise takes the quickest.
spec fn Snapshot.is_selfish_choice(self, index: Int, route: Route) -> Bool {
  opaque
  if @is_content(index) {
    @drivers.get(index) is some(driver) and route == driver.route
  } else {
    @would_gain(index, route) and @is_quickest(index, route)
  }
}

pub spec fn Traffic.has_same_town_as(self, before: Traffic) -> Bool {
  @roads == before.roads
    and @drivers.size == before.drivers.size
    and every i, driver in before.drivers { @drivers[i].journey == driver.journey }
}

pub spec fn Traffic.is_saved_as(self, saved: SavedTraffic) -> Bool {
  @closed == saved.closed
    and @turn == saved.turn
    and @drivers.size == saved.routes.size
    and every i, driver in @drivers { driver.route == saved.routes[i] }
}

// How many drivers go ahead of this one, in a round of `count` that starts with `first`.
spec fn place_in_line(index: Int, first: Int, count: Int) -> Int {
  if index >= first { index - first } else { index - first + count }
}

// The drivers as this one finds them, in a round that starts with `first`. Those ahead of him are
// as they'll be `after` it, and the rest as they were `before`.
spec fn at_turn_of(index: Int, first: Int, before: [Driver], after: [Driver]) -> [Driver] {
  if not (0 <= index < before.size and 0 <= first < before.size == after.size) { return before }
  if index >= first {
    before[..first] + after[first..index] + before[index..]
  } else {
    after[..index] + before[index..first] + after[first..]
  }
}

// The next `count` drivers have each made a selfish choice in turn, and nothing else has changed.
spec fn Traffic.is_turns_after(self, before: Traffic, count: Int) -> Bool {
  @has_same_town_as(before)
    and @closed == before.closed
    and (@drivers.is_empty() or @turn == (before.turn + count) % @drivers.size)
    and every index, driver in @drivers {
      if place_in_line(index, before.turn, @drivers.size) < count {
        drivers = at_turn_of(index, before.turn, before.drivers, @drivers)
        Snapshot { ..before.snapshot(), drivers }.is_selfish_choice(index, driver.route)
      } else {
        driver == before.drivers[index]
      }
    }
}

pub spec fn Traffic.is_one_step_after(self, before: Traffic) -> Bool {
  opaque
  @is_turns_after(before, min(4, @drivers.size))
}

// Of the first `count` drivers, those who were on this road have each taken the quickest route in
// turn.
spec fn Snapshot.has_diverted_first(self, count: Int, road: Size, before: [Driver]) -> Bool {
  before.size == @drivers.size and every index, driver in @drivers {
    if index < count and before[index].route.roads.has(road) {
      Snapshot { ..self, drivers: at_turn_of(index, 0, before, @drivers) }.is_quickest(
        index, driver.route,
      )
    }
  }
}

// All this road's drivers have taken the quickest route in turn, and nobody else has moved.
pub spec fn Snapshot.has_diverted(self, road: Size, before: [Driver]) -> Bool {
  opaque
  @has_diverted_first(before.size, road, before)
    and every index, driver in before { driver.route.roads.has(road) or @drivers[index] == driver }
}
