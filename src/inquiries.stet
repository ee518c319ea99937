// How she finds things out: by counting cars, asking drivers and ringing the surveyor for tips.
part of game

// A line of her notebook. It's fresh until any driver in town changes route.
pub data Count { cars: Int, is_fresh: Bool = true }

fn Game.count_cars(edit self) {
  claim every road in @spot.roads_in_sight(@traffic.roads) {
    @notebook.get(road) is some(count) and count.is_fresh
  }

  for road in @spot.roads_in_sight(@traffic.roads) {
    @notebook[road] = Count { cars: @traffic.cars_on(road) }
  }
}

// Stops a driver on a road that she can see. Asking again finds one who goes another way, until
// she has heard every route and starts over.
pub fn Game.ask(edit self) {
  claim @news is :nobody_to_ask or (@interviewee() is some(driver) and @can_see(driver))

  // She only hears the same route twice running if there's no other to hear.
  claim if @interviewee() == (old self).interviewee() {
    every driver in @traffic.drivers { not @can_see(driver) or driver == @interviewee() }
  }

  candidates = @one_driver_per_route()

  // The driver she last asked may have joined another's route since, so she goes on from that one.
  last = if @news is :asked(driver) { Int(@first_on_route_of(driver)) } else { -1 }
  next = candidates.first_where(driver => driver > last) else candidates.first()
  @news = if next is some(driver) { :asked(driver) } else { :nobody_to_ask }
}

fn Game.one_driver_per_route(self) -> List<Size> {
  claim every i in 1..result.size { result[i - 1] < result[i] }
  claim every index in result {
    @traffic.drivers.get(index) is some(driver)
      and @can_see(driver)
      and @traffic.drivers.find(driver) == index
  }

  claim every driver in @traffic.drivers {
    if @can_see(driver) {
      any index in result { @traffic.drivers.get(index) == driver }
    }
  }

  in_sight = @spot.roads_in_sight(@traffic.roads)
  var found = List<Size>()
  for index, driver in @traffic.drivers {
    is_passing = in_sight.any(road => driver.route.roads.has(road))
    if is_passing and @first_on_route_of(index) == index { found.push(index) }
  }

  found
}

fn Game.first_on_route_of(self, driver: Size) -> Size {
  @traffic.drivers.find(@traffic.drivers[driver]) else panic("he's on his own route")
}

spec fn Game.can_see(self, driver: Driver) -> Bool {
  any road in @spot.roads_in_sight(@traffic.roads) { driver.route.roads.has(road) }
}

// The driver whose answer she's being shown.
spec fn Game.interviewee(self) -> Driver? {
  if @news is :asked(index) { @traffic.drivers.get(index) } else { none }
}

pub fn Game.take_tip(edit self) {
  if @tips_taken <= @town.closures.size { @tips_taken += 1 }
  @news = :tip
}

// The tested closures that she has been told about.
pub fn Game.tipped_roads(self) -> [Size] { @town.closures[..max(@tips_taken - 1, 0)] }
