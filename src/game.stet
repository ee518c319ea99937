// Her work in one town: where she is, and what she can do. This knows nothing about the screen.
import ./score { Stars }
import ./town { Town }
import ./traffic { CutOff, Driver, Journey, NoConesLeft, Traffic }
import ./walk { Direction, Spot }

// The last thing that happened that she should be told about.
pub type News =
  | nothing
  | arrived
  | closed(road: Size, diverted: Int)
  | reopened(road: Size)
  | asked(driver: Size)
  | nobody_to_ask
  | tip
  | needs_a_road
  | no_cones_left
  | would_cut_off(Journey)

// A line of her notebook. It's fresh until any driver in town changes route.
pub data Count { cars: Int, is_fresh: Bool = true }

pub type Game {
  pub readonly town: Town,
  pub readonly traffic: Traffic,
  pub readonly spot: Spot,
  // Her latest count of each road that she has seen.
  pub readonly notebook: Map<Size, Count> = Map(),
  pub readonly news: News = :arrived,
  // The first tip says how many closures were tested, and each one after that names a road.
  pub readonly tips_taken: Size = 0,
  pub readonly is_settled: Bool = false,
  // The settled total that her latest change of cones started from, if she has made one.
  pub readonly baseline_seconds: Int? = none,
  // The most that she has earned in this town. Only settled traffic counts.
  pub readonly stars: Stars = 0,
}

// She starts outside the first of the homes.
pub fn Game.new(take town: Town) -> Game {
  var game = Game { traffic: town.opening, spot: walk.spot_of(town.commutes[0].home), town }
  game.take_stock(game.traffic.drivers)
  game
}

// Puts the town back as she found it. She keeps her stars.
pub fn Game.start_over(edit self) { self = Game { ..Game(@town), stars: @stars } }

// The road that she's standing on, or none at a junction.
pub fn Game.road(self) -> Size? { @spot.road(@traffic.roads) }

// Walking into a wall takes no time.
pub fn Game.walk(edit self, direction: Direction) {
  @spot = @spot.step(direction, @traffic.roads) else return
  if @news is :nobody_to_ask | :needs_a_road | :no_cones_left | :would_cut_off(_) {
    @news = :nothing
  }

  @pass_time()
}

// Lets one step's worth of time go by.
pub fn Game.pass_time(edit self) {
  before = @traffic.drivers
  @traffic.step()
  @take_stock(before)
}

// Follows anything that may have moved the cars or her.
fn Game.take_stock(edit self, drivers_before: [Driver]) {
  @is_settled = @traffic.is_settled()
  if @is_settled {
    @stars = max(@stars, score.stars(@town, @traffic.total_seconds()))
  }

  if @traffic.drivers != drivers_before {
    for _, edit count in @notebook { count.is_fresh = false }
  }

  for road in @spot.roads_in_sight(@traffic.roads) {
    @notebook[road] = Count { cars: @traffic.cars_on(road) }
  }
}

// Stops a driver on a road that she can see. Asking again finds one who goes another way, until
// she has heard every route and starts over.
pub fn Game.ask(edit self) {
  candidates = @one_driver_per_route()
  last = if @news is :asked(driver) { Int(driver) } else { -1 }
  next = candidates.first_where(driver => driver > last) else candidates.first()
  @news = if next is some(driver) { :asked(driver) } else { :nobody_to_ask }
}

fn Game.one_driver_per_route(self) -> List<Size> {
  in_sight = @spot.roads_in_sight(@traffic.roads)
  var found = List<Size>()
  for index, driver in @traffic.drivers {
    is_passing = in_sight.any(road => driver.route.roads.has(road))
    if is_passing and @traffic.drivers.find(driver) == index { found.push(index) }
  }

  found
}

pub fn Game.take_tip(edit self) {
  if @tips_taken <= @town.closures.size { @tips_taken += 1 }
  @news = :tip
}

// The tested closures that she has been told about.
pub fn Game.tipped_roads(self) -> [Size] { @town.closures[..max(@tips_taken - 1, 0)] }

// Lets go of what she was last told, so that the state of the traffic is reported in its place.
pub fn Game.move_on(edit self) { @news = :nothing }

// Sets a cone down on her road, or picks up the one that's there.
pub fn Game.use_cone(edit self) {
  road = @road() else {
    @news = :needs_a_road
    return
  }

  before = @traffic
  @news = if @traffic.closed.has(road) { @pick_up(road) } else { @set_down(road) }
  if @is_settled and @traffic.closed != before.closed { @baseline_seconds = before.total_seconds() }
  @take_stock(before.drivers)
}

fn Game.pick_up(edit self, road: Size) -> News {
  @traffic.reopen(road)
  :reopened(road)
}

fn Game.set_down(edit self, road: Size) -> News {
  diverted = @traffic.cars_on(road)
  @traffic.close(road) catch e {
    return match e {
      NoConesLeft(_) => :no_cones_left
      CutOff(cut_off) => :would_cut_off(cut_off.journey)
    }
  }

  :closed(road, diverted)
}
