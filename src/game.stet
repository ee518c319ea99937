// One visit to one town: where she is, and what she can do. This knows nothing about the screen.
import ./town { Town }
import ./traffic { CutOff, Driver, Journey, NoConesLeft, Traffic }
import ./walk { Direction, Spot }

// The last thing that happened that she should be told about.
pub type News =
  | arrived
  | closed(road: Size, diverted: Int)
  | reopened(road: Size)
  | needs_a_road
  | no_cones_left
  | would_cut_off(Journey)

// A line of her notebook. It's fresh until any driver in town changes route.
pub data Count { cars: Int, is_fresh: Bool = true }

pub type Game {
  pub readonly town: Town,
  pub readonly traffic: Traffic,
  pub readonly spot: Spot,
  // Her latest count of each road that she has seen.
  pub readonly notebook: Map<Size, Count> = Map(),
  pub readonly news: News = :arrived,
}

// She starts outside the first of the homes.
pub fn Game.new(take town: Town) -> Game {
  var game = Game { traffic: town.opening, spot: walk.spot_of(town.commutes[0].home), town }
  game.look_around(game.traffic.drivers)
  game
}

// The road that she's standing on, or none at a junction.
pub fn Game.road(self) -> Size? { @spot.road(@traffic.roads) }

// Walking into a wall takes no time.
pub fn Game.walk(edit self, direction: Direction) {
  @spot = @spot.step(direction, @traffic.roads) else return
  @pass_time()
}

// Lets one step's worth of time go by.
pub fn Game.pass_time(edit self) {
  before = @traffic.drivers
  @traffic.step()
  @look_around(before)
}

// Counts the cars that she can see, after anything that may have moved them or her.
fn Game.look_around(edit self, drivers_before: [Driver]) {
  if @traffic.drivers != drivers_before {
    for _, edit count in @notebook { count.is_fresh = false }
  }

  for road in @spot.roads_in_sight(@traffic.roads) {
    @notebook[road] = Count { cars: @traffic.cars_on(road) }
  }
}

// Sets a cone down on her road, or picks up the one that's there.
pub fn Game.use_cone(edit self) {
  road = @road() else {
    @news = :needs_a_road
    return
  }

  before = @traffic.drivers
  @news = if @traffic.closed.has(road) { @pick_up(road) } else { @set_down(road) }
  @look_around(before)
}

fn Game.pick_up(edit self, road: Size) -> News {
  @traffic.reopen(road)
  :reopened(road)
}

fn Game.set_down(edit self, road: Size) -> News {
  diverted = @traffic.cars_on(road)
  @traffic.close(road) catch e {
    return match e {
      NoConesLeft(_) => :no_cones_left
      CutOff(cut_off) => :would_cut_off(cut_off.journey)
    }
  }

  :closed(road, diverted)
}
