// One visit to one town: where she is, and what she can do. This knows nothing about the screen.
import ./town { Town }
import ./traffic { CutOff, Journey, NoConesLeft, Traffic }
import ./walk { Direction, Spot }

// The last thing that happened that she should be told about.
pub type News =
  | arrived
  | closed(road: Size, diverted: Int)
  | reopened(road: Size)
  | needs_a_road
  | no_cones_left
  | would_cut_off(Journey)

pub type Game {
  pub readonly town: Town,
  pub readonly traffic: Traffic,
  pub readonly spot: Spot,
  pub readonly news: News = :arrived,
}

// She starts outside the first of the homes.
pub fn Game.new(take town: Town) -> Game {
  Game { traffic: town.opening, spot: walk.spot_of(town.commutes[0].home), town }
}

// The road that she's standing on, or none at a junction.
pub fn Game.road(self) -> Size? { @spot.road(@traffic.roads) }

// Walking into a wall takes no time.
pub fn Game.walk(edit self, direction: Direction) {
  @spot = @spot.step(direction, @traffic.roads) else return
  @pass_time()
}

// Lets one step's worth of time go by.
pub fn Game.pass_time(edit self) { @traffic.step() }

// Sets a cone down on her road, or picks up the one that's there.
pub fn Game.use_cone(edit self) {
  road = @road() else {
    @news = :needs_a_road
    return
  }

  @news = if @traffic.closed.has(road) { @pick_up(road) } else { @set_down(road) }
}

fn Game.pick_up(edit self, road: Size) -> News {
  @traffic.reopen(road)
  :reopened(road)
}

fn Game.set_down(edit self, road: Size) -> News {
  diverted = @traffic.cars_on(road)
  @traffic.close(road) catch e {
    return match e {
      NoConesLeft(_) => :no_cones_left
      CutOff(cut_off) => :would_cut_off(cut_off.journey)
    }
  }

  :closed(road, diverted)
}
