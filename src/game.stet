// Her work in one town: where she is, and what she can do. This knows nothing about the screen.
part cones, inquiries, news, resuming

import ./logbook { Logbook }
import ./score { Stars }
import ./town { Town }
import ./traffic {
  CutOff, Driver, Journey, NoConesLeft, SavedTraffic, Traffic, has_no_route, with_latest_moved,
}
import ./walk { Direction, Spot }

pub type Game {
  pub readonly town: Town,
  pub readonly traffic: Traffic,
  pub readonly spot: Spot,
  // Her latest count of each road that she has seen.
  pub readonly notebook: Map<Size, Count> = Map(),
  pub readonly news: News = :arrived,
  // The first tip says how many closures were tested, and each one after that names a road.
  pub readonly tips_taken: Size = 0,
  pub readonly is_settled: Bool = true,
  // The settled total that her latest change of cones started from, if she has made one.
  pub readonly baseline_seconds: Int? = none,
  // The most that she has earned in this town. Only settled traffic counts.
  pub readonly stars: Stars = 0,
  // The settled traffic that earned them. A save keeps this, so that her stars can be checked.
  starred: Frozen<Traffic>,
  pub readonly logbook: Logbook = Logbook(),
}
  // The traffic is this town's, so its total can be set against this town's targets.
  claim @traffic.has_same_town_as(@town.opening)
  // "Settled" is never out of date.
  claim @is_settled == @traffic.snapshot().is_everyone_content()
  // A fresh count is exact.
  claim every road, count in @notebook {
    if count.is_fresh {
      count.cars == @traffic.drivers.count(driver => driver.route.roads.has(road))
    }
  }
  // Her counts and tips are ones that a save may hold.
  claim every road, count in @notebook {
    road < @traffic.roads.size and 0 <= count.cars <= @traffic.drivers.size
  }
  claim @tips_taken <= @town.closures.size + 1
  claim if @baseline_seconds is some(seconds) { seconds >= 0 }
  // She has all the stars that settled traffic deserves.
  claim if @is_settled { @stars >= @deserved_stars() }
  // Her stars are just those of some settled traffic in this town, and no trial deserves more.
  claim @starred.value.has_same_town_as(@town.opening)
    and @starred.value.snapshot().is_everyone_content()
  claim @stars == score.deserved_stars(@town, @starred.value.total_time())
  claim every trial in @logbook.trials { score.deserved_stars(@town, trial.seconds) <= @stars }
  // The logbook is this town's, and settled traffic with a cone out is never missing from it.
  claim @logbook.is_about(@town.opening)
  claim if @is_settled and not @traffic.closed.is_empty() {
    @logbook.has_trial_as_good_as(@traffic)
  }
  // Stars are never lost, and she only gains those that settled traffic deserves.
  claim every method {
    @stars == old @stars or (@stars > old @stars and @is_settled and @stars == @deserved_stars())
  }
  // No trial is ever lost, or replaced by one that's no better.
  claim every method { @logbook.keeps_the_best_of(old @logbook) }
  // Nothing else that she does takes any time, or moves a car or a cone.
  claim every pub method except [walk, pass_time, use_cone, move_cone, start_over, go_back] {
    @traffic == old @traffic
  }
  // What she was last told is dropped before it can turn false.
  claim every pub method {
    if (old self).is_news_true() { @is_news_true() }
  }

spec fn Game.deserved_stars(self) -> Int { score.deserved_stars(@town, @traffic.total_time()) }

// She starts outside the first of the homes.
pub fn Game.new(take town: Town) -> Game {
  claim result.stars == 0 and result.traffic == town.opening and result.is_news_true()

  var game = Game {
    traffic: town.opening,
    starred: Frozen.of(town.opening),
    spot: walk.spot_of(town.commutes[0].home),
    town,
  }

  game.count_cars()
  game
}

// Puts the town back as she found it. She keeps her stars and her logbook.
pub fn Game.start_over(edit self) {
  claim @traffic == @town.opening and @logbook == old @logbook

  self = Game { ..Game(@town), stars: @stars, starred: @starred, logbook: @logbook }
}

// Puts the cones and the drivers back as they were in the trial that has this place in the logbook.
pub fn Game.go_back(edit self, rank: Size) {
  require rank < @logbook.trials.size
  claim @is_settled
    and (old @logbook).ranked().get(rank) is some(trial)
    and @traffic == trial.traffic
    and @traffic.total_time() == trial.seconds
  claim @spot == old @spot and @tips_taken == old @tips_taken and @stars == old @stars
  claim @logbook == old @logbook

  trials = @logbook.ranked()

  // The trial is in the logbook already, so entering it again changes nothing.
  prove @logbook.has_trial_as_good_as(trials[rank].traffic)
  @set_traffic(trials[rank].traffic)
  @baseline_seconds = none
  @news = :went_back
}

// The road that she's standing on, or none at a junction.
pub fn Game.road(self) -> Size? { @spot.road(@traffic.roads) }

// Walking into a wall takes no time.
pub fn Game.walk(edit self, direction: Direction) {
  claim if (old @spot).step(direction, @traffic.roads) is some(next) {
    @spot == next and @traffic.is_one_step_after(old @traffic)
  } else {
    identical(self, old self)
  }

  @spot = @spot.step(direction, @traffic.roads) else return
  @pass_time()
}

// Lets one step's worth of time go by.
pub fn Game.pass_time(edit self) {
  claim @traffic.is_one_step_after(old @traffic)

  // So waiting always comes to an end.
  claim old @is_settled or @traffic.unrest() < (old @traffic).unrest()

  // A refusal was about where she and the cars were, and either may move.
  if is_refusal(@news) { @news = :nothing }

  var traffic = @traffic
  traffic.step()
  @set_traffic(traffic)
}

// Every change to the traffic comes through here, along with all that depends on it.
fn Game.set_traffic(edit self, take traffic: Traffic) {
  proved require traffic.has_same_town_as(@traffic)
  claim @traffic == traffic and @spot == old @spot and @news == old @news

  // The logbook only changes when a car or a cone has moved, and that's new or better.
  claim if traffic.snapshot() == (old @traffic).snapshot() { @logbook == old @logbook }
  claim if (old @logbook).has_trial_as_good_as(traffic) { @logbook == old @logbook }
  claim @logbook.gains_at_most(traffic, old @logbook)

  // What she can see is always freshly counted.
  claim every road in @spot.roads_in_sight(@traffic.roads) {
    @notebook.get(road) is some(count) and count.is_fresh
  }

  if traffic.drivers != @traffic.drivers {
    for _, edit count in @notebook { count.is_fresh = false }
  }

  @traffic = traffic
  @is_settled = @traffic.is_settled()
  if @is_settled {
    earned = score.stars(@town, @traffic.total_seconds())
    if earned > @stars { (@stars, @starred) = (earned, Frozen.of(@traffic)) }
    if not @traffic.closed.is_empty() { @logbook.record(@traffic) }
  }

  @count_cars()
}
