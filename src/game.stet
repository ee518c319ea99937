// Her work in one town: where she is, and what she can do. This knows nothing about the screen.
part resuming

import ./logbook { Logbook }
import ./score { Stars }
import ./town { Town }
import ./traffic {
  CutOff, Driver, Journey, NoConesLeft, SavedTraffic, Traffic, has_no_route, with_latest_moved,
}
import ./walk { Direction, Spot }

// The last thing that happened that she should be told about.
pub type News =
  | nothing
  | arrived
  | closed(road: Size, diverted: Int)
  | reopened(road: Size)
  | moved(from: Size, to: Size, diverted: Int)
  | asked(driver: Size)
  | nobody_to_ask
  | tip
  | needs_a_road
  | no_cones_left
  | no_cone_out
  | already_closed
  | would_cut_off(Journey)
  | went_back

// She couldn't do what she tried to, and nothing has changed.
table is_refusal(news: News) -> Bool {
  :nobody_to_ask or :needs_a_road or :no_cone_out         => true
  :no_cones_left or :already_closed or :would_cut_off(_)  => true
  :closed(_, _) or :reopened(_) or :moved(_, _, _)        => false
  :nothing or :arrived or :asked(_) or :tip or :went_back => false
}

// A line of her notebook. It's fresh until any driver in town changes route.
pub data Count { cars: Int, is_fresh: Bool = true }

pub type Game {
  pub readonly town: Town,
  pub readonly traffic: Traffic,
  pub readonly spot: Spot,
  // Her latest count of each road that she has seen.
  pub readonly notebook: Map<Size, Count> = Map(),
  pub readonly news: News = :arrived,
  // The first tip says how many closures were tested, and each one after that names a road.
  pub readonly tips_taken: Size = 0,
  pub readonly is_settled: Bool = true,
  // The settled total that her latest change of cones started from, if she has made one.
  pub readonly baseline_seconds: Int? = none,
  // The most that she has earned in this town. Only settled traffic counts.
  pub readonly stars: Stars = 0,
  // The settled traffic that earned them. A save keeps this, so that her stars can be checked.
  starred: Frozen<Traffic>,
  pub readonly logbook: Logbook = Logbook(),
}
  // The traffic is this town's, so its total can be set against this town's targets.
  claim @traffic.has_same_town_as(@town.opening)
  // "Settled" is never out of date.
  claim @is_settled == @traffic.snapshot().is_everyone_content()
  // A fresh count is exact.
  claim every road, count in @notebook {
    if count.is_fresh {
      count.cars == @traffic.drivers.count(driver => driver.route.roads.has(road))
    }
  }
  // Her counts and tips are ones that a save may hold.
  claim every road, count in @notebook {
    road < @traffic.roads.size and 0 <= count.cars <= @traffic.drivers.size
  }
  claim @tips_taken <= @town.closures.size + 1
  claim if @baseline_seconds is some(seconds) { seconds >= 0 }
  // She has all the stars that settled traffic deserves.
  claim if @is_settled { @stars >= @deserved_stars() }
  // Her stars are just those of some settled traffic in this town, and no trial deserves more.
  claim @starred.value.has_same_town_as(@town.opening)
    and @starred.value.snapshot().is_everyone_content()
  claim @stars == score.deserved_stars(@town, @starred.value.total_time())
  claim every trial in @logbook.trials { score.deserved_stars(@town, trial.seconds) <= @stars }
  // The logbook is this town's, and settled traffic with a cone out is never missing from it.
  claim @logbook.is_about(@town.opening)
  claim if @is_settled and not @traffic.closed.is_empty() {
    @logbook.has_trial_as_good_as(@traffic)
  }
  // Stars are never lost, and she only gains those that settled traffic deserves.
  claim every method {
    @stars == old @stars or (@stars > old @stars and @is_settled and @stars == @deserved_stars())
  }
  // No trial is ever lost, or replaced by one that's no better.
  claim every method { @logbook.keeps_the_best_of(old @logbook) }
  // Nothing else that she does takes any time, or moves a car or a cone.
  claim every pub method except [walk, pass_time, use_cone, move_cone, start_over, go_back] {
    @traffic == old @traffic
  }
  // What she was last told is dropped before it can turn false.
  claim every pub method {
    if (old self).is_news_true() { @is_news_true() }
  }

spec fn Game.deserved_stars(self) -> Int { score.deserved_stars(@town, @traffic.total_time()) }

// She starts outside the first of the homes.
pub fn Game.new(take town: Town) -> Game {
  claim result.stars == 0 and result.traffic == town.opening and result.is_news_true()

  var game = Game {
    traffic: town.opening,
    starred: Frozen.of(town.opening),
    spot: walk.spot_of(town.commutes[0].home),
    town,
  }

  game.count_cars()
  game
}

// Puts the town back as she found it. She keeps her stars and her logbook.
pub fn Game.start_over(edit self) {
  claim @traffic == @town.opening and @logbook == old @logbook

  self = Game { ..Game(@town), stars: @stars, starred: @starred, logbook: @logbook }
}

// Puts the cones and the drivers back as they were in the trial that has this place in the logbook.
pub fn Game.go_back(edit self, rank: Size) {
  require rank < @logbook.trials.size
  claim @is_settled
    and (old @logbook).ranked().get(rank) is some(trial)
    and @traffic == trial.traffic
    and @traffic.total_time() == trial.seconds
  claim @spot == old @spot and @tips_taken == old @tips_taken and @stars == old @stars
  claim @logbook == old @logbook

  trials = @logbook.ranked()

  // The trial is in the logbook already, so entering it again changes nothing.
  prove @logbook.has_trial_as_good_as(trials[rank].traffic)
  @set_traffic(trials[rank].traffic)
  @baseline_seconds = none
  @news = :went_back
}

// The road that she's standing on, or none at a junction.
pub fn Game.road(self) -> Size? { @spot.road(@traffic.roads) }

// Walking into a wall takes no time.
pub fn Game.walk(edit self, direction: Direction) {
  claim if (old @spot).step(direction, @traffic.roads) is some(next) {
    @spot == next and @traffic.is_one_step_after(old @traffic)
  } else {
    identical(self, old self)
  }

  @spot = @spot.step(direction, @traffic.roads) else return
  @pass_time()
}

// Lets one step's worth of time go by.
pub fn Game.pass_time(edit self) {
  claim @traffic.is_one_step_after(old @traffic)

  // So waiting always comes to an end.
  claim old @is_settled or @traffic.unrest() < (old @traffic).unrest()

  // A refusal was about where she and the cars were, and either may move.
  if is_refusal(@news) { @news = :nothing }

  var traffic = @traffic
  traffic.step()
  @set_traffic(traffic)
}

// Every change to the traffic comes through here, along with all that depends on it.
fn Game.set_traffic(edit self, take traffic: Traffic) {
  proved require traffic.has_same_town_as(@traffic)
  claim @traffic == traffic and @spot == old @spot and @news == old @news

  // The logbook only changes when a car or a cone has moved, and that's new or better.
  claim if traffic.snapshot() == (old @traffic).snapshot() { @logbook == old @logbook }
  claim if (old @logbook).has_trial_as_good_as(traffic) { @logbook == old @logbook }
  claim @logbook.gains_at_most(traffic, old @logbook)

  // What she can see is always freshly counted.
  claim every road in @spot.roads_in_sight(@traffic.roads) {
    @notebook.get(road) is some(count) and count.is_fresh
  }

  if traffic.drivers != @traffic.drivers {
    for _, edit count in @notebook { count.is_fresh = false }
  }

  @traffic = traffic
  @is_settled = @traffic.is_settled()
  if @is_settled {
    earned = score.stars(@town, @traffic.total_seconds())
    if earned > @stars { (@stars, @starred) = (earned, Frozen.of(@traffic)) }
    if not @traffic.closed.is_empty() { @logbook.record(@traffic) }
  }

  @count_cars()
}

fn Game.count_cars(edit self) {
  claim every road in @spot.roads_in_sight(@traffic.roads) {
    @notebook.get(road) is some(count) and count.is_fresh
  }

  for road in @spot.roads_in_sight(@traffic.roads) {
    @notebook[road] = Count { cars: @traffic.cars_on(road) }
  }
}

// Stops a driver on a road that she can see. Asking again finds one who goes another way, until
// she has heard every route and starts over.
pub fn Game.ask(edit self) {
  claim @news is :nobody_to_ask or (@interviewee() is some(driver) and @can_see(driver))

  // She only hears the same route twice running if there's no other to hear.
  claim if @interviewee() == (old self).interviewee() {
    every driver in @traffic.drivers { not @can_see(driver) or driver == @interviewee() }
  }

  candidates = @one_driver_per_route()

  // The driver she last asked may have joined another's route since, so she goes on from that one.
  last = if @news is :asked(driver) { Int(@first_on_route_of(driver)) } else { -1 }
  next = candidates.first_where(driver => driver > last) else candidates.first()
  @news = if next is some(driver) { :asked(driver) } else { :nobody_to_ask }
}

fn Game.one_driver_per_route(self) -> List<Size> {
  claim every i in 1..result.size { result[i - 1] < result[i] }
  claim every index in result {
    @traffic.drivers.get(index) is some(driver)
      and @can_see(driver)
      and @traffic.drivers.find(driver) == index
  }

  claim every driver in @traffic.drivers {
    if @can_see(driver) {
      any index in result { @traffic.drivers.get(index) == driver }
    }
  }

  in_sight = @spot.roads_in_sight(@traffic.roads)
  var found = List<Size>()
  for index, driver in @traffic.drivers {
    is_passing = in_sight.any(road => driver.route.roads.has(road))
    if is_passing and @first_on_route_of(index) == index { found.push(index) }
  }

  found
}

fn Game.first_on_route_of(self, driver: Size) -> Size {
  @traffic.drivers.find(@traffic.drivers[driver]) else panic("he's on his own route")
}

pub fn Game.take_tip(edit self) {
  if @tips_taken <= @town.closures.size { @tips_taken += 1 }
  @news = :tip
}

// The tested closures that she has been told about.
pub fn Game.tipped_roads(self) -> [Size] { @town.closures[..max(@tips_taken - 1, 0)] }

// Lets go of what she was last told, so that the state of the traffic is reported in its place.
pub fn Game.dismiss_news(edit self) { @news = :nothing }

// Sets a cone down on her road, or picks up the one that's there.
pub fn Game.use_cone(edit self) {
  claim if (old self).road() is some(road) {
    tells_what_happened(@news, road, old @traffic, @traffic)
  } else {
    @news is :needs_a_road and @traffic == old @traffic
  }

  // A refusal changes nothing but what she's told.
  claim @news is :closed(_, _) | :reopened(_) or identical(self, Game { ..old self, news: @news })

  var traffic = @traffic
  news = set_down_or_pick_up(edit traffic, @road())
  @change_cones(news, traffic)
}

fn set_down_or_pick_up(edit traffic: Traffic, her_road: Size?) -> News {
  claim if her_road is some(road) {
    tells_what_happened(result, road, old traffic, traffic)
  } else {
    result is :needs_a_road and traffic == old traffic
  }

  road = her_road else return :needs_a_road
  if traffic.closed.has(road) {
    traffic.reopen(road)
    return :reopened(road)
  }

  diverted = traffic.cars_on(road)
  refusal_of(() => traffic.close(road)) else :closed(road, diverted)
}

// Tries to close a road, and returns why it can't be, if it can't.
inline fn refusal_of(close: fn() fails NoConesLeft | CutOff) -> News? {
  close() catch e {
    return match e {
      NoConesLeft(_) => :no_cones_left
      CutOff(cut_off) => :would_cut_off(cut_off.journey)
    }
  }

  none
}

// Tells her what came of Space or `m`, and puts the new traffic in place unless she was refused.
fn Game.change_cones(edit self, news: News, take traffic: Traffic) {
  proved require traffic.has_same_town_as(@traffic)
  claim if is_refusal(news) {
    identical(self, Game { ..old self, news })
  } else {
    @news == news and @traffic == traffic and @logbook.gains_at_most(traffic, old @logbook)
  }

  @news = news
  if is_refusal(news) { return }

  // The change is judged against the total when the traffic was last settled.
  if @is_settled { @baseline_seconds = @traffic.total_seconds() }
  @set_traffic(traffic)
}

// This news is true of using a cone on her road.
spec fn tells_what_happened(news: News, her_road: Size, before: Traffic, after: Traffic) -> Bool {
  if before.closed.has(her_road) {
    return news == :reopened(her_road)
      and after.closed == before.closed.filter(other => other != her_road)
      and after.drivers == before.drivers
  }

  match news {
    :closed(road, diverted) => road == her_road
      and after.closed == before.closed + [road]
      and diverted == before.drivers.count(driver => driver.route.roads.has(road))
      and after.snapshot().has_diverted(road, before.drivers)
    :would_cut_off(journey) => after == before
      and before.drivers.any(driver => driver.journey == journey)
      and has_no_route(before.roads, before.closed + [her_road], journey)
    :no_cones_left => after == before and before.closed.size == 6
    else => false
  }
}

// Moves her latest cone to the road that she's on.
pub fn Game.move_cone(edit self) {
  claim tells_of_the_move(@news, (old self).road(), old @traffic, @traffic)

  // As many cones are out as before, and all but the latest are where they were.
  claim @traffic.closed.size == (old @traffic).closed.size
  claim every i in 0..@traffic.closed.size - 1 { @traffic.closed[i] == (old @traffic).closed[i] }

  // No trial comes from the moment when the cone is in her hand.
  claim @logbook.gains_at_most(@traffic, old @logbook)

  // A refusal changes nothing but what she's told.
  claim @news is :moved(_, _, _) or identical(self, Game { ..old self, news: @news })

  var traffic = @traffic
  news = move_latest(edit traffic, @road())
  @change_cones(news, traffic)
}

fn move_latest(edit traffic: Traffic, her_road: Size?) -> News {
  claim tells_of_the_move(result, her_road, old traffic, traffic)

  latest = traffic.closed.last() else return :no_cone_out
  road = her_road else return :needs_a_road
  if traffic.closed.has(road) { return :already_closed }

  diverted = traffic.cars_on(road)
  refusal_of(() => traffic.move_cone(road)) else :moved(latest, road, diverted)
}

// This news is true of moving her latest cone to where she is.
spec fn tells_of_the_move(news: News, her_road: Size?, before: Traffic, after: Traffic) -> Bool {
  if before.closed.is_empty() { return news is :no_cone_out and after == before }
  road = her_road else return news is :needs_a_road and after == before
  if before.closed.has(road) { return news is :already_closed and after == before }

  closed = with_latest_moved(before.closed, road)
  match news {
    :moved(from, to, diverted) => from == before.closed.last()
      and to == road
      and after.closed == closed
      and diverted == before.drivers.count(driver => driver.route.roads.has(road))
      and after.snapshot().has_diverted(road, before.drivers)
    :would_cut_off(journey) => after == before
      and before.drivers.any(driver => driver.journey == journey)
      and has_no_route(before.roads, closed, journey)
    else => false
  }
}

// The news is true of the town as it is now, and not just as it was when she was told.
spec fn Game.is_news_true(self) -> Bool {
  match @news {
    :closed(road, _) => @traffic.closed.has(road)
    :reopened(road) => not @traffic.closed.has(road)
    :moved(from, to, _) => not @traffic.closed.has(from) and @traffic.closed.has(to)
    :nobody_to_ask => every driver in @traffic.drivers { not @can_see(driver) }
    :needs_a_road => @road() is none
    :no_cones_left => @traffic.closed.size == 6
    :no_cone_out => @traffic.closed.is_empty()
    :already_closed => @road() is some(road) and @traffic.closed.has(road)
    :would_cut_off(journey) =>
      @road() is some(road) and has_no_route(@traffic.roads, @traffic.closed + [road], journey)
    :went_back =>
      @is_settled and @logbook.trials.any(trial => trial.traffic.snapshot() == @traffic.snapshot())
    // These are history, or else their words are worked out each time that they're shown.
    :nothing | :arrived | :asked(_) | :tip => true
  }
}

spec fn Game.can_see(self, driver: Driver) -> Bool {
  any road in @spot.roads_in_sight(@traffic.roads) { driver.route.roads.has(road) }
}

// The driver whose answer she's being shown.
spec fn Game.interviewee(self) -> Driver? {
  if @news is :asked(index) { @traffic.drivers.get(index) } else { none }
}
