import random
import ./names
import ./playing { road_named, settle }
import ./words

// Little Wending. She starts at a, and the shortcut joins f and j.
//
// a───b   c━━━d
// ┆   │   ┃   │
// e   f═══g═══h
// ║   ┆       ┆
// i═══j───k───l
fn first_town() -> Game { Game(town.load(1)) }

// Puts her in the middle of a road, counting its cars, with no time passing.
fn Game.stand_on(edit self, index: Size) {
  road = @traffic.roads[index]
  @spot = walk.spot_between(road.from, road.to, 2)
  @count_cars()
}

fn Game.use_cone_on(edit self, road: Size) {
  @stand_on(road)
  @use_cone()
}

fn Game.move_cone_to(edit self, road: Size) {
  @stand_on(road)
  @move_cone()
}

test "a cone closes her road, and she can pick it up again" {
  var game = first_town()
  shortcut = game.town.closures[0]
  cars = game.traffic.cars_on(shortcut)
  game.use_cone_on(shortcut)
  expect game.news == :closed(shortcut, cars) and game.traffic.closed == [shortcut]
  game.use_cone()
  expect game.news == :reopened(shortcut) and game.traffic.closed.is_empty()
}

test "a cone can't go on a junction" {
  var game = first_town()
  game.use_cone()
  expect game.news is :needs_a_road and game.traffic.closed.is_empty()
}

test "she's told whom a cone would cut off" {
  var game = first_town()
  for road in [0, 1] { game.use_cone_on(road) }
  expect game.news == :would_cut_off(game.town.commutes[0]) and game.traffic.closed == [0]
}

test "she's told when she's out of cones" {
  var game = Game(town.load(8))
  for road in game.town.closures + [0] { game.use_cone_on(road) }
  expect game.news is :no_cones_left
}

test "a few drivers reconsider with each step, and none when she walks into a wall" {
  var game = first_town()
  shortcut = game.town.closures[0]
  game.use_cone_on(shortcut)
  game.use_cone()
  game.spot = walk.spot_of(0)
  before = game.traffic
  game.walk(:north)
  expect game.traffic == before
  game.walk(:east)
  expect 1 <= game.traffic.cars_on(shortcut) - before.cars_on(shortcut) <= 4
}

test "she counts the roads that meet at a junction, and no others" {
  game = first_town()
  expect game.notebook.keys() == [0, 1]
  expect game.notebook[0].cars + game.notebook[1].cars == 60
}

test "a count goes stale when drivers change route, and is kept as she took it" {
  var game = first_town()
  first = game.notebook[0]
  game.walk(:south)
  expect game.notebook[0] == first

  shortcut = game.town.closures[0]
  game.use_cone_on(shortcut)
  expect game.notebook[0] == Count { ..first, is_fresh: false }
  expect game.notebook[shortcut] == Count { cars: 0 }
}

// Takes a step in one of the four directions, or else uses or moves a cone.
fn Game.act(edit self, choice: u8) {
  match choice % 6 {
    4 => @use_cone()
    5 => @move_cone()
    else => @walk(Direction.all[choice % 6])
  }
}

test "a fresh count is always right, and so is the word that traffic has settled" (
  number: town.TownNumber,
  choices: [u8; 40],
) {
  set_time_limit(120s)
  var game = Game(town.load(number))
  for choice in choices {
    game.act(choice)
    expect game.is_settled == game.traffic.is_settled()
    for road, count in game.notebook {
      expect not count.is_fresh or count.cars == game.traffic.cars_on(road)
    }
  }
}

test "the tested closures give just the tested total, however long she takes between them" {
  var game = Game(town.load(each(1..=8)))
  for road in copy game.town.closures {
    for _ in 0..7 { game.pass_time() }
    game.use_cone_on(road)
    settle(edit game)
  }

  expect game.traffic.total_seconds() == game.town.best_seconds and game.stars == 3
}

test "they earn three stars in any order, with no waiting, whatever she tried first" (seed: u32) {
  var rng = random.new(seed)
  var game = Game(town.load(rng.between(1, 8)))
  for _ in 0..rng.below(4) { game.use_cone_on(rng.below(game.traffic.roads.size)) }
  settle(edit game)
  for road in copy game.traffic.closed { game.use_cone_on(road) }

  var closures = copy game.town.closures
  rng.shuffle(edit closures)
  for road in closures { game.use_cone_on(road) }
  settle(edit game)
  expect score.stars(game.town, game.traffic.total_seconds()) == 3
}

test "closing the shortcut earns a star in every town" {
  var game = Game(town.load(each(1..=8)))
  expect game.stars == 0
  game.use_cone_on(game.town.closures[0])
  settle(edit game)
  expect game.stars >= 1
}

test "stars wait for the traffic to settle, and are kept when the cone is picked up" {
  var game = Game(town.load(2))
  game.use_cone_on(game.town.closures[0])
  expect not game.is_settled and game.stars == 0
  expect game.baseline_seconds == game.town.opening.total_seconds()
  settle(edit game)
  game.use_cone()
  expect game.baseline_seconds == game.town.best_seconds
  settle(edit game)
  expect game.stars == 3
}

test "asking again goes through each route on her road once" {
  var game = Game(town.load(each(1..=8)))
  shortcut = game.town.closures[0]
  game.stand_on(shortcut)
  passing = game.traffic.drivers.filter(driver => driver.route.roads.has(shortcut))
  var heard = List<Driver>()
  loop {
    game.ask()
    driver = game.asked_driver()
    if heard.has(driver) { break }
    heard.push(driver)
  }

  expect heard.all(driver => passing.has(driver)) and passing.all(driver => heard.has(driver))
  expect game.traffic == game.town.opening
}

fn Game.asked_driver(self) -> Driver {
  :asked(index) = @news else panic("nobody answered")
  @traffic.drivers[index]
}

test "asking again finds another route, even if the last driver has just changed his" {
  var game = Game(town.load(8))
  game.use_cone_on(1)
  settle(edit game)
  game.use_cone()
  for _ in 0..25 { game.pass_time() }
  for _ in 0..3 { game.ask() }
  first_route = game.asked_driver().route
  game.pass_time()
  shown = game.asked_driver()
  expect shown.route != first_route and game.one_driver_per_route().size > 1

  game.ask()
  expect game.asked_driver() != shown
}

test "there's nobody to ask on a closed road" {
  var game = first_town()
  game.use_cone_on(game.town.closures[0])
  game.ask()
  expect game.news is :nobody_to_ask
}

// Uses a cone on each of these roads, with a wait after each.
fn Game.try_cones(edit self, road_names: [Str]) {
  for name in road_names {
    @use_cone_on(road_named(self, name))
    settle(edit self)
  }
}

fn total_of(hours: Int, minutes: Int, seconds: Int) -> Int { hours * 3600 + minutes * 60 + seconds }

// Each trial's total and number of cones, in the order that she reads them.
fn Game.listing(self) -> List<(Int, Int)> {
  @logbook.ranked().map(trial => (trial.seconds, Int(trial.traffic.closed.size)))
}

test "a trial is entered once the traffic has settled, and only with a cone out" {
  var game = Game(town.load(4))
  game.use_cone_on(game.town.closures[0])
  expect game.listing().is_empty()
  settle(edit game)
  expect game.listing() == [(total_of(27, 22, 56), 1)]
  game.try_cones(["Drovers Alley"])
  expect game.traffic.closed.is_empty() and game.listing().size == 1
}

test "a lower total replaces a trial, a higher one doesn't, and restarting keeps them" {
  var game = Game(town.load(4))
  game.try_cones(["Eel Lane"])
  expect game.listing() == [(total_of(29, 47, 9), 1)]
  game.try_cones(["Drovers Alley", "Drovers Alley"])
  expect game.listing() == [(total_of(24, 58, 1), 2), (total_of(29, 20, 49), 1)]

  before = game.logbook
  game.start_over()
  game.try_cones(["Eel Lane"])
  expect game.traffic.total_seconds() == total_of(29, 47, 9) and game.logbook == before
}

test "equal totals go by fewest cones, and the same roads in another order change nothing" {
  var game = Game(town.load(2))
  game.try_cones(["Malt Avenue", "Ferry Alley"])
  game.start_over()
  game.try_cones(["Ferry Alley"])
  best = total_of(28, 40, 14)
  expect game.listing() == [(best, 1), (best, 2), (total_of(33, 55, 5), 1)]

  before = game.logbook
  game.try_cones(["Malt Avenue"])
  expect game.logbook == before
}

test "trials that tie on total and cones go by which was entered first" {
  (first, second) = each(("Cooper Alley", "Bell Street"), ("Bell Street", "Cooper Alley"))
  var game = Game(town.load(3))
  game.try_cones([first])
  game.start_over()
  game.try_cones([second])
  expect game.listing() == List.filled(2, (total_of(52, 26, 33), 1))
  expect names.road(game.town, game.logbook.ranked()[0].traffic.closed[0]) == first
}

// Works out what the logbook should list, from all the traffic that there has ever been.
fn plain_logbook(history: [Traffic]) -> List<Traffic> {
  trials = history.filter(traffic => not traffic.closed.is_empty() and traffic.is_settled())
  var sets = List<List<Size>>(), entries = List<(Int, Traffic)>()
  for trial in trials { _ = sets.push_unique(trial.closed.sorted()) }
  for entered, set in sets {
    tries = trials.filter(trial => trial.closed.sorted() == set)
    lowest = tries.map(trial => trial.total_seconds()).min()
    entries.push((entered, tries.filter(trial => trial.total_seconds() == lowest)[0]))
  }

  entries.sort_by(((entered, trial)) => (trial.total_seconds(), trial.closed.size, entered))
  entries.map(entry => entry.1)
}

test "the logbook matches one that's worked out from the town's whole history" (seed: u32) {
  set_time_limit(120s)
  var rng = random.new(seed)
  var game = Game(town.load(rng.between(1, 4))), history = List<Traffic>()

  // She keeps to a few roads, so that the same sets come round again.
  roads = game.town.closures + List.filled_by(2, _ => Size(rng.below(game.traffic.roads.size)))
  for _ in 0..20 {
    match rng.below(10) {
      0 => game.start_over()
      1 => game.pass_time()
      2..=3 => settle(edit game)
      4..=5 => game.move_cone_to(roads[rng.below(roads.size)])
      else => game.use_cone_on(roads[rng.below(roads.size)])
    }

    history.push(game.traffic)
  }

  expect game.logbook.ranked().map(trial => trial.traffic) == plain_logbook(history)
}

test "going back puts the traffic as it was, and she keeps her place, tips, stars and logbook" {
  var game = Game(town.load(4))
  game.try_cones(["Drovers Alley"])
  tried = game.traffic
  game.try_cones(["Eel Lane"])
  game.take_tip()
  game.use_cone()
  before = game
  expect not game.is_settled

  game.go_back(1)
  expect game.traffic == tried and game.is_settled and game.news is :went_back
  expect game.spot == before.spot and game.tips_taken == 1 and game.stars == 3
  expect game.logbook == before.logbook and game.baseline_seconds is none
}

test "going back makes her counts stale only if some driver's route is different" {
  var game = Game(town.load(2))
  game.try_cones(["Malt Avenue", "Ferry Alley", "Malt Avenue"])
  out_of_sight = game.town.closures[0]

  // The first two trials differ only by a cone on an empty road.
  game.go_back(1)
  expect game.traffic.closed.size == 2 and game.notebook[out_of_sight].is_fresh
  game.go_back(2)
  expect game.notebook[out_of_sight] == Count { cars: 0, is_fresh: false }
}

// Expects the move to be refused with nothing changed, and the refusal to go once time passes.
fn Game.check_move_refused(edit self, reason: News) {
  before = self
  @move_cone()
  expect self == Game { ..before, news: reason }
  @pass_time()
  expect @news is :nothing
}

test "a move needs a cone out, then a road, then an open one that nobody depends on" {
  var game = first_town()
  game.check_move_refused(:no_cone_out)
  game.stand_on(0)
  game.check_move_refused(:no_cone_out)

  shortcut = game.town.closures[0]
  for road in [0, shortcut] { game.use_cone_on(road) }
  game.spot = walk.spot_of(0)
  game.check_move_refused(:needs_a_road)
  game.stand_on(each(0, shortcut))
  game.check_move_refused(:already_closed)
  game.stand_on(1)
  game.check_move_refused(:would_cut_off(game.town.commutes[0]))
}

test "a move enters no trial on the way, where picking the cone up would" {
  var game = Game(town.load(2))
  game.use_cone_on(road_named(game, "Ferry Alley"))
  for _ in 0..7 { game.pass_time() }
  game.try_cones(["Hatter Street"])

  var lifted = copy game
  lifted.use_cone()
  game.move_cone_to(road_named(game, "Rope Street"))
  best = total_of(28, 40, 14)
  expect lifted.listing() == [(best, 1), (best, 2)] and game.listing() == [(best, 2), (best, 2)]
}

test "a move takes the cone that was most recently placed, of those still out" (seed: u32) {
  var rng = random.new(seed)
  var game = Game(town.load(rng.between(1, 4)))

  // When each road got its cone, or 0 if it has none.
  var placed_at = List.filled(game.traffic.roads.size, 0)
  for now in 1..=30 {
    road = rng.below(placed_at.size)
    if rng.below(2) == 0 { game.use_cone_on(road) } else { game.move_cone_to(road) }
    if game.news is :moved(from, _, _) {
      expect from == placed_at.find_max_by(time => time)
      placed_at[from] = 0
    }

    if game.news is :moved(_, _, _) | :closed(_, _) { placed_at[road] = now }
    if game.news is :reopened(_) { placed_at[road] = 0 }
    for other, time in placed_at { expect game.traffic.closed.has(other) == (time > 0) }
  }
}

test "between any two roads, the report of a move leaves a line free for the verdict" {
  var game = Game(town.load(each(1..=8)))
  for from in 0..game.traffic.roads.size {
    for to in 0..game.traffic.roads.size {
      game.news = :moved(from, to, game.traffic.drivers.size)
      expect words.news(game).lines()[0].char_count() <= 78
    }
  }
}

test "after going back, the latest cone is the one that was latest in the trial's traffic" {
  var game = Game(town.load(2))
  game.try_cones(["Malt Avenue", "Ferry Alley"])
  game.start_over()

  // The same roads in the other order are no better, so the first traffic stays in the logbook.
  game.try_cones(["Ferry Alley", "Malt Avenue"])
  game.go_back(1)
  game.move_cone_to(road_named(game, "Rope Street"))
  expect game.traffic.closed.map(road => names.road(game.town, road))
    == ["Malt Avenue", "Rope Street"]
}

test "whatever she has done, the game resumes as it was, apart from her last message" (seed: u32) {
  set_time_limit(120s)
  var rng = random.new(seed)
  var game = Game(town.load(rng.between(1, 8)))
  for _ in 0..12 {
    match rng.below(12) {
      0 => game.start_over()
      1 => game.take_tip()
      2 => settle(edit game)
      3 => if game.logbook.trials.size > 0 { game.go_back(rng.below(game.logbook.trials.size)) }
      4..=6 => game.use_cone_on(rng.below(game.traffic.roads.size))
      7..=8 => game.move_cone_to(rng.below(game.traffic.roads.size))
      else => game.walk(Direction.all[rng.below(4)])
    }

    expect Game.resume(game.town, game.saved()) == Game { ..game, news: :nothing }
  }
}

test "she resumes from every spot that she can walk to, with every tip taken" {
  set_time_limit(120s)
  var start = Game(town.load(each(1..=8)))
  for _ in 0..9 { start.take_tip() }
  start.dismiss_news()
  var reached = Set.of([start.spot]), waiting: List<Game> = [start]
  while waiting.pop() is some(game) {
    expect Game.resume(game.town, game.saved()) == game
    for direction in Direction.all {
      spot = game.spot.step(direction, game.traffic.roads) else continue
      if reached.has(spot) { continue }
      reached.add(spot)
      var next = game
      next.walk(direction)
      waiting.push(next)
    }
  }
}

type Forgery =
  | route_on_closed_road
  | route_on_closed_road_in_trial
  | off_the_streets
  | wrong_fresh_count
  | impossible_old_count
  | count_of_no_road
  | uncounted_road_in_sight
  | tip_too_many
  | negative_baseline
  | stars_from_shifting_traffic
  | trial_without_its_stars
  | shifting_trial
  | trial_without_cones
  | same_set_twice
  | missing_trial
  | beaten_trial

test "a saved game that breaks any rule is refused" {
  var game = Game(town.load(4))
  game.try_cones(["Eel Lane"])
  first_try = game.traffic.saved()
  game.try_cones(["Drovers Alley", "Drovers Alley"])
  expect Game.resume(game.town, game.saved()) is not none

  for forgery in Forgery.all {
    var saved = game.saved()
    best = copy saved.trials[1]
    busy_road = best.routes[0].roads[0]
    shifting = SavedTraffic { ..best, closed: best.closed[1..] }
    match forgery {
      :route_on_closed_road => saved.traffic.closed.push(busy_road)
      :route_on_closed_road_in_trial => saved.trials[1].closed.push(busy_road)
      :off_the_streets => saved.spot = Spot { x: 1, y: 1 }
      :wrong_fresh_count => saved.notebook[busy_road] = Count { cars: 0 }
      :impossible_old_count => saved.notebook[0] = Count { cars: 61, is_fresh: false }
      :count_of_no_road => saved.notebook[game.traffic.roads.size] = Count { cars: 0 }
      :uncounted_road_in_sight => saved.notebook = Map()
      :tip_too_many => saved.tips_taken = 4
      :negative_baseline => saved.baseline_seconds = -1
      :stars_from_shifting_traffic => saved.starred = shifting
      :trial_without_its_stars => saved.starred = first_try
      :shifting_trial => saved.trials.push(shifting)
      :trial_without_cones => saved.trials.push(game.town.opening.saved())
      :same_set_twice => saved.trials.push(SavedTraffic { ..best, closed: best.closed.reversed() })
      :missing_trial => saved.trials = [best]
      :beaten_trial => saved.trials[0] = first_try
    }

    expect (forgery, Game.resume(game.town, saved) is none) == (forgery, true)
  }
}
