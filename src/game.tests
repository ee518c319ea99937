// Walking, stars and the logbook. The tests of the game's parts use these helpers too.
import random
import ./names
import ./playing { road_named, settle }

// Little Wending. She starts at a, and the shortcut joins f and j.
//
// a───b   c━━━d
// ┆   │   ┃   │
// e   f═══g═══h
// ║   ┆       ┆
// i═══j───k───l
fn first_town() -> Game { Game(town.load(1)) }

// Puts her in the middle of a road, counting its cars, with no time passing.
fn Game.stand_on(edit self, index: Size) {
  road = @traffic.roads[index]
  @spot = walk.spot_between(road.from, road.to, 2)
  @count_cars()
}

fn Game.use_cone_on(edit self, road: Size) {
  @stand_on(road)
  @use_cone()
}

fn Game.move_cone_to(edit self, road: Size) {
  @stand_on(road)
  @move_cone()
}

// Uses a cone on each of these roads, with a wait after each.
fn Game.try_cones(edit self, road_names: [Str]) {
  for name in road_names {
    @use_cone_on(road_named(self, name))
    settle(edit self)
  }
}

fn total_of(hours: Int, minutes: Int, seconds: Int) -> Int { hours * 3600 + minutes * 60 + seconds }

// Each trial's total and number of cones, in the order that she reads them.
fn Game.listing(self) -> List<(Int, Int)> {
  @logbook.ranked().map(trial => (trial.seconds, Int(trial.traffic.closed.size)))
}

test "a few drivers reconsider with each step, and none when she walks into a wall" {
  var game = first_town()
  shortcut = game.town.closures[0]
  game.use_cone_on(shortcut)
  game.use_cone()
  game.spot = walk.spot_of(0)
  before = game.traffic
  game.walk(:north)
  expect game.traffic == before
  game.walk(:east)
  expect 1 <= game.traffic.cars_on(shortcut) - before.cars_on(shortcut) <= 4
}

test "the tested closures give just the tested total, however long she takes between them" {
  var game = Game(town.load(each(1..=8)))
  for road in copy game.town.closures {
    for _ in 0..7 { game.pass_time() }
    game.use_cone_on(road)
    settle(edit game)
  }

  expect game.traffic.total_seconds() == game.town.best_seconds and game.stars == 3
}

test "they earn three stars in any order, with no waiting, whatever she tried first" (seed: u32) {
  var rng = random.new(seed)
  var game = Game(town.load(rng.between(1, 8)))
  for _ in 0..rng.below(4) { game.use_cone_on(rng.below(game.traffic.roads.size)) }
  settle(edit game)
  for road in copy game.traffic.closed { game.use_cone_on(road) }

  var closures = copy game.town.closures
  rng.shuffle(edit closures)
  for road in closures { game.use_cone_on(road) }
  settle(edit game)
  expect score.stars(game.town, game.traffic.total_seconds()) == 3
}

test "closing the shortcut earns a star in every town" {
  var game = Game(town.load(each(1..=8)))
  expect game.stars == 0
  game.use_cone_on(game.town.closures[0])
  settle(edit game)
  expect game.stars >= 1
}

test "stars wait for the traffic to settle, and are kept when the cone is picked up" {
  var game = Game(town.load(2))
  game.use_cone_on(game.town.closures[0])
  expect not game.is_settled and game.stars == 0
  expect game.baseline_seconds == game.town.opening.total_seconds()
  settle(edit game)
  game.use_cone()
  expect game.baseline_seconds == game.town.best_seconds
  settle(edit game)
  expect game.stars == 3
}

test "a trial is entered once the traffic has settled, and only with a cone out" {
  var game = Game(town.load(4))
  game.use_cone_on(game.town.closures[0])
  expect game.listing().is_empty()
  settle(edit game)
  expect game.listing() == [(total_of(27, 22, 56), 1)]
  game.try_cones(["Drovers Alley"])
  expect game.traffic.closed.is_empty() and game.listing().size == 1
}

test "a lower total replaces a trial, a higher one doesn't, and restarting keeps them" {
  var game = Game(town.load(4))
  game.try_cones(["Eel Lane"])
  expect game.listing() == [(total_of(29, 47, 9), 1)]
  game.try_cones(["Drovers Alley", "Drovers Alley"])
  expect game.listing() == [(total_of(24, 58, 1), 2), (total_of(29, 20, 49), 1)]

  before = game.logbook
  game.start_over()
  game.try_cones(["Eel Lane"])
  expect game.traffic.total_seconds() == total_of(29, 47, 9) and game.logbook == before
}

test "equal totals go by fewest cones, and the same roads in another order change nothing" {
  var game = Game(town.load(2))
  game.try_cones(["Malt Avenue", "Ferry Alley"])
  game.start_over()
  game.try_cones(["Ferry Alley"])
  best = total_of(28, 40, 14)
  expect game.listing() == [(best, 1), (best, 2), (total_of(33, 55, 5), 1)]

  before = game.logbook
  game.try_cones(["Malt Avenue"])
  expect game.logbook == before
}

test "trials that tie on total and cones go by which was entered first" {
  (first, second) = each(("Cooper Alley", "Bell Street"), ("Bell Street", "Cooper Alley"))
  var game = Game(town.load(3))
  game.try_cones([first])
  game.start_over()
  game.try_cones([second])
  expect game.listing() == List.filled(2, (total_of(52, 26, 33), 1))
  expect names.road(game.town, game.logbook.ranked()[0].traffic.closed[0]) == first
}

// Works out what the logbook should list, from all the traffic that there has ever been.
fn plain_logbook(history: [Traffic]) -> List<Traffic> {
  trials = history.filter(traffic => not traffic.closed.is_empty() and traffic.is_settled())
  var sets = List<List<Size>>(), entries = List<(Int, Traffic)>()
  for trial in trials { _ = sets.push_unique(trial.closed.sorted()) }
  for entered, set in sets {
    tries = trials.filter(trial => trial.closed.sorted() == set)
    lowest = tries.map(trial => trial.total_seconds()).min()
    entries.push((entered, tries.filter(trial => trial.total_seconds() == lowest)[0]))
  }

  entries.sort_by(((entered, trial)) => (trial.total_seconds(), trial.closed.size, entered))
  entries.map(entry => entry.1)
}

test "the logbook matches one that's worked out from the town's whole history" (seed: u32) {
  set_time_limit(120s)
  var rng = random.new(seed)
  var game = Game(town.load(rng.between(1, 4))), history = List<Traffic>()

  // She keeps to a few roads, so that the same sets come round again.
  roads = game.town.closures + List.filled_by(2, _ => Size(rng.below(game.traffic.roads.size)))
  for _ in 0..20 {
    match rng.below(10) {
      0 => game.start_over()
      1 => game.pass_time()
      2..=3 => settle(edit game)
      4..=5 => game.move_cone_to(roads[rng.below(roads.size)])
      else => game.use_cone_on(roads[rng.below(roads.size)])
    }

    history.push(game.traffic)
  }

  expect game.logbook.ranked().map(trial => trial.traffic) == plain_logbook(history)
}

test "going back puts the traffic as it was, and she keeps her place, tips, stars and logbook" {
  var game = Game(town.load(4))
  game.try_cones(["Drovers Alley"])
  tried = game.traffic
  game.try_cones(["Eel Lane"])
  game.take_tip()
  game.use_cone()
  before = game
  expect not game.is_settled

  game.go_back(1)
  expect game.traffic == tried and game.is_settled and game.news is :went_back
  expect game.spot == before.spot and game.tips_taken == 1 and game.stars == 3
  expect game.logbook == before.logbook and game.baseline_seconds is none
}
