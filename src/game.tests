import random

// Little Wending. She starts at a, and the shortcut joins f and j.
//
// a───b   c━━━d
// ┆   │   ┃   │
// e   f═══g═══h
// ║   ┆       ┆
// i═══j───k───l
fn first_town() -> Game { Game(town.load(1)) }

// Puts her in the middle of a road, with no time passing.
fn Game.stand_on(edit self, index: Size) {
  road = @traffic.roads[index]
  @spot = walk.spot_between(road.from, road.to, 2)
}

fn Game.use_cone_on(edit self, road: Size) {
  @stand_on(road)
  @use_cone()
}

test "a cone closes her road, and she can pick it up again" {
  var game = first_town()
  shortcut = game.town.closures[0]
  cars = game.traffic.cars_on(shortcut)
  game.use_cone_on(shortcut)
  expect game.news == :closed(shortcut, cars) and game.traffic.closed == [shortcut]
  game.use_cone()
  expect game.news == :reopened(shortcut) and game.traffic.closed.is_empty()
}

test "a cone can't go on a junction" {
  var game = first_town()
  game.use_cone()
  expect game.news is :needs_a_road and game.traffic.closed.is_empty()
}

test "she's told whom a cone would cut off" {
  var game = first_town()
  for road in [0, 1] { game.use_cone_on(road) }
  expect game.news == :would_cut_off(game.town.commutes[0]) and game.traffic.closed == [0]
}

test "she's told when she's out of cones" {
  var game = Game(town.load(8))
  for road in game.town.closures + [0] { game.use_cone_on(road) }
  expect game.news is :no_cones_left
}

test "a few drivers reconsider with each step, and none when she walks into a wall" {
  var game = first_town()
  shortcut = game.town.closures[0]
  game.use_cone_on(shortcut)
  game.use_cone()
  game.spot = walk.spot_of(0)
  before = game.traffic
  game.walk(:north)
  expect game.traffic == before
  game.walk(:east)
  expect 1 <= game.traffic.cars_on(shortcut) - before.cars_on(shortcut) <= 4
}

test "she counts the roads that meet at a junction, and no others" {
  game = first_town()
  expect game.notebook.keys() == [0, 1]
  expect game.notebook[0].cars + game.notebook[1].cars == 60
}

test "a count goes stale when drivers change route, and is kept as she took it" {
  var game = first_town()
  first = game.notebook[0]
  game.walk(:south)
  expect game.notebook[0] == first

  shortcut = game.town.closures[0]
  game.use_cone_on(shortcut)
  expect game.notebook[0] == Count { ..first, is_fresh: false }
  expect game.notebook[shortcut] == Count { cars: 0 }
}

// Takes a step in one of the four directions, or else uses a cone.
fn Game.act(edit self, choice: u8) {
  if Direction.all.get(choice % 5) is some(direction) { @walk(direction) } else { @use_cone() }
}

test "a fresh count is always right, and so is the word that traffic has settled" (
  number: town.TownNumber,
  choices: [u8; 40],
) {
  set_time_limit(120s)
  var game = Game(town.load(number))
  for choice in choices {
    game.act(choice)
    expect game.is_settled == game.traffic.is_settled()
    for road, count in game.notebook {
      expect not count.is_fresh or count.cars == game.traffic.cars_on(road)
    }
  }
}

fn Game.wait(edit self) {
  while not @is_settled { @pass_time() }
}

test "the tested closures give just the tested total, however long she takes between them" {
  var game = Game(town.load(each(1..=8)))
  for road in copy game.town.closures {
    for _ in 0..7 { game.pass_time() }
    game.use_cone_on(road)
    game.wait()
  }

  expect game.traffic.total_seconds() == game.town.best_seconds and game.stars == 3
}

test "they earn three stars in any order, with no waiting, whatever she tried first" (seed: u32) {
  var rng = random.new(seed)
  var game = Game(town.load(rng.between(1, 8)))
  for _ in 0..rng.below(4) { game.use_cone_on(rng.below(game.traffic.roads.size)) }
  game.wait()
  for road in copy game.traffic.closed { game.use_cone_on(road) }

  var closures = copy game.town.closures
  rng.shuffle(edit closures)
  for road in closures { game.use_cone_on(road) }
  game.wait()
  expect score.stars(game.town, game.traffic.total_seconds()) == 3
}

test "closing the shortcut earns a star in every town" {
  var game = Game(town.load(each(1..=8)))
  expect game.stars == 0
  game.use_cone_on(game.town.closures[0])
  game.wait()
  expect game.stars >= 1
}

test "stars wait for the traffic to settle, and are kept when the cone is picked up" {
  var game = Game(town.load(2))
  game.use_cone_on(game.town.closures[0])
  expect not game.is_settled and game.stars == 0
  expect game.baseline_seconds == game.town.opening.total_seconds()
  game.wait()
  game.use_cone()
  expect game.baseline_seconds == game.town.best_seconds
  game.wait()
  expect game.stars == 3
}

test "asking again goes through each route on her road once" {
  var game = Game(town.load(each(1..=8)))
  shortcut = game.town.closures[0]
  game.stand_on(shortcut)
  passing = game.traffic.drivers.filter(driver => driver.route.roads.has(shortcut))
  var heard = List<Driver>()
  loop {
    game.ask()
    driver = game.asked_driver()
    if heard.has(driver) { break }
    heard.push(driver)
  }

  expect heard.all(driver => passing.has(driver)) and passing.all(driver => heard.has(driver))
  expect game.traffic == game.town.opening
}

fn Game.asked_driver(self) -> Driver {
  :asked(index) = @news else panic("nobody answered")
  @traffic.drivers[index]
}

test "asking again finds another route, even if the last driver has just changed his" {
  var game = Game(town.load(8))
  game.use_cone_on(1)
  game.wait()
  game.use_cone()
  for _ in 0..25 { game.pass_time() }
  for _ in 0..3 { game.ask() }
  first_route = game.asked_driver().route
  game.pass_time()
  shown = game.asked_driver()
  expect shown.route != first_route and game.one_driver_per_route().size > 1

  game.ask()
  expect game.asked_driver() != shown
}

test "there's nobody to ask on a closed road" {
  var game = first_town()
  game.use_cone_on(game.town.closures[0])
  game.ask()
  expect game.news is :nobody_to_ask
}
