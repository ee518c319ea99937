import ./playing { settle }

test "she counts the roads that meet at a junction, and no others" {
  game = first_town()
  expect game.notebook.keys() == [0, 1]
  expect game.notebook[0].cars + game.notebook[1].cars == 60
}

test "a count goes stale when drivers change route, and is kept as she took it" {
  var game = first_town()
  first = game.notebook[0]
  game.walk(:south)
  expect game.notebook[0] == first

  shortcut = game.town.closures[0]
  game.use_cone_on(shortcut)
  expect game.notebook[0] == Count { ..first, is_fresh: false }
  expect game.notebook[shortcut] == Count { cars: 0 }
}

// Takes a step in one of the four directions, or else uses or moves a cone.
fn Game.act(edit self, choice: u8) {
  match choice % 6 {
    4 => @use_cone()
    5 => @move_cone()
    else => @walk(Direction.all[choice % 6])
  }
}

test "a fresh count is always right, and so is the word that traffic has settled" (
  number: town.TownNumber,
  choices: [u8; 40],
) {
  set_time_limit(120s)
  var game = Game(town.load(number))
  for choice in choices {
    game.act(choice)
    expect game.is_settled == game.traffic.is_settled()
    for road, count in game.notebook {
      expect not count.is_fresh or count.cars == game.traffic.cars_on(road)
    }
  }
}

test "going back makes her counts stale only if some driver's route is different" {
  var game = Game(town.load(2))
  game.try_cones(["Malt Avenue", "Ferry Alley", "Malt Avenue"])
  out_of_sight = game.town.closures[0]

  // The first two trials differ only by a cone on an empty road.
  game.go_back(1)
  expect game.traffic.closed.size == 2 and game.notebook[out_of_sight].is_fresh
  game.go_back(2)
  expect game.notebook[out_of_sight] == Count { cars: 0, is_fresh: false }
}

fn Game.asked_driver(self) -> Driver {
  :asked(index) = @news else panic("nobody answered")
  @traffic.drivers[index]
}

test "asking again goes through each route on her road once" {
  var game = Game(town.load(each(1..=8)))
  shortcut = game.town.closures[0]
  game.stand_on(shortcut)
  passing = game.traffic.drivers.filter(driver => driver.route.roads.has(shortcut))
  var heard = List<Driver>()
  loop {
    game.ask()
    driver = game.asked_driver()
    if heard.has(driver) { break }
    heard.push(driver)
  }

  expect heard.all(driver => passing.has(driver)) and passing.all(driver => heard.has(driver))
  expect game.traffic == game.town.opening
}

test "asking again finds another route, even if the last driver has just changed his" {
  var game = Game(town.load(8))
  game.use_cone_on(1)
  settle(edit game)
  game.use_cone()
  for _ in 0..25 { game.pass_time() }
  for _ in 0..3 { game.ask() }
  first_route = game.asked_driver().route
  game.pass_time()
  shown = game.asked_driver()
  expect shown.route != first_route and game.one_driver_per_route().size > 1

  game.ask()
  expect game.asked_driver() != shown
}

test "there's nobody to ask on a closed road" {
  var game = first_town()
  game.use_cone_on(game.town.closures[0])
  game.ask()
  expect game.news is :nobody_to_ask
}
