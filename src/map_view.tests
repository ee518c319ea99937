// The map, read back off the screen.
import random
import ./atlas { blueprints }
import ./on_screen { Screen, screen_after, to_shortcut }
import ./playing { keys_to, road_named }
import ./screen_reading { ShownMap, can_see, colors_of, runs_across }
import ./traffic { Journey }

test "the town is drawn with its home and workplace, and her in it" {
  expect screen_after("").contains(each("Little Wending", "Elms", "Mill", "@", "■", "new shortcut"))
}

// Reads every road and place off the map, and compares it with the town.
fn check_map(text: Str, game: Game) {
  map = ShownMap(text, game.spot)
  for index, road in game.traffic.roads {
    cells = map.cells_of(road)
    line = if runs_across(road) { road.kind.across } else { road.kind.down }
    is_on_route =
      game.news is :asked(driver) and game.traffic.drivers[driver].route.roads.has(index)
    expect cells.all(cell => cell == line or "▸◂▾▴▲•×@".char_list().has(cell))
    expect cells.has('▲') == game.traffic.closed.has(index)

    // She hides whatever is in her own cell.
    if cells.has('@') { continue }
    expect cells.has('•') == is_on_route and cells.has('×') == game.tipped_roads().has(index)
  }

  for Journey { home, work } in game.town.commutes {
    for (junction, mark, name) in [
      (home, '⌂', names.home(game.town, home)),
      (work, '■', names.workplace(game.town, work)),
    ] {
      (column, row) = map.position_of(junction)
      expect map.lines[row][column] == if walk.spot_of(junction) == game.spot { '@' } else { mark }
      expect map.lines[row - 1][column + 1..column + 5] == name.char_list()
    }
  }
}

test "in every town, the map shows the right roads, places, cones, tips and driver's route" {
  set_time_limit(120s)
  var screen = Screen(each(1..=blueprints.size))
  for key in "taaatatat".chars { check_map(screen.press("{key}"), screen.app.game) }
  shortcut = screen.app.game.town.closures[0]
  for key in "{keys_to(screen.app.game, shortcut)}aa  ".chars {
    check_map(screen.press("{key}"), screen.app.game)
  }
}

test "a road's color goes by how much time its cars add" {
  var screen = Screen(2)
  game = screen.app.game
  roads: List<(Text, Int, tui.Color)> = [
    ("Hatter Street", 0, :numbered(244)),  // grey
    ("Tanner Lane", 100, :green),
    ("Union Lane", 190, :yellow),
    ("Nettle Lane", 360, :red),
  ]

  for (name, delay, color) in roads {
    index = road_named(game, name)
    road = game.traffic.roads[index]
    expect game.traffic.cars_on(index) * road.kind.seconds_per_car == delay
    expect Set.of(colors_of(screen.render(), game.spot, road)) == Set.of([color])
  }
}

test "a road's arrows only point the ways that its cars are going" {
  (name, arrows) = each(
    ("Dyers Avenue", "▸"),
    ("Jubilee Avenue", "◂"),
    ("Abbey Lane", "▸◂"),
    ("Hatter Street", ""),
  )
  var screen = Screen(2), seen = Set<Char>()
  game = screen.app.game
  road = game.traffic.roads[road_named(game, name)]
  for _ in 0..=100 {
    seen.extend(ShownMap(screen.press(""), game.spot).cells_of(road))
    screen.session.advance(100ms)
  }

  expect seen.intersection(Set.of("▸◂▾▴".char_list())) == Set.of(arrows.char_list())
}

test "cars move along as the clock runs, but nobody changes route until she steps" {
  var screen = Screen()
  first = screen.press("{to_shortcut}  ")
  traffic = screen.app.game.traffic
  screen.session.advance(1s)
  expect first.contains("▸") and not first.contains("◂") and screen.press("") != first
  expect screen.app.game.traffic == traffic
}

test "a count that has gone stale gets a question mark" {
  expect not screen_after(to_shortcut).contains("51?")
    and screen_after("{to_shortcut} ").contains("51?")
}

// Presses a key, and compares the screen with the traffic and with `counts`, a plain notebook.
fn Screen.press_and_check(edit self, key: Str, edit counts: List<Text>) {
  before = @app.game.traffic.drivers
  text = @press(key)
  game = @app.game
  map = ShownMap(text, game.spot)
  for index, road in game.traffic.roads {
    edit count = counts[index]
    if can_see(game.spot, road) {
      count = "{game.traffic.drivers.count(driver => driver.route.roads.has(index))}"
    } else if game.traffic.drivers != before and not count.is_empty() {
      count = "{count.trim_suffix("?")}?"
    }

    expect map.count_beside(road) == count
  }

  is_settled = game.traffic.is_settled()
  status = if is_settled { "Settled  " } else { "Shifting…" }
  earned = "★".repeat(game.stars) + "☆".repeat(3 - game.stars)
  expect text.contains("{status}         {earned}")
  expect is_settled or not (text.contains("has settled") or text.contains("On target!"))
  expect text.contains("Now{names.hours(game.traffic.total_seconds()).pad_start(18)}")
}

test "in every town, the screen's counts, total, stars and Settled are right after each key" {
  set_time_limit(120s)
  number = each(1..=blueprints.size)
  var screen = Screen(number), rng = random.new(number)
  var counts = List.filled(screen.app.game.traffic.roads.size, Text())
  screen.press_and_check("", edit counts)

  // Picking the shortcut's cone up again is sure to unsettle the traffic.
  shortcut = screen.app.game.town.closures[0]
  for road in [shortcut, rng.below(counts.size), shortcut, rng.below(counts.size)] {
    for key in "{keys_to(screen.app.game, road)} .".chars {
      screen.press_and_check("{key}", edit counts)
    }
  }
}
