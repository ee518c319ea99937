// What she's told under the map: her road's time, drivers' answers, tips and verdicts.
import ./atlas { blueprints }
import ./on_screen { Screen, screen_after, to_shortcut }
import ./playing { letter_for, settle, unused_road }
import ./traffic { Driver }
import ./walk { Direction }

test "the road that she's on shows how its time comes from its count" {
  expect screen_after(to_shortcut)
    .contains("Jubilee Alley has 42 cars, so it takes 0:30 + 42 × 1s = 1:12.")
}

test "a driver says where he's going, and his route stays on the map while she follows it" {
  expect screen_after("{to_shortcut}a")
    .contains(each("from the Elms to the Mill, by the new shortcut.", "42 of us", "•"))
  expect screen_after("ja").contains("not by the shortcut")
  expect screen_after("{to_shortcut}aj").contains("•")
  expect not screen_after("{to_shortcut}a{each("\x1b", "w", " ")}").contains("•")
}

test "at a junction she hears every route that passes, each with its driver's own trip and times" {
  set_time_limit(120s)
  var screen = Screen(each(1..=blueprints.size))
  shortcut = screen.app.game.town.closures[0]
  _ = screen.press_at(shortcut, "")

  // She's one step onto the shortcut, and goes back to its junction.
  var step_back = ""
  for direction in Direction.all {
    spot = screen.app.game.spot.step(direction, screen.app.game.traffic.roads) else continue
    if spot.road(screen.app.game.traffic.roads) is none { step_back = "{letter_for(direction)}" }
  }

  expect screen.press(step_back).contains("At a junction")
  game = screen.app.game
  passing = game.traffic.drivers.filter(
    driver => driver.route.junctions.any(junction => walk.spot_of(junction) == game.spot)
  )

  var heard = List<Driver>()
  loop {
    text = screen.press("a")
    :asked(index) = screen.app.game.news else panic("nobody answered")
    driver = game.traffic.drivers[index]
    if heard.has(driver) { break }
    heard.push(driver)

    home = names.home(game.town, driver.journey.home)
    work = names.workplace(game.town, driver.journey.work)
    now = names.minutes(game.traffic.journey_seconds(index))
    once = names.minutes(game.town.seconds_before[index])
    expect text.contains("{names.driver(index)}: “I'm going from the {home} to the {work}, ")
    expect text.contains("by the new shortcut.") == driver.route.roads.has(shortcut)
    expect text.contains("It takes {now}. Before the shortcut it was {once}.”")
  }

  expect heard.all(driver => passing.has(driver)) and passing.all(driver => heard.has(driver))
}

test "she isn't told that there's nobody to ask, once cars have come back to her road" {
  expect screen_after("{to_shortcut}  a").contains("nobody to ask")
  text = screen_after("{to_shortcut}  a.")
  expect text.contains("Jubilee Alley has 4 cars") and not text.contains("nobody to ask")
}

test "tips give the number of cones, and then each road, which stays marked" {
  expect screen_after("nnt").contains("with 2 cones") and screen_after("nnt").count("×") == 0
  expect screen_after("nntt").contains("Cone 1 of 2 went on Dyers Alley")
  expect screen_after("nnttttt").contains("Cone 2 of 2")
  expect screen_after("nntttw").count("×") == 2
}

test "the surveyor doesn't say that some cones only help together, where each helps by itself" {
  var screen = Screen(each(5, 6))
  expect not screen.press("t").contains("only help together")
}

test "in every town, the first tip is borne out by trying each of the surveyor's cones alone" {
  set_time_limit(120s)
  var screen = Screen(each(1..=blueprints.size))
  tip = screen.press("t")
  _ = screen.press("tttttt")
  tipped = copy screen.app.game.tipped_roads()
  expect tip.contains("with {tipped.size.with_noun("cone", "cones")}.")

  on_arrival = screen.app.game.traffic.total_seconds()
  var is_any_no_help = false
  for road in tipped {
    _ = screen.press("r")
    expect screen.press_at(road, " ").contains("You close")
    settle(edit screen.app.game)
    if screen.app.game.traffic.total_seconds() >= on_arrival { is_any_no_help = true }
  }

  expect tip.contains("Some only help together") == is_any_no_help
}

test "a closure that helps is announced, and earns stars" {
  expect screen_after("{to_shortcut} ")
    .contains(each("5h 57m better", "★★★", "▲ ▲ ▲ ▲ ▲ ·", "Now           30h 34m"))
}

test "a saving that's short of the target isn't called on target" {
  var screen = Screen(3)
  _ = screen.press_at(screen.app.game.town.closures[0], " w")
  text = screen.watch()
  expect text.contains("4h 47m better.") and text.contains("★☆☆") and not text.contains("On target")
}

test "a cone on a road that nobody uses changes nothing, and she's told so" {
  var screen = Screen(8)
  expect screen.press_at(unused_road(screen.app.game), " ")
    .contains(each("turn back 0 cars", "settled, much as it was.", "☆☆☆"))
}

test "cones moved in shifting traffic are judged against the total when it was last settled" {
  var screen = Screen(2)
  _ = screen.press_at(screen.app.game.town.closures[0], " ")
  expect screen.press("  ").contains("Shifting")
  _ = screen.press("w")
  expect screen.watch().contains("5h 14m better.")
}
