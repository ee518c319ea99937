import random
import ./drawing { Drawing }
import ./game { Game }
import ./on_screen { Screen, screen_after, to_shortcut }
import ./playing { keys_to, letter_for, road_named, settle, unused_road, worst_closures }
import ./screen_reading { ShownMap, can_see, runs_across, trials_listed, words_after }
import ./traffic { Driver, Journey }

test "the town is drawn with its home and workplace, and her in it" {
  expect screen_after("").contains(each("Little Wending", "Elms", "Mill", "@", "■", "new shortcut"))
}

test "arrows walk as the letters do" {
  expect screen_after("\x1b[C\x1b[C\x1b[D") == screen_after("l")
  expect screen_after("\x1b[B\x1b[B\x1b[A") == screen_after("j")
  expect screen_after("l") != screen_after("j")
}

test "Space sets a cone down, and picks it up" {
  expect screen_after("{to_shortcut} ").contains("You close Jubilee Alley")
  expect screen_after("{to_shortcut}  ").contains("Jubilee Alley is open again")
}

test "a cone that would cut someone off is refused, with the reason" {
  expect screen_after("l hj ").contains("no way from the Elms to the Mill")
}

test "a window that's too small says so" {
  var screen = Screen()
  screen.session.resize(each((79, 24), (80, 23)))
  expect screen.press("").contains("at least 80 by 24")
}

test "cars move along as the clock runs, but nobody changes route until she steps" {
  var screen = Screen()
  first = screen.press("{to_shortcut}  ")
  traffic = screen.app.game.traffic
  screen.session.advance(1s)
  expect first.contains("▸") and not first.contains("◂") and screen.press("") != first
  expect screen.app.game.traffic == traffic
}

test "the road that she's on shows how its time comes from its count" {
  expect screen_after(to_shortcut)
    .contains("Jubilee Alley has 42 cars, so it takes 0:30 + 42 × 1s = 1:12.")
}

test "a count that has gone stale gets a question mark" {
  expect not screen_after(to_shortcut).contains("51?")
    and screen_after("{to_shortcut} ").contains("51?")
}

test "the panel shows the totals, the cones and each commute" {
  expect screen_after("").contains(
    each(
      "On arrival    36h 31m",
      "Now           36h 31m",
      "Settled           ☆☆☆",
      "▲ ▲ ▲ ▲ ▲ ▲",
      "Elms→Mill 30:34 36:31",
    )
  )
}

test "a closure that helps is announced, and earns stars" {
  expect screen_after("{to_shortcut} ")
    .contains(each("5h 57m better", "★★★", "▲ ▲ ▲ ▲ ▲ ·", "Now           30h 34m"))
}

test "w waits until the traffic has settled" {
  var screen = Screen()
  expect screen.press("{to_shortcut}  ").contains("Shifting")
  expect screen.watch().contains("Shifting")
  _ = screen.press("w")
  expect screen.watch().contains("Settled") and not screen.app.is_waiting
  expect screen.press("").contains("5h 57m worse")
}

test "another key ends a wait" {
  var screen = Screen()
  _ = screen.press("{to_shortcut}  wk")
  expect screen.watch().contains("Shifting")
}

test "a driver says where he's going, and his route stays on the map while she follows it" {
  expect screen_after("{to_shortcut}a")
    .contains(each("from the Elms to the Mill, by the new shortcut.", "42 of us", "•"))
  expect screen_after("ja").contains("not by the shortcut")
  expect screen_after("{to_shortcut}aj").contains("•")
  expect not screen_after("{to_shortcut}a{each("\x1b", "w", " ")}").contains("•")
}

test "she isn't told that there's nobody to ask, once cars have come back to her road" {
  expect screen_after("{to_shortcut}  a").contains("nobody to ask")
  text = screen_after("{to_shortcut}  a.")
  expect text.contains("Jubilee Alley has 4 cars") and not text.contains("nobody to ask")
}

test "n and p go round the towns, and each stays as she left it" {
  expect screen_after("n").contains("town 2 of 8") and screen_after("p").contains("town 8 of 8")
  expect screen_after("{to_shortcut} n").contains("★ 3 of 24")
  expect screen_after("{to_shortcut} {each("np", "nnnnnnnn")}") == screen_after("{to_shortcut} ")
}

test "r starts the town over, and she keeps her stars" {
  expect screen_after("{to_shortcut} r")
    .contains(each("Now           36h 31m", "▲ ▲ ▲ ▲ ▲ ▲", "★ 3 of 24"))
}

test "tips give the number of cones, and then each road, which stays marked" {
  expect screen_after("nnt").contains("with 2 cones") and screen_after("nnt").count("×") == 0
  expect screen_after("nntt").contains("Cone 1 of 2 went on Dyers Alley")
  expect screen_after("nnttttt").contains("Cone 2 of 2")
  expect screen_after("nntttw").count("×") == 2
}

test "the surveyor doesn't say that some cones only help together, where each helps by itself" {
  var screen = Screen(each(5, 6))
  expect not screen.press("t").contains("only help together")
}

test "the game opens on its story, where keys don't reach the town" {
  var screen = Screen { ..Screen(), app: App(1) }
  expect screen.press("lln").contains("The Woman with Cones")
  expect screen.press(each("\r", " ", "?")) == screen_after("")
  expect screen.press("?").contains("The Woman with Cones")
  _ = screen.press("q")
  expect screen.session.has_quit()
}

test "the whole game can be won from the keyboard, by following the tips" {
  set_time_limit(120s)
  var screen = Screen()
  for _ in blueprints {
    _ = screen.press("ttttttt")
    for road in copy screen.app.game.tipped_roads() {
      expect screen.press_at(road, " ").contains("You close")
    }

    _ = screen.press("w")
    expect screen.watch().contains("On target!")
    _ = screen.press("n")
  }

  expect screen.press("").contains("Every town is moving!")
}

test "in every town, the first tip is borne out by trying each of the surveyor's cones alone" {
  set_time_limit(120s)
  var screen = Screen(each(1..=blueprints.size))
  tip = screen.press("t")
  _ = screen.press("tttttt")
  tipped = copy screen.app.game.tipped_roads()
  expect tip.contains("with {tipped.size.with_noun("cone", "cones")}.")

  on_arrival = screen.app.game.traffic.total_seconds()
  var is_any_no_help = false
  for road in tipped {
    _ = screen.press("r")
    expect screen.press_at(road, " ").contains("You close")
    settle(edit screen.app.game)
    if screen.app.game.traffic.total_seconds() >= on_arrival { is_any_no_help = true }
  }

  expect tip.contains("Some only help together") == is_any_no_help
}

test "whatever she does, she's on the map and the news fits its two lines" (seed: u32) {
  var rng = random.new(seed)
  var screen = Screen(rng.between(1, blueprints.size))
  keys = ["hhh", "jjj", "kkk", "lll", "h", "j", " ", " ", "m", "a", "a", "t", "w", "."]
  for _ in 0..15 {
    expect screen.press(keys[rng.below(keys.size)]).count("@") == 1
    expect tui.wrap([Run { text: words.news(screen.app.game) }], columns - 2).size <= 2
  }
}

// Presses a key, and compares the screen with the traffic and with `counts`, a plain notebook.
fn Screen.press_and_check(edit self, key: Str, edit counts: List<Text>) {
  before = @app.game.traffic.drivers
  text = @press(key)
  game = @app.game
  map = ShownMap(text, game.spot)
  for index, road in game.traffic.roads {
    edit count = counts[index]
    if can_see(game.spot, road) {
      count = "{game.traffic.drivers.count(driver => driver.route.roads.has(index))}"
    } else if game.traffic.drivers != before and not count.is_empty() {
      count = "{count.trim_suffix("?")}?"
    }

    expect map.count_beside(road) == count
  }

  is_settled = game.traffic.is_settled()
  status = if is_settled { "Settled  " } else { "Shifting…" }
  earned = "★".repeat(game.stars) + "☆".repeat(3 - game.stars)
  expect text.contains("{status}         {earned}")
  expect is_settled or not (text.contains("has settled") or text.contains("On target!"))
  expect text.contains("Now{names.hours(game.traffic.total_seconds()).pad_start(18)}")
}

test "in every town, the screen's counts, total, stars and Settled are right after each key" {
  set_time_limit(120s)
  number = each(1..=blueprints.size)
  var screen = Screen(number), rng = random.new(number)
  var counts = List.filled(screen.app.game.traffic.roads.size, Text())
  screen.press_and_check("", edit counts)

  // Picking the shortcut's cone up again is sure to unsettle the traffic.
  shortcut = screen.app.game.town.closures[0]
  for road in [shortcut, rng.below(counts.size), shortcut, rng.below(counts.size)] {
    for key in "{keys_to(screen.app.game, road)} .".chars {
      screen.press_and_check("{key}", edit counts)
    }
  }
}

test "the legend gives each kind of road's time" {
  expect screen_after("")
    .contains("┄┄ alley 0:30+1s  ── lane 0:20+10s  ━━ street 3:20+4s  ══ avenue 9:00+1s a car")
}

test "a cone on a road that nobody uses changes nothing, and she's told so" {
  var screen = Screen(8)
  expect screen.press_at(unused_road(screen.app.game), " ")
    .contains(each("turn back 0 cars", "settled, much as it was.", "☆☆☆"))
}

test "with all six cones out, she's told to pick one up" {
  var screen = Screen(8)
  for road in copy screen.app.game.town.closures { _ = screen.press_at(road, " ") }

  expect screen.press_at(0, " ").contains("All six cones are out")
  expect screen.press("").contains("Cones     · · · · · ·")
}

test "a commute of over 100 minutes doesn't run into the time beside it" {
  var screen = Screen(3)
  for road in [0, 4, 10, 13, 14, 22] { expect screen.press_at(road, " ").contains("You close") }

  row = screen.press("").lines().first_where(line => line.contains("Elms→Mill"))
    else panic("the commute is listed")
  expect row.cut_text("Elms→Mill").1?.words().count() == 2
}

// Reads every figure off the panel, and compares it with the traffic.
fn check_panel(text: Str, game: Game) {
  for (label, seconds) in [
    ("On arrival", game.town.opening.total_seconds()),
    ("Now", game.traffic.total_seconds()),
    ("Target", score.target_seconds(game.town, 3)),
  ] {
    expect words_after(text, label).join(" ") == names.hours(seconds)
  }

  for commute in game.town.commutes {
    drivers = List.filled_by(60, i => i).filter(i => game.traffic.drivers[i].journey == commute)
    once = drivers.sum(i => game.town.seconds_before[i]) / drivers.size
    now = drivers.sum(i => game.traffic.journey_seconds(i)) / drivers.size
    label = "{names.home(game.town, commute.home)}→{names.workplace(game.town, commute.work)}"
    expect words_after(text, label) == [names.minutes(once), names.minutes(now)]
  }
}

test "every figure on the panel reads right in every town, from her arrival to its worst jam" {
  set_time_limit(120s)
  number = each(1..=blueprints.size)
  var screen = Screen(number)
  check_panel(screen.press(""), screen.app.game)
  for road in worst_closures(number) {
    text = screen.press_at(road, " ")
    expect text.contains("You close")
    check_panel(text, screen.app.game)
  }
}

// Reads every road and place off the map, and compares it with the town.
fn check_map(text: Str, game: Game) {
  map = ShownMap(text, game.spot)
  for index, road in game.traffic.roads {
    cells = map.cells_of(road)
    line = if runs_across(road) { road.kind.across } else { road.kind.down }
    is_on_route =
      game.news is :asked(driver) and game.traffic.drivers[driver].route.roads.has(index)
    expect cells.all(cell => cell == line or "▸◂▾▴▲•×@".char_list().has(cell))
    expect cells.has('▲') == game.traffic.closed.has(index)

    // She hides whatever is in her own cell.
    if cells.has('@') { continue }
    expect cells.has('•') == is_on_route and cells.has('×') == game.tipped_roads().has(index)
  }

  for Journey { home, work } in game.town.commutes {
    for (junction, mark, name) in [
      (home, '⌂', names.home(game.town, home)),
      (work, '■', names.workplace(game.town, work)),
    ] {
      (column, row) = map.position_of(junction)
      expect map.lines[row][column] == if walk.spot_of(junction) == game.spot { '@' } else { mark }
      expect map.lines[row - 1][column + 1..column + 5] == name.char_list()
    }
  }
}

test "in every town, the map shows the right roads, places, cones, tips and driver's route" {
  set_time_limit(120s)
  var screen = Screen(each(1..=blueprints.size))
  for key in "taaatatat".chars { check_map(screen.press("{key}"), screen.app.game) }
  shortcut = screen.app.game.town.closures[0]
  for key in "{keys_to(screen.app.game, shortcut)}aa  ".chars {
    check_map(screen.press("{key}"), screen.app.game)
  }
}

test "at a junction she hears every route that passes, each with its driver's own trip and times" {
  set_time_limit(120s)
  var screen = Screen(each(1..=blueprints.size))
  shortcut = screen.app.game.town.closures[0]
  _ = screen.press_at(shortcut, "")

  // She's one step onto the shortcut, and goes back to its junction.
  var step_back = ""
  for direction in Direction.all {
    spot = screen.app.game.spot.step(direction, screen.app.game.traffic.roads) else continue
    if spot.road(screen.app.game.traffic.roads) is none { step_back = "{letter_for(direction)}" }
  }

  expect screen.press(step_back).contains("At a junction")
  game = screen.app.game
  passing = game.traffic.drivers.filter(
    driver => driver.route.junctions.any(junction => walk.spot_of(junction) == game.spot)
  )

  var heard = List<Driver>()
  loop {
    text = screen.press("a")
    :asked(index) = screen.app.game.news else panic("nobody answered")
    driver = game.traffic.drivers[index]
    if heard.has(driver) { break }
    heard.push(driver)

    home = names.home(game.town, driver.journey.home)
    work = names.workplace(game.town, driver.journey.work)
    now = names.minutes(game.traffic.journey_seconds(index))
    once = names.minutes(game.town.seconds_before[index])
    expect text.contains("{names.driver(index)}: “I'm going from the {home} to the {work}, ")
    expect text.contains("by the new shortcut.") == driver.route.roads.has(shortcut)
    expect text.contains("It takes {now}. Before the shortcut it was {once}.”")
  }

  expect heard.all(driver => passing.has(driver)) and passing.all(driver => heard.has(driver))
}

test "a refusal names the commute that would be cut off, where there are several" {
  // In the third town, two roads lead to the Dock.
  var screen = Screen(3)
  drawing = Drawing(blueprints[2].drawing)
  _ = screen.press_at(drawing.road_between("mr"), " ")
  expect screen.press_at(drawing.road_between("rs"), " ")
    .contains("no way from the Oaks to the Dock.")
}

test "a saving that's short of the target isn't called on target" {
  var screen = Screen(3)
  _ = screen.press_at(screen.app.game.town.closures[0], " w")
  text = screen.watch()
  expect text.contains("4h 47m better.") and text.contains("★☆☆") and not text.contains("On target")
}

test "cones moved in shifting traffic are judged against the total when it was last settled" {
  var screen = Screen(2)
  _ = screen.press_at(screen.app.game.town.closures[0], " ")
  expect screen.press("  ").contains("Shifting")
  _ = screen.press("w")
  expect screen.watch().contains("5h 14m better.")
}

test "b is on the help page and in the key reminder" {
  expect screen_after("").contains(each("b logbook", "q quit"))
  expect screen_after("?").contains(each("b             read your logbook", "Press Enter"))
}

test "an empty logbook says so, and Enter closes it with nothing changed" {
  var screen = Screen(4)
  before = screen.press("")
  expect screen.press("bjk").contains("The logbook is empty.")
  expect screen.press("\r") == before
  expect screen.press_on("Drovers Alley", " b").contains("The logbook is empty.")
}

test "the logbook lists the trials, best first, and tells her about the chosen one" {
  var screen = Screen(4)
  screen.try_cones(["Drovers Alley"])
  one = screen.press("b")
  expect trials_listed(one) == ["> 27:22:56 1 cone"] and one.contains("Closed: Drovers Alley.")
  expect one.contains("★☆☆  2:20:40 better than on arrival, with no driver slower.")

  _ = screen.press("b")
  screen.try_cones(["Eel Lane"])
  two = screen.press("b")
  expect trials_listed(two) == ["> 24:58:01 2 cones", "27:22:56 1 cone"]
  expect two.contains("★★★  4:45:35 better than on arrival, with 20 drivers slower.")
  expect two.contains("Closed: Drovers Alley, Eel Lane.")

  (down, up) = each(("j", "k"), ("\x1b[B", "\x1b[A"))
  expect trials_listed(screen.press(down.repeat(3))) == ["24:58:01 2 cones", "> 27:22:56 1 cone"]
  expect screen.press(up) == two and screen.press(up) == two
  expect screen.press("{down}bb") == two
}

test "she goes back to a trial's best traffic, and not to what its cones give now" {
  var screen = Screen(4)
  screen.try_cones(["Eel Lane"])
  expect screen.press("b").contains("☆☆☆  0:03:33 worse than on arrival, with 20 drivers slower.")
  _ = screen.press("b")
  screen.try_cones(["Drovers Alley", "Drovers Alley"])
  expect screen.press("bj").contains("☆☆☆  0:22:47 better than on arrival, with 2 drivers slower.")

  _ = screen.press("br")
  screen.try_cones(["Eel Lane"])
  expect screen.press("").contains("Now           29h 47m")
  expect trials_listed(screen.press("bj")) == ["24:58:01 2 cones", "> 29:20:49 1 cone"]
  text = screen.press("\r")
  expect text.contains("Now           29h 20m") and text.contains("Settled           ★★★")
  expect text.contains("You have gone back to your trial of 29:20:49.")
}

test "the same cones and total can leave different drivers slower, by how she got there" {
  (first, second, delays, told) = each(
    ("Eel Lane", "Drovers Alley", "3 14", "with 2 drivers slower."),
    ("Drovers Alley", "Eel Lane", "23", "with 1 driver slower."),
  )

  var screen = Screen(4)
  screen.try_cones([first, second, "Drovers Alley"])
  game = screen.app.game
  changes =
    List.filled_by(60, i => game.traffic.journey_seconds(i) - game.town.opening.journey_seconds(i))
  expect changes.filter(change => change > 0).map(delay => "{delay}").join(" ") == delays
  expect screen.press("bjj").contains("0:22:47 better than on arrival, {told}")
}

test "a trial that changes nothing is the same as on arrival, with nobody slower" {
  var screen = Screen(8)
  expect screen.press_at(unused_road(screen.app.game), " b")
    .contains("☆☆☆  The same as on arrival, with no driver slower.")
}

test "after going back she's where she was, and counts the trial's cars" {
  var screen = Screen(4)
  screen.try_cones(["Drovers Alley", "Eel Lane"])
  elms = screen.app.game.town.commutes[0].home
  spot = walk.spot_of(elms)
  sides = screen.app.game.traffic.roads.filter(road => can_see(spot, road))
  for (keys, counts) in [("r", "3 23"), ("b\r", "9 29")] {
    map = ShownMap(screen.press(keys), spot)
    expect screen.app.game.spot == spot
    expect sides.map(road => map.count_beside(road)).join(" ") == counts
  }

  text = screen.press("")
  expect text.contains("▲ ▲ ▲ ▲ · ·") and text.contains("Now           24h 58m")
  expect text.contains("Settled")
}

test "each town has a logbook of its own" {
  var screen = Screen(2)
  screen.try_cones(["Malt Avenue"])
  expect screen.press("nb").contains("The logbook is empty.")
  _ = screen.press("b")
  screen.try_cones(["Cooper Alley"])
  expect trials_listed(screen.press("b")) == ["> 52:26:33 1 cone"]
  expect trials_listed(screen.press("bpb")) == ["> 33:55:05 1 cone"]
}

test "no time passes in the logbook, other keys do nothing, and closing it changes nothing" {
  var screen = Screen()
  _ = screen.press("{to_shortcut}  {each("w", "t")}")
  before = screen.app.game
  opened = screen.press("b")
  expect screen.press("hl\x1b[C\x1b[D .wamtrnp?x\t") == opened and screen.watch() == opened
  expect screen.press(each("b", "\x1b")).contains("Shifting") and screen.app.game == before

  _ = screen.press("bq")
  expect screen.session.has_quit()
}

test "in every town, each trial's roads are named and marked, and going back closes just those" {
  set_time_limit(120s)
  number = each(1..=blueprints.size)
  var screen = Screen(number)
  visited = screen.app.game.town
  closures = worst_closures(number)
  for road in closures { screen.try_cones([names.road(visited, road)]) }

  for rank in 0..closures.size {
    text = screen.press("b{"j".repeat(rank)}")
    expect screen.press("\r").contains("Settled")
    game = screen.app.game
    total = names.exact_hours(game.traffic.total_seconds())
    expect trials_listed(text)[rank].starts_with("> {total} {game.traffic.closed.size} cone")

    map = ShownMap(text, game.spot)
    sentence = text.lines()[21..23].map(line => line.trim()).join(" ")
    for index, road in game.traffic.roads {
      cells = map.cells_of(road)
      ends = [cells[0], cells[cells.size - 1]]
      is_closed = game.traffic.closed.has(index)
      expect ends.has('▲') == is_closed
      expect sentence.contains(names.road(visited, index)) == is_closed
    }
  }
}

test "a long logbook scrolls to keep the chosen trial in sight, and stops at its ends" {
  set_time_limit(120s)
  var screen = Screen(2)
  visited = screen.app.game.town
  for road in 0..visited.opening.roads.size {
    screen.try_cones([names.road(visited, road)])
    _ = screen.press("r")
  }

  totals = screen.app.game.logbook.trials.map(trial => trial.seconds).sorted()
  expect totals.size == 21
  _ = screen.press("b")
  var chosen = 0
  for key in ("j".repeat(23) + "k".repeat(23)).chars {
    chosen = if key == 'j' { min(chosen + 1, 20) } else { max(chosen - 1, 0) }
    whole = List.filled_by(21, rank => {
      "{if rank == chosen { "> " } else { "" }}{names.exact_hours(totals[rank])} 1 cone"
    })

    text = screen.press("{key}")
    listed = trials_listed(text)
    first = chosen - (listed.find(whole[chosen]) else panic("the chosen trial isn't shown"))
    expect listed == whole[first..first + 16] and text.contains("Logbook  {chosen + 1} of 21")
  }
}

test "the warning of a failed save is on every page, and hides nothing" {
  var screen = Screen(8)
  before = screen.press(each("", "b", "?"))
  screen.app.has_save_failed = true
  (start, some(rest)) =
    screen.press("").cut_text("The game couldn't be saved") else panic("no warning")
  expect "{start}{rest}".words().list() == before.words().list()
}

fn Screen.closed_roads(self) -> List<Text> {
  @app.game.traffic.closed.map(road => names.road(@app.game.town, road))
}

fn Screen.settled_total(edit self) -> Text {
  _ = @stand_until_settled()
  names.exact_hours(@app.game.traffic.total_seconds())
}

test "m is on the help page, and crowds nothing out" {
  expect screen_after("?").contains(
    each(
      "m             move your latest cone",
      "show this page, or quit",
      "@ you",
      "are jammed.",
      "Press Enter",
    )
  )
}

test "m moves her cone from where she stands, and she's told of both roads" {
  var screen = Screen()
  screen.try_cones(["Baker Alley"])
  text = screen.press_on("Jubilee Alley", "m")
  expect text.contains("You move a cone from Baker Alley to Jubilee Alley, and turn back 50 cars.")
  expect text.contains("Settled           ★★★") and text.contains("▲ ▲ ▲ ▲ ▲ ·")

  listing = screen.press("b")
  expect trials_listed(listing) == ["> 30:34:31 1 cone", "39:20:44 1 cone"]
  expect listing.contains("Closed: Jubilee Alley.")
  expect screen.press("j").contains("Closed: Baker Alley.")
  _ = screen.press("b")
  expect screen.press_on("Baker Alley", "").contains("Baker Alley has 30 cars")
}

test "after m, the stars and the verdict wait for the traffic to settle" {
  var screen = Screen()
  screen.try_cones(["Abbey Lane"])
  text = screen.press_on("Jubilee Alley", "m")
  expect text.contains("turn back 5 cars.") and text.contains("Now           38h 36m")
  expect text.contains("Shifting…         ☆☆☆") and not text.contains("has settled")
  expect screen.stand_until_settled() == 7
  expect screen.press("").contains(each("Now           30h 34m", "has settled, 9h 54m better."))
}

test "m enters no trial for the cones that stay behind" {
  var screen = Screen(2)
  _ = screen.press_on("Ferry Alley", " ")
  expect keys_to(screen.app.game, road_named(screen.app.game, "Hatter Street")).size == 7
  screen.try_cones(["Hatter Street"])
  _ = screen.press_on("Rope Street", "m")
  _ = screen.stand_until_settled()
  expect screen.press("").contains("much as it was. On target! Press n for the next town.")

  listing = screen.press("b")
  expect trials_listed(listing) == ["> 28:40:14 2 cones", "28:40:14 2 cones"]
  expect listing.contains("Closed: Ferry Alley, Hatter Street.")
  expect screen.press("j").contains("Closed: Ferry Alley, Rope Street.")
}

test "m takes the latest of the cones still out, and then the one that it has just moved" {
  var screen = Screen(4)
  screen.try_cones(["Drovers Alley", "Hop Avenue", "Bell Avenue", "Bell Avenue"])
  expect screen.press_on("Quarry Street", "m").contains("from Hop Avenue to Quarry Street")
  expect screen.settled_total() == "27:21:56"
  expect screen.closed_roads() == ["Drovers Alley", "Quarry Street"]

  expect screen.press_on("Eel Lane", "m")
    .contains("from Quarry Street to Eel Lane, and turn back 12 cars.")
  expect screen.settled_total() == "24:58:01"
  expect screen.closed_roads() == ["Drovers Alley", "Eel Lane"]
}

test "with all six cones out, Space is refused and suggests m, which works" {
  set_time_limit(120s)
  var screen = Screen(8)
  screen.try_cones([
    "Nettle Alley", "Union Lane", "Cooper Alley", "Eel Alley", "Salt Lane", "Drovers Lane",
  ])
  expect screen.settled_total() == "25:30:00"
  expect screen.press_on("Lark Street", " ")
    .contains("All six cones are out. Go back and pick one up, or press m to move the latest.")

  text = screen.press("m")
  expect text.contains("from Drovers Lane to Lark Street")
    and text.contains("Cones     · · · · · ·")
  expect screen.stand_until_settled() == 1 and screen.settled_total() == "25:32:27"
}

test "m says why it's refused, and does nothing in the logbook or on the help page" {
  var screen = Screen()
  expect screen.press("m").contains("No cone is out")
  screen.try_cones(["Baker Alley"])
  expect screen.press("m").contains("This road is already closed.")
  expect screen.press("km").contains("Step onto a road first.")

  expect screen.press_on("Abbey Lane", "").contains("Abbey Lane has")
  before = screen.app.game
  for key in ["b", "?"] {
    page = screen.press(key)
    expect screen.press("m") == page
    text = screen.press(key)
    expect text.contains("Now           39h 20m") and text.contains("Settled")
  }

  expect screen.app.game == before and screen.closed_roads() == ["Baker Alley"]
}

test "m is refused where it would cut someone off, and the cone stays the latest" {
  var screen = Screen()
  screen.try_cones(["Abbey Lane", "Jubilee Alley"])
  expect screen.press_on("Baker Alley", "m").contains("no way from the Elms to the Mill")
  expect screen.closed_roads() == ["Abbey Lane", "Jubilee Alley"]
}
