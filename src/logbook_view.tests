// The logbook's page, from the keyboard.
import ./atlas { blueprints }
import ./on_screen { Screen, to_shortcut }
import ./playing { unused_road, worst_closures }
import ./screen_reading { ShownMap, can_see, trials_listed }
import ./walk

test "an empty logbook says so, and Enter closes it with nothing changed" {
  var screen = Screen(4)
  before = screen.press("")
  expect screen.press("bjk").contains("The logbook is empty.")
  expect screen.press("\r") == before
  expect screen.press_on("Drovers Alley", " b").contains("The logbook is empty.")
}

test "the logbook lists the trials, best first, and tells her about the chosen one" {
  var screen = Screen(4)
  screen.try_cones(["Drovers Alley"])
  one = screen.press("b")
  expect trials_listed(one) == ["> 27:22:56 1 cone"] and one.contains("Closed: Drovers Alley.")
  expect one.contains("★☆☆  2:20:40 better than on arrival, with no driver slower.")

  _ = screen.press("b")
  screen.try_cones(["Eel Lane"])
  two = screen.press("b")
  expect trials_listed(two) == ["> 24:58:01 2 cones", "27:22:56 1 cone"]
  expect two.contains("★★★  4:45:35 better than on arrival, with 20 drivers slower.")
  expect two.contains("Closed: Drovers Alley, Eel Lane.")

  (down, up) = each(("j", "k"), ("\x1b[B", "\x1b[A"))
  expect trials_listed(screen.press(down.repeat(3))) == ["24:58:01 2 cones", "> 27:22:56 1 cone"]
  expect screen.press(up) == two and screen.press(up) == two
  expect screen.press("{down}bb") == two
}

test "a long logbook scrolls to keep the chosen trial in sight, and stops at its ends" {
  set_time_limit(120s)
  var screen = Screen(2)
  visited = screen.app.game.town
  for road in 0..visited.opening.roads.size {
    screen.try_cones([names.road(visited, road)])
    _ = screen.press("r")
  }

  totals = screen.app.game.logbook.trials.map(trial => trial.seconds).sorted()
  expect totals.size == 21
  _ = screen.press("b")
  var chosen = 0
  for key in ("j".repeat(23) + "k".repeat(23)).chars {
    chosen = if key == 'j' { min(chosen + 1, 20) } else { max(chosen - 1, 0) }
    whole = List.filled_by(21, rank => {
      "{if rank == chosen { "> " } else { "" }}{names.exact_hours(totals[rank])} 1 cone"
    })

    text = screen.press("{key}")
    listed = trials_listed(text)
    first = chosen - (listed.find(whole[chosen]) else panic("the chosen trial isn't shown"))
    expect listed == whole[first..first + 16] and text.contains("Logbook  {chosen + 1} of 21")
  }
}

test "each town has a logbook of its own" {
  var screen = Screen(2)
  screen.try_cones(["Malt Avenue"])
  expect screen.press("nb").contains("The logbook is empty.")
  _ = screen.press("b")
  screen.try_cones(["Cooper Alley"])
  expect trials_listed(screen.press("b")) == ["> 52:26:33 1 cone"]
  expect trials_listed(screen.press("bpb")) == ["> 33:55:05 1 cone"]
}

test "a trial that changes nothing is the same as on arrival, with nobody slower" {
  var screen = Screen(8)
  expect screen.press_at(unused_road(screen.app.game), " b")
    .contains("☆☆☆  The same as on arrival, with no driver slower.")
}

test "the same cones and total can leave different drivers slower, by how she got there" {
  (first, second, delays, told) = each(
    ("Eel Lane", "Drovers Alley", "3 14", "with 2 drivers slower."),
    ("Drovers Alley", "Eel Lane", "23", "with 1 driver slower."),
  )

  var screen = Screen(4)
  screen.try_cones([first, second, "Drovers Alley"])
  game = screen.app.game
  changes =
    List.filled_by(60, i => game.traffic.journey_seconds(i) - game.town.opening.journey_seconds(i))
  expect changes.filter(change => change > 0).map(delay => "{delay}").join(" ") == delays
  expect screen.press("bjj").contains("0:22:47 better than on arrival, {told}")
}

test "no time passes in the logbook, other keys do nothing, and closing it changes nothing" {
  var screen = Screen()
  _ = screen.press("{to_shortcut}  {each("w", "t")}")
  before = screen.app.game
  opened = screen.press("b")
  expect screen.press("hl\x1b[C\x1b[D .wamtrnp?x\t") == opened and screen.watch() == opened
  expect screen.press(each("b", "\x1b")).contains("Shifting") and screen.app.game == before

  _ = screen.press("bq")
  expect screen.session.has_quit()
}

test "she goes back to a trial's best traffic, and not to what its cones give now" {
  var screen = Screen(4)
  screen.try_cones(["Eel Lane"])
  expect screen.press("b").contains("☆☆☆  0:03:33 worse than on arrival, with 20 drivers slower.")
  _ = screen.press("b")
  screen.try_cones(["Drovers Alley", "Drovers Alley"])
  expect screen.press("bj").contains("☆☆☆  0:22:47 better than on arrival, with 2 drivers slower.")

  _ = screen.press("br")
  screen.try_cones(["Eel Lane"])
  expect screen.press("").contains("Now           29h 47m")
  expect trials_listed(screen.press("bj")) == ["24:58:01 2 cones", "> 29:20:49 1 cone"]
  text = screen.press("\r")
  expect text.contains("Now           29h 20m") and text.contains("Settled           ★★★")
  expect text.contains("You have gone back to your trial of 29:20:49.")
}

test "after going back she's where she was, and counts the trial's cars" {
  var screen = Screen(4)
  screen.try_cones(["Drovers Alley", "Eel Lane"])
  elms = screen.app.game.town.commutes[0].home
  spot = walk.spot_of(elms)
  sides = screen.app.game.traffic.roads.filter(road => can_see(spot, road))
  for (keys, counts) in [("r", "3 23"), ("b\r", "9 29")] {
    map = ShownMap(screen.press(keys), spot)
    expect screen.app.game.spot == spot
    expect sides.map(road => map.count_beside(road)).join(" ") == counts
  }

  text = screen.press("")
  expect text.contains("▲ ▲ ▲ ▲ · ·") and text.contains("Now           24h 58m")
  expect text.contains("Settled")
}

test "in every town, each trial's roads are named and marked, and going back closes just those" {
  set_time_limit(120s)
  number = each(1..=blueprints.size)
  var screen = Screen(number)
  visited = screen.app.game.town
  closures = worst_closures(number)
  for road in closures { screen.try_cones([names.road(visited, road)]) }

  for rank in 0..closures.size {
    text = screen.press("b{"j".repeat(rank)}")
    expect screen.press("\r").contains("Settled")
    game = screen.app.game
    total = names.exact_hours(game.traffic.total_seconds())
    expect trials_listed(text)[rank].starts_with("> {total} {game.traffic.closed.size} cone")

    map = ShownMap(text, game.spot)
    sentence = text.lines()[21..23].map(line => line.trim()).join(" ")
    for index, road in game.traffic.roads {
      cells = map.cells_of(road)
      ends = [cells[0], cells[cells.size - 1]]
      is_closed = game.traffic.closed.has(index)
      expect ends.has('▲') == is_closed
      expect sentence.contains(names.road(visited, index)) == is_closed
    }
  }
}
