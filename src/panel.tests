// The figures beside the map, read back off the screen.
import ./app { App }
import ./atlas { blueprints }
import ./on_screen { Screen, screen_after, to_shortcut }
import ./playing { worst_closures }
import ./screen_reading { beside_map, words_after }

test "the panel shows the totals, the cones and each commute" {
  expect screen_after("").contains(
    each(
      "On arrival    36h 31m",
      "Now           36h 31m",
      "Settled           ☆☆☆",
      "▲ ▲ ▲ ▲ ▲ ▲",
      "Elms→Mill 30:34 36:31",
    )
  )
}

test "the example in README.md wins the first town, and the panel reads as it's shown there" {
  var screen = Screen { ..Screen(), app: App(1) }
  rows = screen.press("\rllllljjjjjj ").lines()[2..8]
  expect rows.map(row => beside_map(row)) == [
    "Total travel time",
    "On arrival    36h 31m",
    "Now           30h 34m",
    "Target        31h 10m",
    "█████████████████████",
    "Settled           ★★★",
  ]
}

fn bar(filled: Size) -> Text { "█".repeat(filled) + "░".repeat(21 - filled) }

fn bar_shown(text: Str) -> Text {
  text.char_list().filter(cell => cell is '█' | '░').map(cell => "{cell}").join("")
}

test "the progress bar is empty until the total is lower than on arrival, and full at the target" {
  var screen = Screen()
  expect bar_shown(screen.press("")) == bar(0)
  screen.try_cones(["Baker Alley"])
  worse = screen.press("")
  expect worse.contains("Now           39h 20m") and bar_shown(worse) == bar(0)
  expect bar_shown(screen.press("rllllljjjjjj ")) == bar(21)
}

test "the progress bar shows how much of the way to the target she has come" {
  var screen = Screen(3)
  screen.try_cones(["Dyers Alley"])
  text = screen.press("")
  expect text.contains("Now           51h 39m") and bar_shown(text) == bar(12)
}

// Reads every figure off the panel, and compares it with the traffic.
fn check_panel(text: Str, game: Game) {
  for (label, seconds) in [
    ("On arrival", game.town.opening.total_seconds()),
    ("Now", game.traffic.total_seconds()),
    ("Target", score.target_seconds(game.town, 3)),
  ] {
    expect words_after(text, label).join(" ") == names.hours(seconds)
  }

  for commute in game.town.commutes {
    drivers = List.filled_by(60, i => i).filter(i => game.traffic.drivers[i].journey == commute)
    once = drivers.sum(i => game.town.seconds_before[i]) / drivers.size
    now = drivers.sum(i => game.traffic.journey_seconds(i)) / drivers.size
    label = "{names.home(game.town, commute.home)}→{names.workplace(game.town, commute.work)}"
    expect words_after(text, label) == [names.minutes(once), names.minutes(now)]
  }
}

test "every figure on the panel reads right in every town, from her arrival to its worst jam" {
  set_time_limit(120s)
  number = each(1..=blueprints.size)
  var screen = Screen(number)
  check_panel(screen.press(""), screen.app.game)
  for road in worst_closures(number) {
    text = screen.press_at(road, " ")
    expect text.contains("You close")
    check_panel(text, screen.app.game)
  }
}

test "a commute of over 100 minutes doesn't run into the time beside it" {
  var screen = Screen(3)
  for road in [0, 4, 10, 13, 14, 22] { expect screen.press_at(road, " ").contains("You close") }

  row = screen.press("").lines().first_where(line => line.contains("Elms→Mill"))
    else panic("the commute is listed")
  expect row.cut_text("Elms→Mill").1?.words().count() == 2
}
