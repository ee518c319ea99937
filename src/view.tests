// The pages, the window, and the keys that have no file of tests of their own.
import random
import ./atlas { blueprints }
import ./on_screen { Screen, screen_after, to_shortcut }
import ./screen_reading { ShownMap }

test "the game opens on its story, where keys don't reach the town" {
  var screen = Screen { ..Screen(), app: App(1) }
  expect screen.press("lln").contains("The Woman with Cones")
  expect screen.press(each("\r", " ", "?")) == screen_after("")
  expect screen.press("?").contains("The Woman with Cones")
  _ = screen.press("q")
  expect screen.session.has_quit()
}

test "b is on the help page and in the key reminder" {
  expect screen_after("").contains(each("b logbook", "q quit"))
  expect screen_after("?").contains(each("b             read your logbook", "Press Enter"))
}

test "m is on the help page, and crowds nothing out" {
  expect screen_after("?").contains(
    each(
      "m             move your latest cone",
      "show this page, or quit",
      "@ you",
      "are jammed.",
      "Press Enter",
    )
  )
}

test "the legend gives each kind of road's time" {
  expect screen_after("")
    .contains("┄┄ alley 0:30+1s  ── lane 0:20+10s  ━━ street 3:20+4s  ══ avenue 9:00+1s a car")
}

test "the warning of a failed save is on every page, and hides nothing" {
  var screen = Screen(8)
  before = screen.press(each("", "b", "?"))
  screen.app.has_save_failed = true
  (start, some(rest)) =
    screen.press("").cut_text("The game couldn't be saved") else panic("no warning")
  expect "{start}{rest}".words().list() == before.words().list()
}

test "a window that's too small says so" {
  var screen = Screen()
  screen.session.resize(each((79, 24), (80, 23)))
  expect screen.press("").contains("at least 80 by 24")
}

test "keys work while the window is too small, and a larger one has the game in its center" {
  var screen = Screen()
  screen.session.resize((79, 24))
  expect screen.press("llllljjjjjj ").contains("Make the window at least 80 by 24")
  screen.session.resize((100, 30))
  heading = screen.press("").lines()[3]
  expect heading.starts_with("{" ".repeat(11)}Little Wending")
  expect heading.trim_end().ends_with("★ 3 of 24")
}

test "arrows walk as the letters do" {
  expect screen_after("\x1b[C\x1b[C\x1b[D") == screen_after("l")
  expect screen_after("\x1b[B\x1b[B\x1b[A") == screen_after("j")
  expect screen_after("l") != screen_after("j")
}

test "a turn near a corner takes her a step toward it, if a road goes that way from there" {
  var screen = Screen()
  elms = screen.app.game.spot
  expect screen.press("llj").contains("Abbey Lane has")
  expect screen.press("j").contains("At a junction") and screen.app.game.spot == elms
  expect screen.press("j").contains("Baker Alley has")

  before = screen.press("rllllljjjjjj  ")
  expect before.contains("Jubilee Alley is open again") and before.contains("Now           30h 34m")
  expect screen.press("h") == before
  expect screen.press("l").contains(each("At a junction", "Now           30h 36m"))
}

test "w waits until the traffic has settled" {
  var screen = Screen()
  expect screen.press("{to_shortcut}  ").contains("Shifting")
  expect screen.watch().contains("Shifting")
  _ = screen.press("w")
  expect screen.watch().contains("Settled") and not screen.app.is_waiting
  expect screen.press("").contains("5h 57m worse")
}

test "another key ends a wait" {
  var screen = Screen()
  _ = screen.press("{to_shortcut}  wk")
  expect screen.watch().contains("Shifting")
}

test "n and p go round the towns, and each stays as she left it" {
  expect screen_after("n").contains("town 2 of 8") and screen_after("p").contains("town 8 of 8")
  expect screen_after("{to_shortcut} n").contains("★ 3 of 24")
  expect screen_after("{to_shortcut} {each("np", "nnnnnnnn")}") == screen_after("{to_shortcut} ")
}

test "r starts the town over, and she keeps her stars" {
  expect screen_after("{to_shortcut} r")
    .contains(each("Now           36h 31m", "▲ ▲ ▲ ▲ ▲ ▲", "★ 3 of 24"))
}

test "restarting forgets her tips" {
  var screen = Screen(3)
  map = ShownMap(screen.press("ttt"), screen.app.game.spot)
  expect screen.app.game.traffic.roads.count(road => map.cells_of(road).has('×')) == 2
  expect screen.press("r").count("×") == 0
  expect screen.press("t").contains("I met the target with 2 cones.")
}

test "the whole game can be won from the keyboard, by following the tips" {
  set_time_limit(120s)
  var screen = Screen()
  for _ in blueprints {
    _ = screen.press("ttttttt")
    for road in copy screen.app.game.tipped_roads() {
      expect screen.press_at(road, " ").contains("You close")
    }

    _ = screen.press("w")
    expect screen.watch().contains("On target!")
    _ = screen.press("n")
  }

  expect screen.press("").contains("Every town is moving!")
}

test "whatever she does, she's on the map and the news fits its two lines" (seed: u32) {
  var rng = random.new(seed)
  var screen = Screen(rng.between(1, blueprints.size))
  keys = ["hhh", "jjj", "kkk", "lll", "h", "j", " ", " ", "m", "a", "a", "t", "w", "."]
  for _ in 0..15 {
    expect screen.press(keys[rng.below(keys.size)]).count("@") == 1
    expect tui.wrap([tui.Run { text: words.news(screen.app.game) }], layout.columns - 2).size <= 2
  }
}
