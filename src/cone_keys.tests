// Space and `m`, from the keyboard.
import ./atlas { blueprints }
import ./drawing { Drawing }
import ./names
import ./on_screen { Screen, screen_after, to_shortcut }
import ./playing { keys_to, road_named }
import ./screen_reading { trials_listed }

fn Screen.closed_roads(self) -> List<Text> {
  @app.game.traffic.closed.map(road => names.road(@app.game.town, road))
}

fn Screen.settled_total(edit self) -> Text {
  _ = @stand_until_settled()
  names.exact_hours(@app.game.traffic.total_seconds())
}

test "Space sets a cone down, and picks it up" {
  expect screen_after("{to_shortcut} ").contains("You close Jubilee Alley")
  expect screen_after("{to_shortcut}  ").contains("Jubilee Alley is open again")
}

test "a cone that would cut someone off is refused, with the reason" {
  expect screen_after("l hj ").contains("no way from the Elms to the Mill")
}

test "a refusal names the commute that would be cut off, where there are several" {
  // In the third town, two roads lead to the Dock.
  var screen = Screen(3)
  drawing = Drawing(blueprints[2].drawing)
  _ = screen.press_at(drawing.road_between("mr"), " ")
  expect screen.press_at(drawing.road_between("rs"), " ")
    .contains("no way from the Oaks to the Dock.")
}

test "with all six cones out, she's told to pick one up" {
  var screen = Screen(8)
  for road in copy screen.app.game.town.closures { _ = screen.press_at(road, " ") }

  expect screen.press_at(0, " ").contains("All six cones are out")
  expect screen.press("").contains("Cones     · · · · · ·")
}

test "with all six cones out, Space is refused and suggests m, which works" {
  set_time_limit(120s)
  var screen = Screen(8)
  screen.try_cones([
    "Nettle Alley", "Union Lane", "Cooper Alley", "Eel Alley", "Salt Lane", "Drovers Lane",
  ])
  expect screen.settled_total() == "25:30:00"
  expect screen.press_on("Lark Street", " ")
    .contains("All six cones are out. Go back and pick one up, or press m to move the latest.")

  text = screen.press("m")
  expect text.contains("from Drovers Lane to Lark Street")
    and text.contains("Cones     · · · · · ·")
  expect screen.stand_until_settled() == 1 and screen.settled_total() == "25:32:27"
}

test "m moves her cone from where she stands, and she's told of both roads" {
  var screen = Screen()
  screen.try_cones(["Baker Alley"])
  text = screen.press_on("Jubilee Alley", "m")
  expect text.contains("You move a cone from Baker Alley to Jubilee Alley, and turn back 50 cars.")
  expect text.contains("Settled           ★★★") and text.contains("▲ ▲ ▲ ▲ ▲ ·")

  listing = screen.press("b")
  expect trials_listed(listing) == ["> 30:34:31 1 cone", "39:20:44 1 cone"]
  expect listing.contains("Closed: Jubilee Alley.")
  expect screen.press("j").contains("Closed: Baker Alley.")
  _ = screen.press("b")
  expect screen.press_on("Baker Alley", "").contains("Baker Alley has 30 cars")
}

test "after m, the stars and the verdict wait for the traffic to settle" {
  var screen = Screen()
  screen.try_cones(["Abbey Lane"])
  text = screen.press_on("Jubilee Alley", "m")
  expect text.contains("turn back 5 cars.") and text.contains("Now           38h 36m")
  expect text.contains("Shifting…         ☆☆☆") and not text.contains("has settled")
  expect screen.stand_until_settled() == 7
  expect screen.press("").contains(each("Now           30h 34m", "has settled, 9h 54m better."))
}

test "m enters no trial for the cones that stay behind" {
  var screen = Screen(2)
  _ = screen.press_on("Ferry Alley", " ")
  expect keys_to(screen.app.game, road_named(screen.app.game, "Hatter Street")).size == 7
  screen.try_cones(["Hatter Street"])
  _ = screen.press_on("Rope Street", "m")
  _ = screen.stand_until_settled()
  expect screen.press("").contains("much as it was. On target! Press n for the next town.")

  listing = screen.press("b")
  expect trials_listed(listing) == ["> 28:40:14 2 cones", "28:40:14 2 cones"]
  expect listing.contains("Closed: Ferry Alley, Hatter Street.")
  expect screen.press("j").contains("Closed: Ferry Alley, Rope Street.")
}

test "m takes the latest of the cones still out, and then the one that it has just moved" {
  var screen = Screen(4)
  screen.try_cones(["Drovers Alley", "Hop Avenue", "Bell Avenue", "Bell Avenue"])
  expect screen.press_on("Quarry Street", "m").contains("from Hop Avenue to Quarry Street")
  expect screen.settled_total() == "27:21:56"
  expect screen.closed_roads() == ["Drovers Alley", "Quarry Street"]

  expect screen.press_on("Eel Lane", "m")
    .contains("from Quarry Street to Eel Lane, and turn back 12 cars.")
  expect screen.settled_total() == "24:58:01"
  expect screen.closed_roads() == ["Drovers Alley", "Eel Lane"]
}

test "m says why it's refused, and does nothing in the logbook or on the help page" {
  var screen = Screen()
  expect screen.press("m").contains("No cone is out")
  screen.try_cones(["Baker Alley"])
  expect screen.press("m").contains("This road is already closed.")
  expect screen.press("km").contains("Step onto a road first.")

  expect screen.press_on("Abbey Lane", "").contains("Abbey Lane has")
  before = screen.app.game
  for key in ["b", "?"] {
    page = screen.press(key)
    expect screen.press("m") == page
    text = screen.press(key)
    expect text.contains("Now           39h 20m") and text.contains("Settled")
  }

  expect screen.app.game == before and screen.closed_roads() == ["Baker Alley"]
}

test "m is refused where it would cut someone off, and the cone stays the latest" {
  var screen = Screen()
  screen.try_cones(["Abbey Lane", "Jubilee Alley"])
  expect screen.press_on("Baker Alley", "m").contains("no way from the Elms to the Mill")
  expect screen.closed_roads() == ["Abbey Lane", "Jubilee Alley"]
}
