// The sentences under the map.
import ./game { Game }
import ./logbook { Trial }
import ./names { minutes }
import ./score
import ./town { Town }
import ./traffic { Journey }

// Where she is, and how the road's time comes from its count.
pub fn whereabouts(game: Game) -> Text {
  index = game.road() else return "At a junction, you count the cars on each road that meets here."
  name = names.road(game.town, index)
  if game.traffic.closed.has(index) { return "{name} is closed." }

  kind = game.traffic.roads[index].kind
  cars = game.traffic.cars_on(index)
  sum = "{minutes(kind.seconds_when_empty)} + {cars} × {kind.seconds_per_car}s"
  time = minutes(game.traffic.road_seconds(index))
  "{name} has {cars.with_noun("car", "cars")}, so it takes {sum} = {time}."
}

pub fn news(game: Game) -> Text {
  town = game.town
  match game.news {
    :nothing => outlook(game)
    :arrived => "Since the new shortcut opened, every commute in {town.name} has become longer. "
      + "Which roads would they be better off without?"
    :closed(road, diverted) => {
      cars = diverted.with_noun("car", "cars")
      "You close {names.road(town, road)}, and turn back {cars}.\n{outlook(game)}"
    }
    :reopened(road) =>
      "You pick up the cone. {names.road(town, road)} is open again.\n{outlook(game)}"
    :moved(from, to, diverted) => {
      roads = "from {names.road(town, from)} to {names.road(town, to)}"
      cars = diverted.with_noun("car", "cars")
      "You move a cone {roads}, and turn back {cars}.\n{outlook(game)}"
    }
    :asked(driver) => answer(game, driver)
    :nobody_to_ask => "There are no cars here, and nobody to ask."
    :tip => tip(game)
    :needs_a_road => "This is a junction. Step onto a road first."
    :no_cones_left =>
      "All six cones are out. Go back and pick one up, or press m to move the latest."
    :no_cone_out => "No cone is out in this town, so there's none to move."
    :already_closed => "This road is already closed."
    :would_cut_off(journey) => "You can't close this one. There'd be no way {trip(town, journey)}."
    :went_back => {
      total = names.exact_hours(game.traffic.total_seconds())
      "You have gone back to your trial of {total}.\nThe cones and the drivers are as they were then."
    }
  }
}

fn trip(town: Town, journey: Journey) -> Text {
  "from the {names.home(town, journey.home)} to the {names.workplace(town, journey.work)}"
}

// What a stopped driver says. It's kept up to date for as long as his route is shown.
fn answer(game: Game, index: Size) -> Text {
  town = game.town
  driver = game.traffic.drivers[index]
  way = if driver.route.roads.has(town.closures[0]) {
    "by the new shortcut"
  } else {
    "not by the shortcut"
  }

  now = minutes(game.traffic.journey_seconds(index))
  once = minutes(town.seconds_before[index])
  company = match game.traffic.drivers.count(other => other == driver) {
    1 => "Nobody else goes my way."
    sharing => "{sharing} of us go this way."
  }

  "{names.driver(index)}: “I'm going {trip(town, driver.journey)}, {way}.\n"
    + "{company} It takes {now}. Before the shortcut it was {once}.”"
}

fn tip(game: Game) -> Text {
  count = game.town.closures.size
  tipped = game.tipped_roads()
  road = tipped.last() else {
    together = if game.town.some_only_help_together { " Some only help together." } else { "" }
    cones = count.with_noun("cone", "cones")
    return "The surveyor: “I met the target with {cones}.{together}”\nPress t again to hear where."
  }

  name = names.road(game.town, road)
  "The surveyor: “Cone {tipped.size} of {count} went on {name}.” You mark it with a ×."
}

// What has come of her latest change of cones.
fn outlook(game: Game) -> Text {
  if not game.is_settled {
    return "Drivers are still trying new routes. Walk on, or press w to wait for them."
  }

  baseline = game.baseline_seconds else return ""
  total = game.traffic.total_seconds()

  // This goes by whole minutes, so that it agrees with the totals on the panel.
  change = total / 60 - baseline / 60
  amount = names.hours(change.abs() * 60)
  verdict = if change == 0 {
    "much as it was"
  } else if change < 0 {
    "{amount} better"
  } else {
    "{amount} worse"
  }

  praise = if score.stars(game.town, total) == score.max_stars {
    " On target! Press n for the next town."
  } else {
    ""
  }

  "The traffic has settled, {verdict}.{praise}"
}

pub const empty_logbook = "The logbook is empty."
pub const how_to_enter_a_trial = "Set a cone down and let the traffic settle, and that's a trial."

// How a trial compares with the town as she found it.
pub fn verdict_on(town: Town, trial: Trial) -> Text {
  change = trial.seconds - town.opening.total_seconds()
  difference = if change == 0 {
    "The same as"
  } else {
    "{names.exact_hours(change.abs())} {if change < 0 { "better" } else { "worse" }} than"
  }

  slower = trial.drivers_slower_than(town.opening)
  drivers = if slower == 0 { "no driver" } else { slower.with_noun("driver", "drivers") }
  stars = names.stars(score.stars(town, trial.seconds))
  "{stars}  {difference} on arrival, with {drivers} slower."
}

pub fn closures_in(town: Town, trial: Trial) -> Text {
  "Closed: {trial.traffic.closed.map(road => names.road(town, road)).join(", ")}."
}
