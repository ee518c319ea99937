// Builds a town from its blueprint, and tests its closures on the same traffic that she will meet.
import ./atlas { Blueprint, blueprints }
import ./drawing { Drawing }
import ./traffic { Journey, Traffic, journey_time }

const driver_count = 60

// Towns are numbered from 1, as the player sees them.
pub type TownNumber = Int where 1 <= it <= blueprints.size, "must be from 1 to 8"

pub type Flaw = shortcut_spares_someone | closure_is_no_help

pub type Town {
  pub readonly name: Text,
  pub readonly commutes: List<Journey>,
  // The settled jam that she finds on arriving.
  pub readonly opening: Traffic,
  // What each driver's journey took before the shortcut opened.
  pub readonly seconds_before: List<Int>,
  // Roads to close in this order, with a wait after each. The first is the shortcut, which helps by
  // itself.
  pub readonly closures: List<Size>,
  // The total travel time that those closures gave.
  pub readonly best_seconds: Int,
  // At least one of them was tested by itself, and didn't help.
  pub readonly some_only_help_together: Bool,
}
  claim @opening.snapshot().is_everyone_content() and @opening.closed.is_empty()
  // The survey checks these two, so there's no way to make a town that skips it.
  claim @seconds_before.size == @opening.drivers.size and every driver, before in @seconds_before {
    before < journey_time(@opening.roads, @opening.drivers, driver)
  }
  claim @best_seconds < @opening.total_time()

pub fn load(number: TownNumber) -> Town {
  claim terminates

  survey(blueprints[number - 1]) catch _ { panic("town {number} fails its survey") }
}

// Lives through the town's history, and fails unless it's as the story says.
fn survey(blueprint: Blueprint) -> Town {
  drawing = Drawing(blueprint.drawing)
  closures = blueprint.closures.map(letters => drawing.road_between(letters))
  commutes = blueprint.commutes.map(letters => {
    (home, work) = drawing.pair(letters)
    Journey { home, work }
  })

  var opening =
    Traffic(drawing.roads, List.filled_by(driver_count, i => commutes[i % commutes.size]))
  opening.close(closures[0])
  opening.settle()
  seconds_before = List.filled_by(driver_count, driver => opening.journey_seconds(driver))

  opening.reopen(closures[0])
  opening.settle()
  for driver, before in seconds_before {
    if opening.journey_seconds(driver) <= before { fail Flaw.shortcut_spares_someone }
  }

  if not helps_by_itself(opening, closures[0]) { fail Flaw.closure_is_no_help }
  best_seconds = total_after(opening, closures)
  if best_seconds >= opening.total_seconds() { fail Flaw.closure_is_no_help }

  some_only_help_together = closures[1..].any(road => not helps_by_itself(opening, road))
  Town {
    name: blueprint.name,
    commutes,
    opening,
    seconds_before,
    closures,
    best_seconds,
    some_only_help_together,
  }
}

fn helps_by_itself(opening: Traffic, road: Size) -> Bool {
  total_after(opening, [road]) < opening.total_seconds()
}

// The total travel time once these roads have been closed in turn, with a wait after each.
fn total_after(take traffic: Traffic, closures: [Size]) -> Int {
  for road in closures {
    traffic.close(road)
    traffic.settle()
  }

  traffic.total_seconds()
}
