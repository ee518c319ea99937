import ./score

fn each_town() -> Town { load(each(1..=blueprints.size)) }

// In thousandths of the opening total.
fn Town.saving(self, seconds: Int) -> Int { 1000 - seconds * 1000 / @opening.total_seconds() }

test "every town opens settled, with no cones, and every commute longer than it was" {
  town = each_town()
  expect town.opening.is_settled() and town.opening.closed.is_empty()
  expect town.seconds_before.size == 60 and town.opening.roads[town.closures[0]].kind is :alley
  for driver, before in town.seconds_before {
    expect town.opening.journey_seconds(driver) >= before + 30
  }
}

test "closing the shortcut saves at least 5%, and all the closures at least 13%" {
  town = each_town()
  expect town.saving(total_after(town.opening, town.closures[..1])) >= 50
  expect town.saving(town.best_seconds) >= 130
}

test "leaving out any one of the surveyor's closures loses at least 2.5%" {
  town = each_town()
  for road in town.closures {
    without = total_after(town.opening, town.closures.filter(other => other != road))
    expect town.saving(town.best_seconds) - town.saving(without) >= 25
  }
}

test "the surveyor lists more and more closures, up to six" {
  expect blueprints.map(blueprint => blueprint.closures.size) == [1, 1, 2, 2, 3, 4, 5, 6]
}

test "towns 5 and 8 can be won with fewer cones than the surveyor used" {
  (number, letters) = each((5, "jp lr"), (8, "hn gm ms"))
  town = load(number)
  drawing = Drawing(blueprints[number - 1].drawing)
  closures = letters.words().map(ends => drawing.road_between(ends))
  expect closures.size < town.closures.size
  expect score.stars(town, total_after(town.opening, closures)) == 3
}

test "a town whose shortcut does no harm fails its survey" {
  expect survey(Blueprint { ..blueprints[0], closures: ["jk"] }) fails Flaw.shortcut_spares_someone
}

test "a town whose closures make things worse fails its survey" {
  expect survey(Blueprint { ..blueprints[0], closures: ["fj", "kl"] }) fails Flaw.closure_is_no_help
}
