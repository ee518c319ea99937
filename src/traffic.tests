import random
import ./roads { Kind }

// Braess's network. The lanes and the alley, road 4, make a zigzag from 0 to 7.
const diamond: List<Road> = [
  Road { from: 0, to: 1, kind: :lane },
  Road { from: 1, to: 7, kind: :avenue },
  Road { from: 0, to: 6, kind: :avenue },
  Road { from: 6, to: 7, kind: :lane },
  Road { from: 1, to: 6, kind: :alley },
]

fn commuters(count: Size) -> List<Journey> { List.filled(count, Journey { home: 0, work: 7 }) }

fn settled(roads: [Road], journeys: [Journey]) -> Traffic {
  var traffic = Traffic.new(roads, journeys)
  traffic.settle()
  traffic
}

// A three by two grid of random roads, with random journeys across it.
fn random_traffic(seed: u32) -> Traffic {
  var rng = random.new(seed)
  junctions: List<Junction> = [0, 1, 2, 6, 7, 8]
  ends: List<(Junction, Junction)> = [(0, 1), (1, 2), (6, 7), (7, 8), (0, 6), (1, 7), (2, 8)]
  var roads = List<Road>(), journeys = List<Journey>()
  for (from, to) in ends { roads.push(Road { from, to, kind: Kind.all[rng.below(4)] }) }

  for _ in 0..rng.below(60) {
    journeys.push(Journey { home: junctions[rng.below(2)], work: junctions[rng.below(6)] })
  }

  Traffic.new(roads, journeys)
}

// Rosenthal's potential.
fn Traffic.potential(self) -> Int {
  var total = 0
  for index, road in @roads {
    for cars in 1..=@cars_on(index) { total += road.seconds(cars) }
  }

  total
}

test "without the alley, drivers split evenly between the two ways" {
  traffic = settled(diamond[..4], commuters(60))
  expect traffic.cars_on(each(0..4)) == 30
  expect traffic.journey_seconds(0) == 320 + 570 and traffic.total_seconds() == 60 * 890
}

test "the alley makes every journey longer" {
  traffic = settled(diamond, commuters(60))
  for driver in 0..60 { expect traffic.journey_seconds(driver) > 1000 }
}

test "a driver counts his own car, and doesn't move for a tie" {
  twins: List<Road> = [Road { from: 0, to: 7, kind: :lane }, Road { from: 0, to: 7, kind: :lane }]
  var traffic = Traffic.new(twins, commuters(3))
  expect traffic.road_seconds(0) == 40 and traffic.road_seconds(1) == 30
  before = traffic.drivers
  traffic.step()
  expect traffic.is_settled() and traffic.drivers == before
}

test "drivers reconsider four at a time, and start over at any change of cones" {
  var traffic = Traffic.new(List.filled(3, Road { from: 0, to: 7, kind: :lane }), commuters(30))
  for road in [1, 2] { traffic.close(road) }
  traffic.reopen(1)
  for moved in [4, 8] {
    traffic.step()
    for index, driver in traffic.drivers { expect driver.route.roads == [Int(index < moved)] }
  }

  traffic.reopen(2)
  traffic.step()
  expect traffic.cars_on(2) == 4 and traffic.drivers[..4].all(driver => driver.route.roads == [2])
}

test "cars are counted by the way they're going, and both ways slow a road" {
  traffic = settled(diamond[..1], [
    Journey { home: 1, work: 0 },
    Journey { home: 0, work: 1 },
    Journey { home: 1, work: 0 },
  ])
  expect traffic.cars_from(0, 0) == 1 and traffic.cars_from(0, 1) == 2
  expect traffic.road_seconds(0) == 50
}

test "a journey with no road is refused" {
  expect Traffic.new(diamond[..1], commuters(1)) fails CutOff { .. }
}

test "each change lowers the potential by what the driver saves, so traffic settles" (seed: u32) {
  var traffic = random_traffic(seed)
  for driver in 0..traffic.drivers.size {
    before = traffic
    traffic.reconsider(driver)
    saved = before.journey_seconds(driver) - traffic.journey_seconds(driver)
    expect before.potential() - traffic.potential() == saved
    expect saved > 0 or traffic.drivers == before.drivers
  }

  traffic.settle()
}

test "closing the alley undoes its harm, and opening it brings that back" {
  var traffic = settled(diamond, commuters(60))
  traffic.close(4)
  expect traffic.cars_on(4) == 0
  traffic.settle()
  expect traffic.total_seconds() == 60 * 890

  traffic.reopen(4)
  expect not traffic.is_settled()
  traffic.settle()
  expect traffic.total_seconds() > 60 * 1000
}

test "the last road to a workplace can't be closed" {
  var traffic = settled(diamond, commuters(60))
  traffic.close(1)
  before = traffic
  expect traffic.close(3) fails CutOff { journey: Journey { home: 0, work: 7 } }
  expect traffic == before
}

test "a refusal names the journey that's cut off, and not one that could go round" {
  spur = Road { from: 7, to: 8, kind: :lane }
  stranded = Journey { home: 0, work: 8 }
  var traffic = settled(diamond + [spur], commuters(3) + [stranded] + commuters(3))
  expect traffic.close(5) fails CutOff { journey: stranded }
}

test "diverted drivers go one at a time, so they don't all pile onto one road" {
  lane = Road { from: 0, to: 7, kind: :lane }
  var traffic = settled([Road { ..lane, kind: :alley }, lane, lane], commuters(10))
  traffic.close(0)
  expect traffic.cars_on(each(1, 2)) == 5
}

test "a seventh road can't be closed until a cone is picked up" {
  var traffic = settled(List.filled(8, Road { from: 0, to: 7, kind: :lane }), commuters(8))
  for road in 0..6 { traffic.close(road) }
  expect traffic.close(6) fails NoConesLeft {}
  traffic.reopen(2)
  traffic.close(6)
  expect traffic.closed == [0, 1, 3, 4, 5, 6]
}

test "a moved cone's drivers may take the road that it has left, and nobody else moves" {
  lane = Road { from: 0, to: 7, kind: :lane }
  var traffic = settled([Road { ..lane, kind: :alley }, lane, lane], commuters(10))
  traffic.close(0)
  traffic.move_cone(1)
  expect traffic.closed == [1] and traffic.cars_on(each(0, 2)) == 5
}

test "a cone can be moved to the only way to work, if that opens another" {
  var traffic = settled(diamond, commuters(60))
  traffic.close(1)
  traffic.move_cone(3)
  expect traffic.closed == [3] and traffic.cars_on(1) == 60
}

test "a move that would cut someone off leaves the cone, and whose turn it is, as they were" {
  spur = Road { from: 7, to: 8, kind: :lane }
  stranded = Journey { home: 0, work: 8 }
  var traffic = settled(diamond + [spur], commuters(6) + [stranded])
  traffic.close(4)
  traffic.step()
  before = traffic
  expect traffic.move_cone(5) fails CutOff { journey: stranded }
  expect traffic == before
}

test "with all six cones out, the latest can still be moved" {
  var traffic = settled(List.filled(8, Road { from: 0, to: 7, kind: :lane }), commuters(8))
  for road in [5, 0, 4, 1, 3, 2] { traffic.close(road) }
  traffic.move_cone(6)
  expect traffic.closed == [5, 0, 4, 1, 3, 6]
}

test "traffic settles around any cones, with no car on a closed road" (seed: u32, moves: [u8; 6]) {
  var traffic = random_traffic(seed)
  for move in moves {
    road = move % 7
    if traffic.closed.has(road) {
      traffic.reopen(road)
    } else {
      traffic.close(road) catch _ {}
    }

    traffic.step()
  }

  traffic.settle()
  for road in traffic.closed { expect traffic.cars_on(road) == 0 }
}

test "saved traffic is restored exactly, down to whose turn it is" (seed: u32, steps: u8) {
  opening = random_traffic(seed)
  var traffic = copy opening
  traffic.close(seed % 7)
  for _ in 0..steps % 8 { traffic.step() }
  expect opening.restored(traffic.saved()) == traffic
}

test "saved traffic is refused if a driver couldn't take his route" {
  var traffic = settled(diamond, commuters(3))
  traffic.close(4)
  var saved = traffic.saved()
  saved.routes[2] = each(
    Route { junctions: [0, 1, 6, 7], roads: [0, 4, 3] },  // on the closed road
    Route { junctions: [0, 1, 7], roads: [0, 3] },        // with a gap
    Route { junctions: [0, 1, 7], roads: [0, 5] },        // on no such road
    Route { junctions: [0, 1, 0, 1, 7], roads: [0, 0, 0, 1] },
    Route { junctions: [0, 1], roads: [0] },
    Route { junctions: [1, 7], roads: [1] },
    Route { junctions: [], roads: [] },
  )
  expect traffic.restored(saved) is none
}

test "saved traffic is refused if its cones, its drivers or its turn are impossible" {
  roads = diamond + List.filled(7, Road { from: 2, to: 3, kind: :lane })
  traffic = settled(roads, commuters(3))
  saved = traffic.saved()
  expect traffic.restored(SavedTraffic { ..saved, closed: [5, 6, 7, 8, 9, 10], turn: 2 })
    is not none
  broken = each(
    SavedTraffic { ..saved, closed: [5, 6, 7, 8, 9, 10, 11] },
    SavedTraffic { ..saved, closed: [5, 5] },
    SavedTraffic { ..saved, closed: [12] },
    SavedTraffic { ..saved, turn: 3 },
    SavedTraffic { ..saved, routes: saved.routes[..2] },
  )
  expect traffic.restored(broken) is none
}
