// 0 - 1
//     |
//     7
const bend: List<Road> = [
  Road { from: 0, to: 1, kind: :lane },
  Road { from: 1, to: 7, kind: :lane },
]

fn after_walking(directions: [Direction]) -> Spot {
  var spot = spot_of(0)
  for direction in directions { spot = spot.step(direction, bend) else spot }
  spot
}

test "five steps lead from one junction to the next" {
  expect after_walking(List.filled(each(1..5), Direction.east)).road(bend) == 0
  expect after_walking(List.filled(5, Direction.east)) == spot_of(1)
  expect spot_of(1).road(bend) is none
}

test "she can't leave the road" {
  expect spot_of(0).step(each(:north, :south, :west), bend) is none
  expect Spot { x: 2, y: 0 }.step(each(:north, :south), bend) is none
}

test "turning early takes her round the corner" {
  expect after_walking([:east, :east, :east, :south, :south, :south]) == Spot { x: 5, y: 1 }
}

test "any walk ends on a road or a junction" (directions: List<Direction>) {
  spot = after_walking(directions)
  expect spot.road(bend) is not none or [spot_of(0), spot_of(1), spot_of(7)].has(spot)
}
