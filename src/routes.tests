// 0 - 1
// |   |
// 6 - 7
const square: List<Road> = [
  Road { from: 0, to: 1, kind: :lane },
  Road { from: 0, to: 6, kind: :lane },
  Road { from: 1, to: 7, kind: :lane },
  Road { from: 6, to: 7, kind: :lane },
]

test "the long way round is taken when it's quicker, against the way the roads are listed" {
  route = Route { junctions: [1, 7, 6, 0], roads: [2, 3, 1] }
  expect quickest(square, [], [10, 2, 3, 4], 1, 0) == Trip { route, seconds: 9 }
}

test "a closed road is avoided" {
  expect quickest(square, [3], [10, 2, 3, 4], 1, 0)?.seconds == 10
}

test "there's no route between junctions that closures have parted" {
  expect quickest(square, [0, 3], [10, 2, 3, 4], 1, 0) is none
}
