const ranges = [Range { least: 10, most: 100 }, Range { least: 5, most: 8 }]
const center: Shape = [50, 8]

test "a nudge changes one dimension" {
  expect nudged(center, 1, 0, 7) == [43, 8]
  expect nudged(center, 1, 1, 7) == [57, 8]
  expect nudged(center, 1, 2, 1) == [50, 7]
}

test "a step stops at the end of its range" {
  expect untried_distance(center, ranges, 1, 0, 20, Set()) == 20
  expect untried_distance(center, ranges, 1, 2, 20, Set()) == 3
  expect untried_distance(center, ranges, 1, 3, 20, Set()) is none
}

test "a nudge goes in whole units, and stops at the last one in its range" {
  expect nudged(center, 2, 0, 7) == [36, 8] and nudged(center, 2, 1, 7) == [64, 8]
  expect untried_distance(center, ranges, 2, 2, 20, Set()) == 1
  expect untried_distance(center, ranges, 4, 1, 20, Set()) == 12
  expect untried_distance(center, ranges, 4, 2, 20, Set()) is none
}

test "a step is halved until it reaches a new shape" {
  var tried = Set<Shape>()
  for expected in [20, 10, 5, 2, 1] {
    expect untried_distance(center, ranges, 1, 1, 20, tried) == expected
    tried.add([50 + expected, 8])
  }

  expect untried_distance(center, ranges, 1, 1, 20, tried) is none
}
