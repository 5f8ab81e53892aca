const ranges = [Range { least: 10, most: 100 }, Range { least: 5, most: 8 }]
const center: Shape = [50, 8]

fn unexplored(unit: Length) -> Neighborhood { Neighborhood { center, ranges, unit, tried: Set() } }

test "a nudge changes one dimension" {
  expect nudged(center, 1, 0, 7) == [43, 8]
  expect nudged(center, 1, 1, 7) == [57, 8]
  expect nudged(center, 1, 2, 1) == [50, 7]
}

test "a step stops at the end of its range" {
  expect unexplored(unit: 1).untried_distance(0, 20) == 20
  expect unexplored(unit: 1).untried_distance(2, 20) == 3
  expect unexplored(unit: 1).untried_distance(3, 20) is none
}

test "a nudge goes in whole units, and stops at the last one in its range" {
  expect nudged(center, 2, 0, 7) == [36, 8] and nudged(center, 2, 1, 7) == [64, 8]
  expect unexplored(unit: 2).untried_distance(2, 20) == 1
  expect unexplored(unit: 4).untried_distance(1, 20) == 12
  expect unexplored(unit: 4).untried_distance(2, 20) is none
}

test "a step is halved until it reaches a new shape" {
  var nearby = unexplored(unit: 1)
  for expected in [20, 10, 5, 2, 1] {
    expect nearby.untried_distance(1, 20) == expected
    nearby.tried.add([50 + expected, 8])
  }

  expect nearby.untried_distance(1, 20) is none
}
