const limits = Limits { capacity: 50, tilt: 20 }
const just_enough = Measurement { glass: 30, capacity: 50, tilt: 20 }

test "a limit is met exactly at its value" {
  expect limits.verdict(just_enough) == :meets
  expect limits.verdict(Measurement { ..just_enough, capacity: 49.999 }) == :too_small
  expect limits.verdict(Measurement { ..just_enough, tilt: 19.99 }) == :tips
  expect limits.verdict(Measurement { ..just_enough, tilt: none }) == :tips
}

test "bottles are ranked by volume, then by tipping, and only then by glass" {
  worst_first = [
    Measurement { glass: 1, capacity: 10, tilt: none },
    Measurement { glass: 2, capacity: 49, tilt: none },
    Measurement { glass: 3, capacity: 90, tilt: 5 },
    Measurement { glass: 4, capacity: 50, tilt: 19 },
    Measurement { glass: 31, capacity: 90, tilt: 45 },
    just_enough,
  ]
  for i, challenger in worst_first {
    for j, holder in worst_first { expect limits.prefers(challenger, holder) == (i > j) }
  }
}
