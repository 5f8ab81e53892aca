import ./packaging { Carton, Part, Pump }

const pump = Pump { part: Part { weight: 6, center: 400, top: 1400 }, bore: 900, depth: 1800 }
const carton = Carton { height: 6000, width: 4000 }
const limits = Limits { capacity: 50, tilt: 20, packaging: Packaging { pump, carton } }

const just_enough = Measurement { glass: 30, capacity: 50, bore: 9, tall: 60, wide: 40, tilt: 20 }

test "a limit is met exactly at its value" {
  expect limits.verdict(just_enough) == :meets
  expect limits.verdict(Measurement { ..just_enough, capacity: 49.999 }) == :too_small
  expect limits.verdict(Measurement { ..just_enough, bore: 8.99 }) == :too_tight
  expect limits.verdict(Measurement { ..just_enough, bore: none }) == :too_tight
  expect limits.verdict(Measurement { ..just_enough, tall: 60.01 }) == :too_tall
  expect limits.verdict(Measurement { ..just_enough, wide: 40.01 }) == :too_wide
  expect limits.verdict(Measurement { ..just_enough, tilt: 19.99 }) == :tips
  expect limits.verdict(Measurement { ..just_enough, tilt: none }) == :tips
}

test "bottles are ranked by the first limit that they miss, and only then by glass" {
  worst_first = [
    Measurement { glass: 1, capacity: 10, bore: 20, tall: 10, wide: 10, tilt: none },
    Measurement { glass: 2, capacity: 49, bore: 0, tall: 99, wide: 99, tilt: none },
    Measurement { glass: 1, capacity: 90, bore: 0, tall: 10, wide: 10, tilt: none },
    Measurement { glass: 2, capacity: 50, bore: 8, tall: 99, wide: 99, tilt: none },
    Measurement { glass: 2, capacity: 50, bore: 9, tall: 61, wide: 99, overhang: 60, tilt: none },
    Measurement { glass: 1, capacity: 90, bore: 20, tall: 10, wide: 41, overhang: 3, tilt: none },
    Measurement { glass: 1, capacity: 90, bore: 20, tall: 62, wide: 10, overhang: 2, tilt: none },
    Measurement { glass: 1, capacity: 50, bore: 20, tall: 10, wide: 41, overhang: 2, tilt: none },
    Measurement { glass: 2, capacity: 90, bore: 9, tall: 10, wide: 42, overhang: 2, tilt: none },
    Measurement { glass: 2, capacity: 50, bore: 9, tall: 61, wide: 40, overhang: 1, tilt: none },
    Measurement { glass: 2, capacity: 50, bore: 9, tall: 60, wide: 41, overhang: 1, tilt: none },
    Measurement { glass: 3, capacity: 90, bore: 20, tall: 10, wide: 10, tilt: 5 },
    Measurement { glass: 4, capacity: 50, bore: 9, tall: 60, wide: 40, tilt: 19 },
    Measurement { glass: 31, capacity: 90, bore: 20, tall: 10, wide: 10, tilt: 45 },
    just_enough,
  ]
  for i, challenger in worst_first {
    for j, holder in worst_first { expect limits.prefers(challenger, holder) == (i > j) }
  }
}

test "of two misses that are as near, the earlier stays, even if it has more glass" {
  miss = each(
    Measurement { ..just_enough, bore: 8, tilt: none },
    Measurement { ..just_enough, tall: 61, overhang: 1, tilt: none },
    Measurement { ..just_enough, wide: 41, overhang: 1, tilt: none },
  )
  expect not limits.prefers(Measurement { ..miss, glass: 1 }, miss)
}
