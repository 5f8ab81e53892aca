import ./slices { tube }

// The textbook answer for a tube 20 mm across and 60 mm tall with a base of 10 mm, while the
// perfume's surface touches neither end. Lengths are in millimeters, and pi is left out of masses.
fn tube_stands(depth: F64, degrees: F64) -> Bool {
  slope = degrees.to_radians().tan()
  (base, side, perfume) = (2.5 * 100.0 * 10.0, 2.5 * 19.0 * 50.0, 0.85 * 81.0 * depth)
  shift = if depth > 0.0 { slope * 81.0 / (4.0 * depth) } else { 0.0 }
  upward = base * 5.0 + side * 35.0 + perfume * (10.0 + depth / 2.0 + slope * shift / 2.0)
  perfume * shift + slope * upward < 10.0 * (base + side + perfume)
}

// The same, for a wedge of perfume that covers the bottom from `edge` mm downhill of the axis. It's
// added up in upright strips, and not in slices.
fn tube_stands_with_wedge(edge: F64, degrees: F64) -> Bool {
  slope = degrees.to_radians().tan()
  (base, side, width) = (2.5 * 100.0 * 10.0, 2.5 * 19.0 * 50.0, (9.0 - edge) / 200.0)
  var moment = base * (slope * 5.0 - 10.0) + side * (slope * 35.0 - 10.0)
  for strip in 0..200 {
    shift = edge + (F64(strip) + 0.5) * width
    depth = slope * (shift - edge)
    perfume = 0.85 * 2.0 * (81.0 - shift * shift).sqrt() * width * depth / pi
    moment += perfume * (shift + slope * (10.0 + depth / 2.0) - 10.0)
  }

  moment < 0.0
}

fn tube_stands_with_any_wedge(degrees: F64) -> Bool {
  List.filled_by(180, i => F64(i) / 10.0 - 9.0).all(edge => tube_stands_with_wedge(edge, degrees))
}

test "a tube stands on the slope that's found, and falls a hundredth of a degree beyond it" {
  // The first is steadier than an empty tube, and is worst when it's nearly used up. The others are
  // worst when they're filled.
  volume = Milliliters.units(each(2036, 7634, 11_451))
  depth = 1000.0 * F64(volume) / (pi * 81.0)  // about 8, 30 or 45 mm
  slices = tube(wall: 100, base: 1000, diameter: 2000, height: 6000)
  tilt = F64(steepest_slope(slices, volume))
  expect tube_stands(0.0, tilt) and tube_stands(depth, tilt) and tube_stands_with_any_wedge(tilt)
  if volume == 2.036 {
    expect not tube_stands_with_any_wedge(tilt + 0.01)
  } else {
    expect not tube_stands(depth, tilt + 0.01)
  }
}

// Its inside is so narrow that a little perfume is nowhere beyond the foot.
test "a bottle that's worst when it's empty stands on the empty bottle's slope" {
  slices = tube(wall: 800, base: 100, diameter: 2000, height: 6000)
  upward = (100.0 * 60.0 * 30.0 - 4.0 * 59.0 * 30.5) / (100.0 * 60.0 - 4.0 * 59.0)
  expected = (100.0 * (10.0 / upward).atan().to_degrees()).floor().to_int()
  expect steepest_slope(slices, 0.251).units == expected
}

// This is that bottle again, with 20 g at 30 mm above its mouth. Masses are in milligrams.
test "a cap's weight is at its center, measured from the mouth" {
  slices = tube(wall: 800, base: 100, diameter: 2000, height: 6000)
  (outside, inside) = (2.5 * pi * 100.0 * 60.0, 2.5 * pi * 4.0 * 59.0)
  upward = (outside * 30.0 - inside * 30.5 + 20_000.0 * 90.0) / (outside - inside + 20_000.0)
  expected = (100.0 * (10.0 / upward).atan().to_degrees()).floor().to_int()
  cap = Part { weight: 20, center: 3000, top: 5000 }
  expect steepest_slope(slices, 0.251, cap: cap).units == expected
}

test "a needle stands on no slope, and a coin on almost any" {
  needle = tube(wall: 100, base: 1, diameter: 1, height: 10_000)
  coin = tube(wall: 100, base: 1, diameter: units.max_length, height: 2)
  expect steepest_slope(needle, 0) == 0 and steepest_slope(coin, 1) == 89.99
}

test "no pool between two others has a moment above their ceiling, however jagged the inside is" (
  sizes: [u8; 6],
  foot: u8,
  steepness: u8,
) {
  radii = sizes.flat_map(size => List.filled(3, F64(size) / 8.0))
  cavity = Cavity(radii)
  slope = (F64(steepness) + 1.0).powi(2) / 4096.0
  bottle = TiltedBottle {
    uncapped: Body {},
    capped: Body {},
    cavity,
    foot_radius: F64(foot) / 8.0,
    slope,
  }

  lowest = cavity.drained(slope).level
  step = (cavity.settle(F64.infinity(), slope).level - lowest) / 64
  pools = List.filled_by(65, i => cavity.pool_at(lowest + i * step, slope))
  for span in [2, 4, 16, 64] {
    for low in 0..pools.size - span {
      ceiling = bottle.moment_ceiling(pools[low], pools[low + span])
      expect pools[low..low + span].all(pool => bottle.moment(pool) <= ceiling + 1e-6)
    }
  }
}
