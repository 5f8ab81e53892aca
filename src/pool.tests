fn is_near(found: F64, exact: F64) -> Bool { (found - exact).abs() <= 1e-4 * exact + 1e-4 }

test "the arccosine is the library's, to seven places" {
  for i in -1000..=1000 {
    x = F64(i) / 1000.0
    expect (arccosine(x) - x.acos()).abs() < 3e-8
  }
}

test "in a cylinder, the surface turns about its middle" {
  radii = List.filled(3001, 1000.0)
  volume = pi * 1e6 * 1500.0
  slope = each(0.01, 0.5, 1.4)
  pool = Cavity(radii).settle(volume, slope).perfume
  expect is_near(pool.volume, volume)

  // Slices only approximate a sloping surface, but put the center within a hundredth of a slice.
  shift = slope * 1e6 / (4.0 * 1500.0)
  expect (pool.downhill / pool.volume - shift).abs() < 0.01
  expect (pool.upward / pool.volume - (750.0 + slope * shift / 2.0)).abs() < 0.01
}

test "a little perfume makes a wedge over half of the bottom" {
  radii = List.filled(3001, 1000.0)
  pool = Cavity(radii).settle(2.0 / 3.0 * 1e9, 1.0).perfume
  expect is_near(pool.downhill / pool.volume, 3.0 * pi * 1000.0 / 16.0)
  expect is_near(pool.upward / pool.volume, 3.0 * pi * 1000.0 / 32.0)
}

test "nothing moves in a bottle that's full to the brim" {
  radii = List.filled(100, 50.0)
  pool = Cavity(radii).settle(pi * 250_000.0, each(0.001, 1.0, 5000.0)).perfume
  expect is_near(pool.upward / pool.volume, 50.0) and is_near(pool.downhill / pool.volume, 0.0)
}

fn plain_pool(radii: [F64], level: F64, slope: F64) -> Body {
  var pool = Body {}
  for slice, radius in radii {
    if radius == 0.0 { continue }
    height = F64(slice) + 0.5
    angle = 2.0 * ((height - level) / slope / radius).clamp(-1.0, 1.0).acos()
    area = radius * radius * (angle - angle.sin()) / 2.0
    pool.volume += area
    pool.upward += area * height
    pool.downhill += (2.0 * radius * (angle / 2.0).sin()).powi(3) / 12.0
  }

  pool
}

test "a pool is the plain version's" (sizes: List<u8>, level: i16, steepness: u8) {
  radii = sizes.flat_map(size => List.filled(3, F64(size) / 8.0))
  slope = (F64(steepness) + 1.0) / 64.0
  pool = Cavity(radii).pool_at(Int(level) * levels_per_slice / 256, slope).perfume
  plain = plain_pool(radii, F64(level) / 256.0, slope)
  expect is_near(pool.volume, plain.volume)
  expect is_near(pool.upward, plain.upward) and is_near(pool.downhill, plain.downhill)
}
