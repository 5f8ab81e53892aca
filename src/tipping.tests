import ./outline { Outline, Section }
import ./units { Length }

fn tube(base: Length, diameter: Length, height: Length) -> Slices {
  sections: List<Section> = [Section { curve: :straight, height, diameter }]
  Slices(Outline { wall: 100, base, foot: diameter, sections })
}

// The textbook answer for a tube 20 mm across and 60 mm tall with a base of 10 mm, while the
// perfume's surface touches neither end. Lengths are in millimeters, and pi is left out of masses.
fn tube_stands(depth: F64, degrees: F64) -> Bool {
  slope = degrees.to_radians().tan()
  (base, side, perfume) = (2.5 * 100.0 * 10.0, 2.5 * 19.0 * 50.0, 0.85 * 81.0 * depth)
  shift = if depth > 0.0 { slope * 81.0 / (4.0 * depth) } else { 0.0 }
  upward = base * 5.0 + side * 35.0 + perfume * (10.0 + depth / 2.0 + slope * shift / 2.0)
  perfume * shift + slope * upward < 10.0 * (base + side + perfume)
}

test "a tube stands on the slope that's found, and falls a hundredth of a degree beyond it" {
  depth = each(8.0, 30.0, 45.0)  // The first is steadier than an empty tube, and the others less.
  tilt = F64(steepest_slope(tube(1000, 2000, 6000), pi * 81.0 * depth * 1e6))
  expect tube_stands(0.0, tilt) and tube_stands(depth, tilt)
  expect not tube_stands(if depth == 8.0 { 0.0 } else { depth }, tilt + 0.01)
}

test "a needle stands on no slope, and a coin on almost any" {
  expect steepest_slope(tube(1, 1, 10_000), 0.0) == 0
  expect steepest_slope(tube(1, units.max_length, 2), 1e9) == 89.99
}
