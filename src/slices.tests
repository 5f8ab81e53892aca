import ./outline { Curve, Section }
import ./plain_bottle { share_of_flare }

fn bottle(wall: Length, base: Length, foot: Length, sections: [(Curve, Length, Length)]) -> Slices {
  Slices(Outline {
    wall,
    base,
    foot,
    sections: sections.map(((curve, height, diameter)) => Section { curve, height, diameter }),
  })
}

pub fn tube(wall: Length, base: Length, diameter: Length, height: Length) -> Slices {
  bottle(wall, base, diameter, [(:straight, height, diameter)])
}

fn is_near(found: F64, exact: F64) -> Bool { (found - exact).abs() <= 1e-5 * exact }

fn ball(radius: F64) -> F64 { 4.0 / 3.0 * pi * radius.powi(3) }

test "a cylinder" {
  slices = tube(wall: 200, base: 500, diameter: 4000, height: 3000)
  expect slices.capacity() == 25.446  // pi * 18 * 18 * 25 is 25446.900.
  expect is_near(slices.room_beyond(25) + 25_000.0, pi * 18.0 * 18.0 * 25.0)
  expect is_near(F64(slices.glass()), pi * (20.0 * 20.0 * 30.0 - 18.0 * 18.0 * 25.0))
}

test "solid shapes have their textbook volumes" {
  cylinder = pi * 10.0.powi(3)

  // By Pappus's theorem, for a quarter circle that's turned around the cylinder.
  rounded = cylinder + pi * cylinder / 2.0 + ball(10.0) / 2.0
  expect is_near(F64(bottle(1, 1000, 2000, [(:bowl, 1000, 4000)]).glass()), rounded)
  expect is_near(F64(bottle(1, 1000, 4000, [(:dome, 1000, 2000)]).glass()), rounded)
  expect is_near(
    F64(bottle(1, 1000, 2000, [(:straight, 1000, 4000)]).glass()),
    cylinder * 7.0 / 3.0,
  )
  expect is_near(F64(bottle(1, 9999, 2000, [(:ogee, 1000, 4000)]).glass()), cylinder * 83.0 / 35.0)
}

test "a sloping wall is measured square to its surface" {
  slices = bottle(200, 1, 2000, [(:straight, 2000, 5000)])  // Its side is 3 across for 4 up.
  expect is_near(slices.outer[1000] - slices.inner[1000], 250.0)
}

test "a flat shoulder is as thick as the wall" {
  slices =
    bottle(200, 1, 4000, [(:straight, 1000, 4000), (:straight, 1, 1000), (:straight, 500, 1000)])
  expect slices.inner[799] == 1800.0 and slices.inner[801] <= 500.0
}

test "a flat top is glass all the way in to the mouth" {
  slices = bottle(200, 1, 4000, [(:straight, 1000, 4000), (each(Curve.all), 1, 1000)])
  expect slices.inner[1000] == 300.0 and slices.inner[801] <= 500.0
}

test "room below a closed waist doesn't count" {
  slices = bottle(200, 1, 4000, [(:straight, 1000, 300), (:straight, 1000, 4000)])
  expect slices.inner[..1000].all(radius => radius == 0.0) and slices.inner[1500] > 0.0
  expect bottle(200, 1, 4000, [(:straight, 1000, 300)]).room_beyond(0) == 0.0
}

test "the bore is the narrowest place that a depth reaches, and 0 in solid glass" {
  // Its waist is 2 mm narrower than its mouth, and 15 mm below it. Its base is 25 mm below it.
  slices =
    bottle(200, 500, 3000, [(:ogee, 1500, 1000), (:ogee, 1000, 1200), (:straight, 500, 1200)])
  expect slices.bore(1) == 8 and slices.bore(300) == 8
  expect slices.bore(1500) == 6 and slices.bore(2500) == 6
  expect slices.bore(each(2501, 3000, 3001, units.max_length)) == 0

  sealed = bottle(200, 1, 4000, [(:straight, 1000, 300), (:straight, 1000, 4000)])
  expect sealed.bore(1000) == 0
}

// Its side is 4 across for 3 up, so its wall is 2.5 mm wide. Every third slice's bore is whole.
test "a funnel's bore is rounded down, but not below a whole hundredth that it has exactly" {
  slices = bottle(150, 1, 1000, [(:straight, 500, 1000), (:straight, 1500, 5000)])
  for depth in 1..=1300 {
    expect slices.bore(depth).units == (3 * (5000 - 500) - 8 * depth + 4) / 3
  }
}

// Rounding error mustn't make any of these slices seem narrower than the one below.
test "a bottle that only widens has no opening but its mouth, however gently it widens" {
  (curve, height, flare) = (each(Curve.all), each(1, 300, 100_000), each(0, 1, 2000))
  slices = bottle(each(7, 250), 1, 600, [(curve, height, 600 + flare), (:straight, 300, 3000)])
  expect slices.narrowest_opening() == slices.bore(1)
}

fn plain_inset(outer: [F64], wall: Int) -> List<F64> {
  List.filled_by(outer.size, i => {
    var least = F64.infinity()
    for j, radius in outer {
      if (j - i).abs() <= wall {
        least = min(least, radius - F64(wall * wall - (j - i) * (j - i)).sqrt())
      }
    }

    least
  })
}

type Small = Int where 1 <= it <= 60

test "the inset is the plain version's, on smooth and jagged outlines" (
  wall: Small,
  parts: List<(Curve, Small, Small)>,
) {
  sections = parts.first_items(6)
    .map(((curve, height, diameter)) => Section { curve, height, diameter: 4 * diameter })
  outer = Outline { wall, base: 1, foot: 100, sections }.radii()
  expected = plain_inset(outer, wall)
  for i, radius in inset(outer, wall) { expect (radius - expected[i]).abs() < 1e-9 }
}

// Returns heights and radii along the outline as it's drawn, with both ends of every section.
fn drawn_outside(foot: Length, sections: [(Curve, Length, Length)]) -> List<(F64, F64)> {
  var points = List<(F64, F64)>(), bottom = 0, below = foot
  for (curve, height, diameter) in sections {
    for quarter in 0..=4 * height {
      rise = F64(quarter) / 4.0
      flare = F64(diameter - below) * share_of_flare(curve, rise / F64(height))
      points.push((F64(bottom) + rise, (F64(below) + flare) / 2.0))
    }

    bottom += height
    below = diameter
  }

  points
}

// Some of these are too narrow for two walls, and one is exactly as wide.
fn diameter_near_closing(wall: Small, width: u8) -> Length {
  max(2 * wall + (4 + 7 * Int(width)) % 23 * 10 - 20, 1)
}

test "the wall has its thickness all along the drawn outline, and shuts off all that's below it" (
  wall: Small,
  foot: u8,
  parts: [(Curve, Small, u8); 3],
) {
  sections: List<(Curve, Length, Length)> =
    parts.map(((curve, height, width)) => (curve, height, diameter_near_closing(wall, width)))
  inner = bottle(wall, 1, diameter_near_closing(wall, foot), sections).inner
  outside = drawn_outside(diameter_near_closing(wall, foot), sections)

  for slice, radius in inner {
    if radius == 0.0 { continue }
    gaps = outside.map(((height, outer)) => (outer - radius).hypot(height - F64(slice) - 0.5))
    expect ((try gaps.min()) - F64(wall)).abs() <= 1.0
  }

  var top = 0
  for (_, height, diameter) in sections {
    top += height
    if diameter <= 2 * wall { expect inner[..top].all(radius => radius == 0.0) }
  }

  if outside.all(((_, outer)) => outer > F64(wall) + 0.25) {
    expect inner[1..].all(radius => radius > 0.0)
  }
}
