// How far a table can be tilted before a bottle's center of mass passes the edge of its foot.
import math { pi }
import ./crossing
import ./pool { Body, Cavity }
import ./slices { Slices }
import ./units { Degrees }

// These are in grams per milliliter.
pub const glass_density = 2.5
const perfume_density = 0.85

// Angles here are in hundredths of a degree.
const right_angle = 9000

// Returns the steepest slope that the bottle stands on, both empty and with this volume of perfume.
pub fn steepest_slope(slices: Slices, volume: F64) -> Degrees {
  glass = glass_body(slices)
  when_empty = rigid_limit(glass, slices.foot_radius)
  if when_empty == 0 { return 0 }

  // The perfume runs downhill, so each angle needs its surface found anew. This is the slow part.
  cavity = Cavity(slices.inner)
  first_to_tip = crossing.find(1, when_empty, when_empty, angle => {
    slope = (F64(angle) / 100.0).to_radians().tan()
    lean(glass, cavity.settle(volume, slope), slope) - slices.foot_radius
  })

  Degrees.units(first_to_tip - 1)
}

fn glass_body(slices: Slices) -> Body {
  var glass = Body {}
  for slice, outer in slices.outer {
    inner = slices.inner[slice]
    area = pi * (outer * outer - inner * inner)
    glass.volume += area
    glass.upward += area * pool.height_of(slice)
  }

  glass
}

fn rigid_limit(glass: Body, foot_radius: F64) -> Int {
  degrees = foot_radius.atan2(glass.upward / glass.volume).to_degrees()
  (100.0 * degrees).floor().to_int(0, right_angle - 1) else panic("the glass is above its foot")
}

// Returns how far downhill of the axis a plumb line from the center of mass meets the table.
fn lean(glass: Body, perfume: Body, slope: F64) -> F64 {
  mass = glass_density * glass.volume + perfume_density * perfume.volume
  upward = glass_density * glass.upward + perfume_density * perfume.upward
  (perfume_density * perfume.downhill + slope * upward) / mass
}
