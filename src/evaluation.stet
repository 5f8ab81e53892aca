// A worker's job: to measure one trial shape.
import ./crossing
import ./design { Design, Dimension }
import ./limits { Limits, Measurement }
import ./pattern { Shape }
import ./slices { Slices }
import ./tipping
import ./units { CubicMillimeters, Length, Milliliters, Millimeters, millimeters }

// Slices measure volume in cubes with a side of a hundredth of a millimeter.
const cubes_per_cubic_millimeter = 1e6

pub fn measure(design: Design, shape: Shape) -> Measurement {
  // It's tilted with up to the stated volume inside, and nothing in the headspace.
  claim before tipping.steepest_slope(_, volume, _, _) {
    identical(volume, F64(design.volume.units) * 1e6)
  }

  Limits { pump, cap, .. } = design.limits
  (fitted, slices) = fit(design, shape)
  outline = design.outline(shape, fitted)
  glass = CubicMillimeters.units(rounded_down(100.0 * slices.glass() / cubes_per_cubic_millimeter))
  capacity = Milliliters.units(rounded_down(slices.capacity() / cubes_per_cubic_millimeter))
  bore = pump.map(inserted => Millimeters.units(slices.bore(inserted.depth)))
  tall = Millimeters.units(outline.height() + max(pump?.part.top else 0, cap?.top else 0))
  wide = millimeters(outline.width())
  var bottle = Measurement { glass, capacity, bore, tall, wide, tilt: none, fitted }

  // Until it has a tilt, a bottle that meets every other limit is said to tip.
  if design.limits.verdict(bottle) is :tips {
    volume = F64(design.volume.units) * cubes_per_cubic_millimeter
    bottle.tilt = tipping.steepest_slope(slices, volume, pump?.part, cap)
  }

  bottle
}

// Slices the shape with its fitted dimension at the least size that holds enough, or else its most.
fn fit(design: Design, shape: Shape) -> (Length?, Slices) {
  Dimension { start, range, .. } =
    design.fitted else return (none, Slices(design.outline(shape, none)))

  var chosen: (Length?, Slices)? = none
  _ = crossing.find(range.least, range.most, start, size => {
    slices = Slices(design.outline(shape, size))
    excess = slices.capacity() / cubes_per_cubic_millimeter - F64(design.limits.capacity.units)

    // After a size that holds enough, only smaller ones are tried.
    if excess >= 0.0 or size == range.most { chosen = (size, slices) }
    excess
  })

  chosen else panic("the largest size is tried unless a smaller one holds enough")
}

fn rounded_down(volume: F64) -> Int {
  volume.floor().to_int() else panic("a bottle that fits in memory has a volume that fits an Int")
}
