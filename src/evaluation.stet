// A worker's job: to measure one trial shape.
import ./crossing
import ./design { Design, Dimension }
import ./limits { Limits, Measurement }
import ./outline { Outline }
import ./packaging { Carton }
import ./pattern { Range, Shape }
import ./slices { Slices }
import ./tipping
import ./units { CubicMillimeters, Length, Milliliters, Millimeters, millimeters }

// Slices measure volume in cubes with a side of a hundredth of a millimeter.
const cubes_per_cubic_millimeter = 1e6

pub fn measure(design: Design, shape: Shape) -> Measurement {
  // It's tilted with up to the stated volume inside, and nothing in the headspace.
  claim before tipping.steepest_slope(_, volume, _, _) {
    identical(volume, F64(design.volume.units) * 1e6)
  }

  // It's tilted with the design's pump and cap, whenever it meets every other limit.
  claim before tipping.steepest_slope(_, _, inserted, worn) {
    inserted == design.limits.pump?.part and worn == design.limits.cap
  }

  claim (result.tilt is not none) == design.limits.apart_from_tilt_are_met_by(result)
  claim if result.tilt is some(tilt) { tipping.steepest_slope returned tilt }

  // A fitted size is a multiple of the unit, within the designer's range.
  claim if design.fitted is some(dimension) {
    is_allowed(result.fitted, dimension.range, design.unit)
  }

  // The bore is that of the pump's own depth.
  claim if design.limits.pump is some(inserted) {
    result.bore is some(found) and Slices.bore(depth: inserted.depth) returned found.units
  }

  // No part of a bottle that meets the limits sticks out of its carton.
  claim if design.limits.are_met_by(result) and design.limits.carton is some(carton) {
    goes_into(carton, design.outline(shape, result.fitted), design.limits)
  }

  // And one that goes in is never called too tall or too wide.
  claim if design.limits.carton is some(carton)
      and design.limits.verdict(result) is :too_tall | :too_wide {
    not goes_into(carton, design.outline(shape, result.fitted), design.limits)
  }

  // It has no overhang just when it goes in.
  claim if design.limits.carton is some(carton) {
    (result.overhang == 0) == goes_into(carton, design.outline(shape, result.fitted), design.limits)
  }

  Limits { pump, cap, carton, .. } = design.limits
  (fitted, slices) = fit(design, shape)
  outline = design.outline(shape, fitted)
  glass = CubicMillimeters.units(rounded_down(100.0 * slices.glass() / cubes_per_cubic_millimeter))
  capacity = Milliliters.units(rounded_down(slices.capacity() / cubes_per_cubic_millimeter))
  bore = pump.map(inserted => Millimeters.units(slices.bore(inserted.depth)))
  tall = Millimeters.units(outline.height() + max(pump?.part.top else 0, cap?.top else 0))
  wide = millimeters(outline.width())
  overhang = if carton is some(box) { overhang_of(outline, tall, box) } else { 0 }
  var bottle = Measurement { glass, capacity, bore, tall, wide, overhang, tilt: none, fitted }

  // Until it has a tilt, a bottle that meets every other limit is said to tip.
  if design.limits.verdict(bottle) is :tips {
    volume = F64(design.volume.units) * cubes_per_cubic_millimeter
    bottle.tilt = tipping.steepest_slope(slices, volume, pump?.part, cap)
  }

  bottle
}

// Every place that's too wide counts, and not just the widest, so that narrowing any of them helps.
fn overhang_of(outline: Outline, tall: Millimeters, carton: Carton) -> Millimeters {
  claim (result == 0)
    == (tall.units <= carton.height
      and outline.foot <= carton.width
      and every section in outline.sections { section.diameter <= carton.width })

  var total = max(tall.units - carton.height, 0) + max(outline.foot - carton.width, 0)
  for section in outline.sections { total += max(section.diameter - carton.width, 0) }
  Millimeters.units(total)
}

spec fn goes_into(carton: Carton, outline: Outline, limits: Limits) -> Bool {
  room_above = carton.height - outline.sections.sum(section => section.height)
  room_above >= 0
    and (if limits.pump is some(pump) { pump.part.top <= room_above })
    and (if limits.cap is some(cap) { cap.top <= room_above })
    and outline.foot <= carton.width
    and every section in outline.sections { section.diameter <= carton.width }
}

spec fn is_allowed(fitted: Length?, range: Range, unit: Length) -> Bool {
  fitted is some(size) and size % unit == 0 and range.least <= size <= range.most
}

// Slices the shape with its fitted dimension at the least multiple of the unit that holds enough,
// or else the largest in its range.
fn fit(design: Design, shape: Shape) -> (Length?, Slices) {
  claim if design.fitted is some(dimension) { is_allowed(result.0, dimension.range, design.unit) }

  // The slices are those of the size that's chosen.
  claim identical(result.1, Slices(design.outline(shape, result.0)))

  Dimension { start, range, .. } =
    design.fitted else return (none, Slices(design.outline(shape, none)))

  unit = design.unit
  (fewest, most) = (range.least.ceil_div(unit), range.most / unit)
  var chosen: (Length?, Slices)? = none
  _ = crossing.find(fewest, most, start / unit, count => {
    invariant if chosen is some((kept, kept_slices)) {
      is_allowed(kept, range, unit) and identical(kept_slices, Slices(design.outline(shape, kept)))
    }

    size = count * unit
    prove range.least <= size <= range.most

    slices = Slices(design.outline(shape, size))
    excess = slices.capacity() / cubes_per_cubic_millimeter - F64(design.limits.capacity.units)

    // After a size that holds enough, only smaller ones are tried.
    if excess >= 0.0 or count == most { chosen = (size, slices) }
    excess
  })

  chosen else panic("the largest size is tried unless a smaller one holds enough")
}

fn rounded_down(volume: F64) -> Int {
  volume.floor().to_int() else panic("a bottle that fits in memory has a volume that fits an Int")
}
