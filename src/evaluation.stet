// A worker's job: to measure one trial shape.
import ./crossing
import ./design { Design, Dimension }
import ./limits { Measurement }
import ./pattern { Range, Shape }
import ./slices { Slices }
import ./tipping
import ./units { Length, millimeters }

pub fn measure(design: Design, shape: Shape) -> Measurement {
  // It's tilted with up to the stated volume inside, and nothing in the headspace.
  claim before tipping.steepest_slope(_, volume, _, _) { volume == design.volume }

  // It's tilted with the design's pump and cap, whenever it meets every other limit.
  claim before tipping.steepest_slope(_, _, inserted, worn) {
    inserted == design.limits.packaging.pump?.part and worn == design.limits.packaging.cap
  }

  claim (result.tilt is not none) == design.limits.apart_from_tilt_are_met_by(result)
  claim if result.tilt is some(tilt) { tipping.steepest_slope returned tilt }

  // A fitted size is a multiple of the unit, within the designer's range.
  claim if design.fitted is some(dimension) {
    is_allowed(result.fitted, dimension.range, design.unit)
  }

  // The bore is that of the pump's own depth.
  claim if design.limits.packaging.pump is some(inserted) {
    result.bore is some(found) and Slices.bore(depth: inserted.depth) returned found
  }

  // No part of a bottle that meets the limits sticks out of its carton.
  claim if design.limits.are_met_by(result) { goes_into_carton(design, shape, result.fitted) }

  // And one that goes in is never called too tall or too wide.
  claim if design.limits.verdict(result) is :too_tall | :too_wide {
    not goes_into_carton(design, shape, result.fitted)
  }

  // It has no overhang just when it goes in.
  claim (result.overhang == 0) == goes_into_carton(design, shape, result.fitted)

  packaging = design.limits.packaging
  (fitted, slices) = fit(design, shape)
  outline = design.outline(shape, fitted)
  glass = slices.glass()
  capacity = slices.capacity()
  bore = packaging.pump.map(inserted => slices.bore(inserted.depth))
  tall = packaging.packed_height(outline)
  wide = millimeters(outline.width())
  overhang = packaging.overhang(outline)
  var bottle = Measurement { glass, capacity, bore, tall, wide, overhang, tilt: none, fitted }

  // Until it has a tilt, a bottle that meets every other limit is said to tip.
  if design.limits.verdict(bottle) is :tips {
    bottle.tilt = tipping.steepest_slope(slices, design.volume, packaging.pump?.part, packaging.cap)
  }

  bottle
}

spec fn goes_into_carton(design: Design, shape: Shape, fitted: Length?) -> Bool {
  design.limits.packaging.has_room_for(design.outline(shape, fitted))
}

spec fn is_allowed(fitted: Length?, range: Range, unit: Length) -> Bool {
  fitted is some(size) and size % unit == 0 and range.least <= size <= range.most
}

// Slices the shape with its fitted dimension at the least multiple of the unit that holds enough,
// or else the largest in its range.
fn fit(design: Design, shape: Shape) -> (Length?, Slices) {
  claim if design.fitted is some(dimension) { is_allowed(result.0, dimension.range, design.unit) }

  // The slices are those of the size that's chosen.
  claim identical(result.1, Slices(design.outline(shape, result.0)))

  Dimension { start, range, .. } =
    design.fitted else return (none, Slices(design.outline(shape, none)))

  unit = design.unit
  (fewest, most) = (range.least.ceil_div(unit), range.most / unit)
  var chosen: (Length?, Slices)? = none
  _ = crossing.find(fewest, most, start / unit, count => {
    invariant if chosen is some((kept, kept_slices)) {
      is_allowed(kept, range, unit) and identical(kept_slices, Slices(design.outline(shape, kept)))
    }

    size = count * unit
    prove range.least <= size <= range.most

    slices = Slices(design.outline(shape, size))
    excess = slices.room_beyond(design.limits.capacity)

    // After a size that holds enough, only smaller ones are tried.
    if excess >= 0.0 or count == most { chosen = (size, slices) }
    excess
  })

  chosen else panic("the largest size is tried unless a smaller one holds enough")
}
