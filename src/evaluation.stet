// A worker's job: to measure one trial shape.
import ./crossing
import ./design { Design, Dimension }
import ./limits { Limits, Measurement }
import ./outline { Outline }
import ./packaging { Packaging }
import ./pattern { Range, Shape }
import ./slices { Slices }
import ./tipping
import ./units { Degrees, Length, millimeters }

pub fn measure(design: Design, shape: Shape) -> Measurement {
  // A fitted size is a multiple of the unit, within the designer's range.
  claim if design.fitted is some(dimension) {
    is_allowed(result.fitted, dimension.range, design.unit)
  }

  // The bore is that of the pump's own depth.
  claim if design.limits.packaging.pump is some(inserted) {
    result.bore is some(found) and Slices.bore(depth: inserted.depth) returned found
  }

  claim judges_carton_truly(design.limits, result, design.outline(shape, result.fitted))

  // It's tilted just when it meets every other limit.
  claim (result.tilt is not none) == design.limits.apart_from_tilt_are_met_by(result)
  claim if result.tilt is some(tilt) { measure_tilt(design, _) returned tilt }

  (fitted, slices) = fit(design, shape)
  upright = measure_upright(design, shape, fitted, slices)
  if design.limits.upright_miss(upright) is not none { return upright }
  Measurement { ..upright, tilt: measure_tilt(design, slices) }
}

// Takes every measurement but the tilt.
fn measure_upright(design: Design, shape: Shape, fitted: Length?, slices: Slices) -> Measurement {
  (outline, packaging) = (design.outline(shape, fitted), design.limits.packaging)
  Measurement {
    glass: slices.glass(),
    capacity: slices.capacity(),
    bore: packaging.pump.map(inserted => slices.bore(inserted.depth)),
    tall: packaging.packed_height(outline),
    wide: millimeters(outline.width()),
    overhang: packaging.overhang(outline),
    tilt: none,
    fitted,
  }
}

fn measure_tilt(design: Design, slices: Slices) -> Degrees {
  // It's tilted with the design's pump and cap, and with up to the stated volume inside, so with
  // nothing in the headspace.
  claim before tipping.steepest_slope(_, volume, inserted, worn) {
    volume == design.volume
      and inserted == design.limits.packaging.pump?.part
      and worn == design.limits.packaging.cap
  }

  claim tipping.steepest_slope returned result

  Packaging { pump, cap, .. } = design.limits.packaging
  tipping.steepest_slope(slices, design.volume, pump?.part, cap)
}

// Slices the shape with its fitted dimension at the least multiple of the unit that holds enough,
// or else the largest in its range.
fn fit(design: Design, shape: Shape) -> (Length?, Slices) {
  claim if design.fitted is some(dimension) { is_allowed(result.0, dimension.range, design.unit) }

  // The slices are those of the size that's chosen.
  claim identical(result.1, Slices(design.outline(shape, result.0)))

  Dimension { start, range, .. } =
    design.fitted else return (none, Slices(design.outline(shape, none)))

  unit = design.unit
  (fewest, most) = (range.least.ceil_div(unit), range.most / unit)
  var chosen: (Length?, Slices)? = none
  _ = crossing.find(fewest, most, start / unit, count => {
    invariant if chosen is some((kept, kept_slices)) {
      is_allowed(kept, range, unit) and identical(kept_slices, Slices(design.outline(shape, kept)))
    }

    size = count * unit
    prove range.least <= size <= range.most

    slices = Slices(design.outline(shape, size))
    excess = slices.room_beyond(design.limits.capacity)

    // After a size that holds enough, only smaller ones are tried.
    if excess >= 0.0 or count == most { chosen = (size, slices) }
    excess
  })

  chosen else panic("the largest size is tried unless a smaller one holds enough")
}

spec fn is_allowed(fitted: Length?, range: Range, unit: Length) -> Bool {
  fitted is some(size) and size % unit == 0 and range.least <= size <= range.most
}

// A bottle that meets the limits goes into its carton, and one that goes in is never called too
// tall or too wide. It has no overhang just when it goes in.
spec fn judges_carton_truly(limits: Limits, bottle: Measurement, outline: Outline) -> Bool {
  goes_in = limits.packaging.has_room_for(outline)
  (if limits.are_met_by(bottle) { goes_in })
    and (if limits.verdict(bottle) is :too_tall | :too_wide { not goes_in })
    and (bottle.overhang == 0) == goes_in
}
