// What's printed when a search has finished.
import ./design { Design }
import ./drawing
import ./history
import ./limits { Limits, Measurement }
import ./materials { glass_weight }
import ./outline { Outline }
import ./search { MeasuredShape, Search }
import ./slices { Slices }
import ./units { Length, Millimeters, millimeters }

// A bottle with a narrower opening is hard to fill.
const narrow_opening: Millimeters = 3

pub fn text(design: Design, search: Search) -> Text {
  // Only the search's last shape is called best, and only if it meets every limit.
  claim before best(_, center) {
    center == search.center and search.limits.are_met_by(center.measurement)
  }

  ending = if search.has_best() {
    best(design, search.center)
  } else {
    nearest_miss(design.limits, search.center.measurement)
  }

  [history.text(design, search), counts(search), ending].join("\n")
}

fn counts(search: Search) -> Text {
  """
    Shapes measured: {search.measured_count}
    Results that came after the search had moved on: {search.late_count}
    Queued trials withdrawn: {search.withdrawn_count}

    """
}

fn best(design: Design, center: MeasuredShape) -> Text {
  bottle = center.measurement
  tilt = bottle.tilt else panic("a bottle that meets the limits has been tilted")
  grams = glass_weight(bottle.glass).to_fixed(1)
  outline = design.outline(center.shape, bottle.fitted)
  slices = Slices(outline)
  packing = if design.limits.packaging.is_empty() { "" } else { packed(design, bottle) }
  """
    Best outline
    {design_lines(outline)}
    {drawing.cutaway(slices)}
    It holds {bottle.capacity} ml, and stands on a slope of {tilt} degrees.
    It takes {bottle.glass} mm³ of glass, or {grams} g.
    {packing}{warnings(slices, outline.base)}
    """
}

// No limit rules these out, and the outline's own lines don't show them.
fn warnings(slices: Slices, base: Length) -> Text {
  var lines = ""
  opening = slices.narrowest_opening()
  if opening < narrow_opening {
    lines.add("Its narrowest opening is only {opening} mm across.\n")
  }

  solid = slices.solid_height()
  if solid > millimeters(base) { lines.add("Its lowest {solid} mm are solid glass.\n") }
  lines
}

fn packed(design: Design, bottle: Measurement) -> Text {
  grams = design.limits.packaging.packed_weight(bottle.glass, design.volume).to_fixed(1)
  "Packed, it is {bottle.tall} mm tall and {bottle.wide} mm wide, and weighs {grams} g.\n"
}

// These lines can be pasted into a design.
fn design_lines(outline: Outline) -> Text {
  var lines = "wall {millimeters(outline.wall)}\n"
  lines.add("base {millimeters(outline.base)}\n")
  lines.add("foot {millimeters(outline.foot)}\n")
  for section in outline.sections {
    lines.add(
      "{section.curve.name} {millimeters(section.height)} {millimeters(section.diameter)}\n"
    )
  }

  lines
}

fn nearest_miss(limits: Limits, bottle: Measurement) -> Text {
  shortfall = match limits.verdict(bottle) {
    :too_small => "holds {bottle.capacity} ml, and has to hold {limits.capacity}"
    :too_tight if bottle.bore is some(bore) and limits.packaging.pump is some(pump) =>
      "has a bore of {bore} mm, and the pump needs {millimeters(pump.bore)}"
    :too_tall if limits.packaging.carton is some(carton) =>
      "is {bottle.tall} mm tall, and the carton takes {millimeters(carton.height)}"
    :too_wide if limits.packaging.carton is some(carton) =>
      "is {bottle.wide} mm wide, and the carton takes {millimeters(carton.width)}"
    :tips if bottle.tilt is some(tilt) =>
      "stands on a slope of {tilt} degrees, and has to stand on {limits.tilt}"
    else => panic("the nearest shape was measured against a limit that it misses")
  }

  "No shape that was tried meets every limit.\nThe nearest {shortfall}.\n"
}
