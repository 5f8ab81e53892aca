// A slow model of a whole bottle, written from README.md. It shares no code with the measurements
// that it checks. Lengths are in millimeters.
import math { pi }
import ./outline { Curve, Outline }
import ./packaging { Part }

const thickness = 0.01
const dry_level = -1e6
const level_precision = 1e-8

data Ring { height: F64, outer: F64, inner: F64 }

pub type PlainBottle { foot_radius: F64, rings: List<Ring>, parts: List<Part> = [] }

pub fn PlainBottle.new(outline: Outline) -> PlainBottle {
  outside = outside_radii(outline)
  points = List.filled_by(outside.size, slice => (slice, outside[slice])) + section_ends(outline)
  var rings = List<Ring>(), is_open = true
  for slice, outer in reverse outside {
    // No perfume is nearer to any point of the outside than the wall is thick.
    var inner = outer
    for (near, radius) in points {
      if (near - slice).abs() > outline.wall { continue }
      reach = F64(outline.wall.pow(2) - (near - slice).pow(2)).sqrt()
      inner = min(inner, radius - reach)
    }

    is_open = is_open and inner > 0.0 and slice >= outline.base
    rings.push(Ring {
      height: (F64(slice) + 0.5) * thickness,
      outer: outer * thickness,
      inner: if is_open { inner * thickness } else { 0.0 },
    })
  }

  PlainBottle { foot_radius: F64(outline.foot) / 2.0 * thickness, rings }
}

// These are in hundredths of a millimeter, as the outline is.
fn outside_radii(outline: Outline) -> List<F64> {
  var radii = List<F64>()
  for i, section in outline.sections {
    below = if i == 0 { outline.foot } else { outline.sections[i - 1].diameter }
    for slice in 0..section.height {
      share = share_of_flare(section.curve, (F64(slice) + 0.5) / F64(section.height))
      radii.push((F64(below) + F64(section.diameter - below) * share) / 2.0)
    }
  }

  radii
}

// Returns a slice and a radius for the bottom of each section, and for the mouth.
fn section_ends(outline: Outline) -> List<(Int, F64)> {
  var ends = List<(Int, F64)>(), height = 0, diameter = outline.foot
  for section in outline.sections {
    ends.push((height, F64(diameter) / 2.0))
    height += section.height
    diameter = section.diameter
  }

  ends + [(height - 1, F64(diameter) / 2.0)]
}

pub fn share_of_flare(curve: Curve, rise: F64) -> F64 {
  match curve {
    :straight => rise
    :bowl => (1.0 - rise).acos().sin()
    :dome => 1.0 - rise.asin().cos()
    :ogee => 3.0 * rise.powi(2) - 2.0 * rise.powi(3)
  }
}

// Returns the bottle with a part on it, if there is one.
pub fn PlainBottle.wearing(self, part: Part?) -> PlainBottle {
  if part is some(worn) { PlainBottle { ..self, parts: @parts + [worn] } } else { self }
}

fn Ring.glass(self) -> F64 { pi * (@outer.powi(2) - @inner.powi(2)) * thickness }

pub fn PlainBottle.glass(self) -> F64 { @rings.sum(ring => ring.glass()) }

pub fn PlainBottle.capacity(self) -> F64 { @rings.sum(ring => pi * ring.inner.powi(2) * thickness) }

pub fn PlainBottle.bore(self, depth: F64) -> F64 {
  mouth = F64(@rings.size) * thickness
  reached = @rings.filter(ring => mouth - ring.height <= depth)
  reached.map(ring => 2.0 * ring.inner).min() else panic("a pump reaches the top ring")
}

// An opening is the mouth, or a ring that's narrower inside than some ring below it.
pub fn PlainBottle.narrowest_opening(self) -> F64 {
  openings = @rings.filter(ring => {
    ring.height == @rings[0].height
      or @rings.any(other => other.height < ring.height and other.inner > ring.inner)
  })

  openings.map(ring => 2.0 * ring.inner).min() else panic("a bottle has a mouth")
}

pub fn PlainBottle.solid_height(self) -> F64 {
  F64(@rings.count(ring => ring.inner == 0.0)) * thickness
}

// Returns the angle that the wet part of the ring spans, under a surface that crosses the axis at
// this level.
fn Ring.wet_angle(self, level: F64, slope: F64) -> F64 {
  if @inner == 0.0 { return 0.0 }
  2.0 * ((@height - level) / slope / @inner).clamp(-1.0, 1.0).acos()
}

fn Ring.perfume(self, level: F64, slope: F64) -> F64 {
  angle = @wet_angle(level, slope)
  @inner.powi(2) * (angle - angle.sin()) / 2.0 * thickness
}

// Returns how hard the ring's weight turns the bottle back uphill, about the lower edge of its
// foot.
fn PlainBottle.turning_uphill(self, ring: Ring, level: F64, slope: F64) -> F64 {
  weight = 2.5 * ring.glass() + 0.85 * ring.perfume(level, slope)
  chord = 2.0 * ring.inner * (ring.wet_angle(level, slope) / 2.0).sin()
  weight * (@foot_radius - slope * ring.height) - 0.85 * chord.powi(3) / 12.0 * thickness
}

// The same for its parts. A ring's weight is in milligrams, so theirs is too.
fn PlainBottle.parts_turning_uphill(self, slope: F64) -> F64 {
  @parts.sum(part => {
    height = F64(@rings.size + part.center) * thickness
    1000.0 * F64(part.weight) * (@foot_radius - slope * height)
  })
}

// Says whether it stands with this cap on, and also with it off.
pub fn PlainBottle.stands_both_ways(self, cap: Part?, volume: F64, degrees: F64) -> Bool {
  @stands(volume, degrees) and (cap is none or @wearing(cap).stands(volume, degrees))
}

// Says whether it stays on its foot with every amount of perfume, from none to this volume.
pub fn PlainBottle.stands(self, volume: F64, degrees: F64) -> Bool {
  if degrees <= 0.0 or degrees >= 90.0 { return degrees <= 0.0 }
  slope = degrees.to_radians().tan()

  var low = dry_level, level = -dry_level
  while level - low > level_precision {
    middle = (low + level) / 2.0
    if @rings.sum(ring => ring.perfume(middle, slope)) < volume {
      low = middle
    } else {
      level = middle
    }
  }

  @stands_between(level, level, slope) and @stands_between(dry_level, level, slope)
}

// A ring is at its worst when it's wet just as far as it's beyond the foot. If the bottle would
// stand even with each ring as near to that as these levels allow, it stands at all of them.
fn PlainBottle.stands_between(self, low: F64, high: F64, slope: F64) -> Bool {
  at_worst = @rings.sum(ring => {
    worst_level = ring.height - slope * (@foot_radius - slope * ring.height)
    @turning_uphill(ring, worst_level.clamp(low, high), slope)
  })

  if at_worst + @parts_turning_uphill(slope) > 0.0 { return true }
  middle = (low + high) / 2.0
  high - low > level_precision
    and @stands_between(middle, middle, slope)
    and @stands_between(low, middle, slope)
    and @stands_between(middle, high, slope)
}
