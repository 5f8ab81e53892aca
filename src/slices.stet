// A bottle as a stack of rings, which answers in the designer's units.
//
// Its radii, and the lengths of code that works on them, are in hundredths of a millimeter, which
// is the thickness of a slice. Volumes there are in cubes with that side, so a slice's area is also
// its volume.
import math { pi }
import ./outline { Outline }
import ./units { CubicMillimeters, Length, Milliliters, Millimeters }

const cubes_per_cubic_millimeter = 1e6

pub const cubes_per_milliliter = 1000.0 * cubes_per_cubic_millimeter

// Floating point can leave a diameter this far short, which would round a whole one down by 1.
const float_error = 1e-9

// The claims hold for radii up to 10 m, which is twice what a design can have. They need a bound,
// since floating point is coarser for larger numbers.
const largest_radius = 1e6

// The claims let a diameter be overstated by this, which is 1e-10 mm. That leaves room for
// `float_error`, and for the rounding when it's added to the largest diameter.
const claimed_tolerance = 1e-8

pub fn cubes_in(volume: Milliliters) -> F64 { F64(volume.units) * cubes_per_cubic_millimeter }

// Each list has a radius for each slice, from the foot up. Solid glass has an inner radius of 0.
pub data Slices { foot_radius: F64, outer: List<F64>, inner: List<F64> }

pub fn Slices.new(outline: Outline) -> Slices {
  outer = outline.radii()
  var inner = inset(pinched(outer, outline), outline.wall)

  // Perfume gets down to the base, unless the wall closes the bottle above that.
  closed = if inner.find_last_where(radius => radius <= 0.0) is some(slice) { slice + 1 } else { 0 }
  inner[..min(max(outline.base, closed), inner.size)].fill(0.0)

  Slices { foot_radius: F64(outline.foot) / 2.0, outer, inner }
}

// This is rounded down.
pub fn Slices.capacity(self) -> Milliliters {
  Milliliters.units(rounded_down(cubes_within(@inner) / cubes_per_cubic_millimeter))
}

// Returns how many cubic millimeters it holds beyond this volume, without rounding. That's negative
// if it holds less.
pub fn Slices.room_beyond(self, volume: Milliliters) -> F64 {
  cubes_within(@inner) / cubes_per_cubic_millimeter - F64(volume.units)
}

// This is rounded down.
pub fn Slices.glass(self) -> CubicMillimeters {
  cubes = cubes_within(@outer) - cubes_within(@inner)
  CubicMillimeters.units(rounded_down(100.0 * cubes / cubes_per_cubic_millimeter))
}

// Returns the least inside diameter within this depth of the mouth, rounded down. The lowest slice
// is solid, so that's 0 for a depth that's more than the bottle's.
pub fn Slices.bore(self, depth: Length) -> Millimeters {
  // No slice that the pump reaches is narrower.
  claim every radius in @inner.last_items(depth) {
    if 0.0 <= radius <= largest_radius { passes_through(result, radius) }
  }

  whole_diameter(@inner.last_items(depth).min() else panic("a bottle has a slice"))
}

// Returns the least inside diameter of any opening, rounded down.
pub fn Slices.narrowest_opening(self) -> Millimeters {
  // No opening is narrower.
  claim if @inner.all(radius => 0.0 <= radius <= largest_radius) {
    every slice, radius in @inner {
      if @is_opening(slice) { passes_through(result, radius) }
    }
  }

  var narrowest = @inner.last() else panic("a bottle has a slice")
  var widest_below = 0.0
  for at, radius in @inner {
    invariant if @inner.all(other => 0.0 <= other <= largest_radius) {
      0.0 <= widest_below and 0.0 <= narrowest <= @inner[@inner.size - 1] and every slice in 0..at {
        @inner[slice] <= widest_below and if @is_opening(slice) { narrowest <= @inner[slice] }
      }
    }

    if radius < widest_below and radius < narrowest { narrowest = radius }
    if radius > widest_below { widest_below = radius }
  }

  whole_diameter(narrowest)
}

// An opening is the mouth, or a slice that's narrower inside than some slice below it. So a tapered
// bottom is none.
spec fn Slices.is_opening(self, slice: Int) -> Bool {
  0 <= slice < @inner.size
    and (slice == @inner.size - 1 or any below in 0..slice { @inner[slice] < @inner[below] })
}

spec fn passes_through(diameter: Millimeters, radius: F64) -> Bool {
  F64(diameter.units) <= 2.0 * radius + claimed_tolerance
}

// Returns the height of the solid glass at the bottom, which includes the base.
pub fn Slices.solid_height(self) -> Millimeters {
  Millimeters.units(@inner.find_where(radius => radius > 0.0) else @inner.size)
}

fn cubes_within(radii: [F64]) -> F64 { pi * math.dot(radii, radii) }

fn rounded_down(volume: F64) -> Int {
  volume.floor().to_int() else panic("a bottle that fits in memory has a volume that fits an Int")
}

fn whole_diameter(radius: F64) -> Millimeters {
  hundredths = (2.0 * radius + float_error).floor().to_int() else panic("a radius is finite")
  Millimeters.units(hundredths)
}

// An outline is narrowest at the end of a section, and where it's level there, the middle of the
// nearest slice is far wider. So the wall is set in from these radii, in which the slice above each
// end, or below the mouth, is no wider than that end.
fn pinched(outer: [F64], outline: Outline) -> List<F64> {
  var radii = copy outer, top = 0
  radii[0] = min(radii[0], F64(outline.foot) / 2.0)
  for section in outline.sections {
    top += section.height
    slice = min(top, radii.size - 1)
    radii[slice] = min(radii[slice], F64(section.diameter) / 2.0)
  }

  radii
}

// Returns the radii that stay a wall's thickness away from the outside in every direction. Just
// subtracting the wall would make a flat shoulder paper-thin, and the search would exploit that.
//
// Each radius is decided by the outside of one nearby slice, and a higher slice never has a lower
// decider, since `reach` is concave. So the slices are done at finer and finer strides, and each
// looks only between its neighbors' deciders. That's log(wall) steps a slice, and not 2 * wall.
fn inset(outer: [F64], wall: Length) -> List<F64> {
  // The glass behind the outside of slice j reaches reach[wall + j - i] inward at slice i.
  reach = List.filled_by(2 * wall + 1, i => F64(i * (2 * wall - i)).sqrt())
  var inner = List.filled(outer.size, 0.0), deciders = List<Size>.filled(outer.size, 0)
  for power in reverse 0..u64(outer.size).bit_width() {
    stride = 1 << power
    var i = stride - 1
    while i < outer.size {
      first = max(i - wall, if i >= stride { deciders[i - stride] } else { 0 })
      last = min(i + wall, deciders.get(i + stride) else (outer.size - 1))
      (radius, offset) = least_difference(outer[first..last + 1], reach[wall + first - i..])
      inner[i] = radius
      deciders[i] = first + offset
      i += 2 * stride
    }
  }

  inner
}

// Returns the least of outer[k] - reach[k], and the first k that has it.
inline fn least_difference(outer: [F64], reach: [F64]) -> (F64, Size) {
  require 0 < outer.size <= reach.size

  var least = outer[0] - reach[0], at: Size = 0, k = 1
  while k < outer.size {
    if outer[k] - reach[k] < least { (least, at) = (outer[k] - reach[k], k) }
    k += 1
  }

  (least, at)
}
