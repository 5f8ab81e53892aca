// A bottle as a stack of rings. Lengths are in hundredths of a millimeter, which is the thickness
// of a slice, so a slice's area is also its volume.
import math { pi }
import ./outline { Outline }
import ./units { Length }

// Each list has a radius for each slice, from the foot up. Solid glass has an inner radius of 0.
pub data Slices { foot_radius: F64, outer: List<F64>, inner: List<F64> }

pub fn Slices.new(outline: Outline) -> Slices {
  outer = outline.radii()
  var inner = inset(outer, outline.wall)

  // Perfume gets down to the base, unless the wall closes the bottle above that.
  closed = if inner.find_last_where(radius => radius <= 0.0) is some(slice) { slice + 1 } else { 0 }
  inner[..min(max(outline.base, closed), inner.size)].fill(0.0)

  Slices { foot_radius: F64(outline.foot) / 2.0, outer, inner }
}

pub fn Slices.capacity(self) -> F64 { pi * math.dot(@inner, @inner) }

pub fn Slices.glass(self) -> F64 { pi * math.dot(@outer, @outer) - @capacity() }

// Returns the radii that stay a wall's thickness away from the outside in every direction. Just
// subtracting the wall would make a flat shoulder paper-thin, and the search would exploit that.
fn inset(outer: [F64], wall: Length) -> List<F64> {
  reach = List.filled_by(2 * wall + 1, i => F64(i * (2 * wall - i)).sqrt())
  var inner = List.filled(outer.size, 0.0)
  Wall { outer, reach }.inset(
    Span { start: 0, end: outer.size },
    Span { start: 0, end: outer.size },
    edit inner,
  )
  inner
}

// The glass behind the outside of slice j reaches reach[thickness + j - i] inward at slice i.
type Wall { outer: [F64], reach: [F64] }

data Span { start: Int, end: Int }

// Sets the inner radii of some slices, each of which is decided by one of the candidates. A higher
// slice is never decided by a lower candidate, since `reach` is concave. So the middle slice
// divides the candidates in two, and each slice costs log(thickness) steps and not 2 * thickness.
fn Wall.inset(self, slices: Span, candidates: Span, edit inner: [F64]) {
  if slices.start == slices.end { return }
  thickness = @reach.size / 2
  middle = (slices.start + slices.end) / 2
  var least = F64.infinity(), decider = middle
  for j in max(candidates.start, middle - thickness)..min(candidates.end, middle + thickness + 1) {
    radius = @outer[j] - @reach[thickness + j - middle]
    if radius < least { (least, decider) = (radius, j) }
  }

  inner[middle] = least
  @inset(Span { ..slices, end: middle }, Span { ..candidates, end: decider + 1 }, edit inner)
  @inset(Span { ..slices, start: middle + 1 }, Span { ..candidates, start: decider }, edit inner)
}
