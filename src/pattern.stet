// The pattern of a pattern search: the shapes that differ from a center in just one dimension.
import ./units { Length }

// A size for each adjustable dimension.
pub type Shape = List<Length>

pub data Range { least: Length, most: Length } where least <= most

// Direction 2n makes dimension n smaller, and direction 2n + 1 makes it larger.
pub type Direction = Size

pub data Nudge { direction: Direction, distance: Length }

pub fn is_within(shape: [Length], ranges: [Range]) -> Bool {
  shape.size == ranges.size
    and every i in 0..shape.size { ranges[i].least <= shape[i] <= ranges[i].most }
}

pub spec fn size_after(center: [Length], direction: Direction, distance: Int) -> Int {
  center[direction / 2] + (2 * (direction % 2) - 1) * distance
}

// Returns how far the center can move before it leaves its range.
pub fn room(center: [Length], ranges: [Range], direction: Direction) -> Int {
  require direction < 2 * center.size, center.size == ranges.size
  claim never panics

  // Going that far reaches the end of the range.
  claim size_after(center, direction, result)
    == if direction % 2 == 1 { ranges[direction / 2].most } else { ranges[direction / 2].least }

  dimension = direction / 2
  range = ranges[dimension]
  if direction % 2 == 0 { center[dimension] - range.least } else { range.most - center[dimension] }
}

pub fn nudged(center: Shape, direction: Direction, distance: Length) -> Shape {
  require direction < 2 * center.size
  proved require 1 <= size_after(center, direction, distance) <= units.max_length
  claim never panics
  claim result.size == center.size
  claim every i, size in result {
    size == if i == direction / 2 { size_after(center, direction, distance) } else { center[i] }
  }

  var shape = copy center
  shape[direction / 2] += if direction % 2 == 0 { -distance } else { distance }
  shape
}

// A nudge goes the whole step, unless its range ends first or it's half of one that has been tried.
pub spec fn goes_far_enough(
  center: Shape,
  ranges: [Range],
  nudge: Nudge,
  step: Length,
  tried: Set<Shape>,
) -> Bool {
  most = room(center, ranges, nudge.direction)
  nudge.distance >= min(step, most) or any longer in 2..most + 1 {
    longer / 2 == nudge.distance and tried.has(nudged(center, nudge.direction, longer))
  }
}

// Returns a distance that leads to a shape that hasn't been tried. That's the step, or as much of
// it as there's room for, halved as often as it has to be.
pub fn untried_distance(
  center: Shape,
  ranges: [Range],
  direction: Direction,
  step: Length,
  tried: Set<Shape>,
) -> Length? {
  require is_within(center, ranges), direction < 2 * center.size

  claim if result is some(distance) {
    distance <= step
      and distance <= room(center, ranges, direction)
      and not tried.has(nudged(center, direction, distance))
      and goes_far_enough(center, ranges, Nudge { direction, distance }, step, tried)
  }

  claim if result is none and room(center, ranges, direction) > 0 {
    tried.has(nudged(center, direction, 1))
  }

  var distance = min(step, room(center, ranges, direction))
  if distance == 0 { return none }
  while tried.has(nudged(center, direction, distance)) {
    if distance == 1 { return none }
    distance /= 2
  }

  distance
}
