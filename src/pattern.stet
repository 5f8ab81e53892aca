// The pattern of a pattern search: the shapes that differ from a center in just one dimension.
import ./units { Length, max_length }

// A size for each adjustable dimension.
pub type Shape = List<Length>

pub data Range { least: Length, most: Length } where least <= most

// Direction 2n makes dimension n smaller, and direction 2n + 1 makes it larger.
pub type Direction = Size

// A number of units. The unit is the length that every size is a multiple of.
pub type Distance = Int where 1 <= it <= max_length

pub data Nudge { direction: Direction, distance: Distance }

pub fn is_within(shape: [Length], ranges: [Range]) -> Bool {
  shape.size == ranges.size
    and every i in 0..shape.size { ranges[i].least <= shape[i] <= ranges[i].most }
}

pub fn is_round(shape: [Length], unit: Length) -> Bool { shape.all(size => size % unit == 0) }

pub spec fn size_after(center: [Length], unit: Length, direction: Direction, distance: Int) -> Int {
  center[direction / 2] + (2 * (direction % 2) - 1) * distance * unit
}

// Returns how many whole units the center can move before it leaves its range.
pub fn room(center: [Length], ranges: [Range], unit: Length, direction: Direction) -> Int {
  require direction < 2 * center.size, center.size == ranges.size
  claim never panics

  // Going that far stays in the range, and ends less than a unit from its end.
  claim if direction % 2 == 1 {
    0 <= ranges[direction / 2].most - size_after(center, unit, direction, result) < unit
  } else {
    0 <= size_after(center, unit, direction, result) - ranges[direction / 2].least < unit
  }

  (size, range) = (center[direction / 2], ranges[direction / 2])
  gap = if direction % 2 == 0 { size - range.least } else { range.most - size }
  gap.floor_div(unit)
}

pub fn nudged(center: Shape, unit: Length, direction: Direction, distance: Distance) -> Shape {
  require direction < 2 * center.size
  proved require 1 <= size_after(center, unit, direction, distance) <= max_length
  claim never panics
  claim result.size == center.size
  claim every i, size in result {
    size
      == if i == direction / 2 { size_after(center, unit, direction, distance) } else { center[i] }
  }

  claim if is_round(center, unit) { is_round(result, unit) }

  var shape = copy center
  shape[direction / 2] += if direction % 2 == 0 { -distance * unit } else { distance * unit }
  shape
}

// A nudge goes the whole step, unless its range ends first or it's half of one that has been tried.
pub spec fn goes_far_enough(
  center: Shape,
  ranges: [Range],
  unit: Length,
  nudge: Nudge,
  step: Distance,
  tried: Set<Shape>,
) -> Bool {
  most = room(center, ranges, unit, nudge.direction)
  nudge.distance >= min(step, most) or any longer in 2..most + 1 {
    longer / 2 == nudge.distance and tried.has(nudged(center, unit, nudge.direction, longer))
  }
}

// Returns a distance that leads to a shape that hasn't been tried. That's the step, or as much of
// it as there's room for, halved as often as it has to be.
pub fn untried_distance(
  center: Shape,
  ranges: [Range],
  unit: Length,
  direction: Direction,
  step: Distance,
  tried: Set<Shape>,
) -> Distance? {
  require is_within(center, ranges), direction < 2 * center.size

  claim if result is some(distance) {
    distance <= step
      and distance <= room(center, ranges, unit, direction)
      and not tried.has(nudged(center, unit, direction, distance))
      and goes_far_enough(center, ranges, unit, Nudge { direction, distance }, step, tried)
  }

  claim if result is none and room(center, ranges, unit, direction) > 0 {
    tried.has(nudged(center, unit, direction, 1))
  }

  var distance = min(step, room(center, ranges, unit, direction))
  if distance == 0 { return none }
  while tried.has(nudged(center, unit, direction, distance)) {
    if distance == 1 { return none }
    distance /= 2
  }

  distance
}
