// The pattern of a pattern search: the shapes that differ from a center in just one dimension.
import ./units { Length, max_length }

// A size for each adjustable dimension.
pub type Shape = List<Length>

pub data Range { least: Length, most: Length } where least <= most

// Direction 2n makes dimension n smaller, and direction 2n + 1 makes it larger.
pub type Direction = Size

// A number of units. The unit is the length that every size is a multiple of.
pub type Distance = Int where 1 <= it <= max_length

pub data Nudge { direction: Direction, distance: Distance }

pub fn is_within(shape: [Length], ranges: [Range]) -> Bool {
  shape.size == ranges.size
    and every i in 0..shape.size { ranges[i].least <= shape[i] <= ranges[i].most }
}

pub fn is_round(shape: [Length], unit: Length) -> Bool { shape.all(size => size % unit == 0) }

pub spec fn size_after(center: [Length], unit: Length, direction: Direction, distance: Int) -> Int {
  center[direction / 2] + (2 * (direction % 2) - 1) * distance * unit
}

pub fn nudged(center: Shape, unit: Length, direction: Direction, distance: Distance) -> Shape {
  require direction < 2 * center.size
  proved require 1 <= size_after(center, unit, direction, distance) <= max_length
  claim never panics
  claim result.size == center.size
  claim every i, size in result {
    size
      == if i == direction / 2 { size_after(center, unit, direction, distance) } else { center[i] }
  }

  claim if is_round(center, unit) { is_round(result, unit) }

  var shape = copy center
  shape[direction / 2] += if direction % 2 == 0 { -distance * unit } else { distance * unit }
  shape
}

// All that decides which nudges are left to try.
pub data Neighborhood {
  center: Shape,
  ranges: List<Range>,
  unit: Length,
  tried: Set<Shape>,  // This includes the shapes that are still being measured.
}

// Returns a nudge for each direction that still leads to a new shape.
pub fn Neighborhood.plan(self, steps: [Distance]) -> List<Nudge> {
  proved require is_within(@center, @ranges), steps.size == 2 * @ranges.size
  claim @is_fresh(result)
  claim every nudge in result { @goes_far_enough(nudge, steps[nudge.direction]) }
  claim if result.is_empty() { @is_surrounded() }

  var nudges = List<Nudge>()
  for direction, step in steps {
    if @untried_distance(direction, step) is some(distance) {
      nudges.push(Nudge { direction, distance })
    }
  }

  nudges
}

// Returns a distance that leads to a shape that hasn't been tried. That's the step, or as much of
// it as there's room for, halved as often as it has to be.
fn Neighborhood.untried_distance(self, direction: Direction, step: Distance) -> Distance? {
  proved require is_within(@center, @ranges), direction < 2 * @center.size

  claim if result is some(distance) {
    distance <= step
      and distance <= @room(direction)
      and not @has_tried(direction, distance)
      and @goes_far_enough(Nudge { direction, distance }, step)
  }

  claim if result is none and @room(direction) > 0 { @has_tried(direction, 1) }

  var distance = min(step, @room(direction))
  if distance == 0 { return none }
  while @tried.has(nudged(@center, @unit, direction, distance)) {
    if distance == 1 { return none }
    distance /= 2
  }

  distance
}

// Returns how many whole units the center can move before it leaves its range.
fn Neighborhood.room(self, direction: Direction) -> Int {
  require direction < 2 * @center.size, @center.size == @ranges.size
  claim never panics

  // Going that far stays in the range, and ends less than a unit from its end.
  claim if direction % 2 == 1 {
    0 <= @ranges[direction / 2].most - size_after(@center, @unit, direction, result) < @unit
  } else {
    0 <= size_after(@center, @unit, direction, result) - @ranges[direction / 2].least < @unit
  }

  (size, range) = (@center[direction / 2], @ranges[direction / 2])
  gap = if direction % 2 == 0 { size - range.least } else { range.most - size }
  gap.floor_div(@unit)
}

spec fn Neighborhood.has_tried(self, direction: Direction, distance: Distance) -> Bool {
  @tried.has(nudged(@center, @unit, direction, distance))
}

// A nudge goes the whole step, unless its range ends first or it's half of one that has been tried.
pub spec fn Neighborhood.goes_far_enough(self, nudge: Nudge, step: Distance) -> Bool {
  most = @room(nudge.direction)
  nudge.distance >= min(step, most) or any longer in 2..most + 1 {
    longer / 2 == nudge.distance and @has_tried(nudge.direction, longer)
  }
}

// Each nudge leads to a new shape within the ranges, and no two go the same way.
pub spec fn Neighborhood.is_fresh(self, queue: [Nudge]) -> Bool {
  (every nudge in queue {
    nudge.direction < 2 * @ranges.size
      and nudge.distance <= @room(nudge.direction)
      and not @has_tried(nudge.direction, nudge.distance)
  })
    and every j in 0..queue.size {
      every i in 0..j { queue[i].direction < queue[j].direction }
    }
}

// Every shape that's one unit from the center has been tried.
pub spec fn Neighborhood.is_surrounded(self) -> Bool {
  every direction in 0..2 * @ranges.size {
    if @room(direction) > 0 { @has_tried(direction, 1) }
  }
}

// Trying more shapes only gives a nudge more reasons to be short.
pub proof fn still_goes_far_enough(
  earlier: Neighborhood,
  later: Neighborhood,
  nudge: Nudge,
  step: Distance,
) {
  require is_within(earlier.center, earlier.ranges), nudge.direction < 2 * earlier.ranges.size
  require identical(later, Neighborhood { ..earlier, tried: later.tried })
  require every shape in earlier.tried { later.tried.has(shape) }
  require earlier.goes_far_enough(nudge, step)
  claim later.goes_far_enough(nudge, step)
}
