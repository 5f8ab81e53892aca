// How far a table can be tilted before a bottle's center of mass passes the edge of its foot.
import math { pi }
import ./crossing
import ./materials { glass_density, perfume_density }
import ./packaging { Part }
import ./pool { Body, Cavity, Pool }
import ./slices { Slices, cubes_in, cubes_per_milliliter }
import ./units { Degrees, Milliliters }

// Angles here are in hundredths of a degree.
const right_angle = 9000

// Returns the steepest slope that the bottle stands on, with every amount of perfume from none to
// this volume, with its pump in, and with its cap on or off.
pub fn steepest_slope(
  slices: Slices,
  volume: Milliliters,
  pump: Part? = none,
  cap: Part? = none,
) -> Degrees {
  // It's tilted with up to this volume. One of the volume's units is a cubic millimeter, which is
  // 100 slices each way.
  claim before TiltedBottle.worst_moment(_, most) {
    identical(most, F64(volume.units) * (100.0 * 100.0 * 100.0))
  }

  foot_radius = slices.foot_radius
  uncapped = with_part(glass_body(slices), pump, slices.outer.size)
  capped = with_part(uncapped, cap, slices.outer.size)
  when_empty = min(rigid_limit(uncapped, foot_radius), rigid_limit(capped, foot_radius))
  if when_empty == 0 { return 0 }

  // The perfume runs downhill, so each angle needs its surfaces found anew. This is the slow part.
  // An amount that tips the bottle at one angle tips it at every steeper one.
  cavity = Cavity(slices.inner)
  first_to_tip = crossing.find(1, when_empty, when_empty, angle => {
    slope = (F64(angle) / 100.0).to_radians().tan()
    TiltedBottle { uncapped, capped, cavity, foot_radius, slope }.worst_moment(cubes_in(volume))
  })

  Degrees.units(first_to_tip - 1)
}

fn glass_body(slices: Slices) -> Body {
  var glass = Body {}
  for slice, outer in slices.outer {
    inner = slices.inner[slice]
    area = pi * (outer * outer - inner * inner)
    glass.volume += area
    glass.upward += area * pool.height_of(slice)
  }

  glass
}

// A part counts as the volume of glass that weighs as much.
fn with_part(glass: Body, part: Part?, mouth_height: Size) -> Body {
  Part { weight, center, .. } = part else return glass
  volume = F64(weight) / glass_density * cubes_per_milliliter
  upward = volume * F64(mouth_height + center)
  Body { volume: glass.volume + volume, upward: glass.upward + upward }
}

fn rigid_limit(glass: Body, foot_radius: F64) -> Int {
  degrees = foot_radius.atan2(glass.upward / glass.volume).to_degrees()
  (100.0 * degrees).floor().to_int(0, right_angle - 1) else panic("the glass is above its foot")
}

// The two bodies are all that's solid, with the cap off and on. `slope` is the tangent of the tilt.
type TiltedBottle {
  uncapped: Body,
  capped: Body,
  cavity: read Cavity,
  foot_radius: F64,
  slope: F64,
}

// Returns the greatest moment that it comes across, which is negative only if no amount up to this
// volume tips the bottle. The moment can have any number of peaks, so each span of levels is halved
// until it's known to be safe, or a pool in it tips the bottle.
fn TiltedBottle.worst_moment(self, volume: F64) -> F64 {
  // It's said to stand only if no level from empty to filled has been passed over.
  claim if result < 0.0 {
    every level in @cavity.drained(@slope).level + 1..=@cavity.settle(volume, @slope).level {
      is_cleared(level)
    }
  }

  // It's said to tip only for a pool that does, and that's no higher than the filled bottle's.
  claim if result >= 0.0 {
    any TiltedBottle.moment(_, pool) returned seen {
      seen >= 0.0 and pool.level <= @cavity.settle(volume, @slope).level
    }
  }

  (empty, filled) = (@cavity.drained(@slope), @cavity.settle(volume, @slope))
  var worst = @moment(filled), spans = Deque<(Pool, Pool)>()
  spans.push_back((empty, filled))
  while worst < 0.0 and spans.pop_front() is some((low, high)) {
    invariant every span in spans { span.1.level <= filled.level }
    invariant if worst < 0.0 {
      every level in empty.level + 1..=filled.level {
        is_cleared(level) or any span in spans { span.0.level < level < span.1.level }
      }
    }

    if high.level - low.level <= 1 or @moment_ceiling(low, high) < 0.0 { continue }
    middle = @cavity.pool_at(low.level + (high.level - low.level) / 2, @slope)
    worst = max(worst, @moment(middle))
    spans.push_back((low, middle))
    spans.push_back((middle, high))
  }

  worst
}

// The bottle was seen to stand at this level, or at every level of a span around it.
spec fn is_cleared(level: Int) -> Bool {
  (any TiltedBottle.moment(_, pool) returned seen { pool.level == level and seen < 0.0 })
    or any TiltedBottle.moment_ceiling(_, low, high) returned ceiling {
      low.level < level < high.level and ceiling < 0.0
    }
}

// Returns how hard the bottle's weight turns it over the lower edge of its foot. It stands while
// that's negative. Either way of having the cap can be the worse, since a cap that's still over the
// foot holds the bottle down.
fn TiltedBottle.moment(self, pool: Pool) -> F64 {
  // It's said to stand just when it stands both ways.
  claim (result < 0.0) == (@moment_of(@uncapped, pool) < 0.0 and @moment_of(@capped, pool) < 0.0)

  max(@moment_of(@uncapped, pool), @moment_of(@capped, pool))
}

fn TiltedBottle.moment_of(self, solid: Body, pool: Pool) -> F64 {
  glass_density * @leverage(solid) + perfume_density * @leverage(pool.perfume)
}

// Returns a body's volume times its lever arm, which is how far beyond the foot a plumb line from
// its center meets the table.
fn TiltedBottle.leverage(self, body: Body) -> F64 {
  body.downhill + @slope * body.upward - @foot_radius * body.volume
}

// No pool between these two has a greater moment than this.
//
// As the level rises, each slice adds to the leverage at a rate of its chord's length times the
// chord's lever arm, divided by the slope. That rate falls only as the chord's length changes,
// or as it moves uphill, which is what wets the slice. A curve whose rate falls by `slowing` in all
// can't get further above its ends than a quarter of that times its span.
fn TiltedBottle.moment_ceiling(self, low: Pool, high: Pool) -> F64 {
  longest_arm = @cavity.widest + max(@foot_radius, @slope * @cavity.height() - @foot_radius)
  wetted = high.perfume.volume - low.perfume.volume
  slowing = (longest_arm * (high.chord_change - low.chord_change) + wetted) / @slope
  bulge = slowing * (high.height() - low.height()) / 4.0
  max(@moment(low), @moment(high)) + perfume_density * bulge
}
