// Where the perfume settles in a tilted bottle. This is worked out in the bottle's own frame, where
// the axis is upright and the surface slopes. Lengths are in slices.
import math { pi }
import ./crossing

// The surface is placed to within this part of a slice. A thousandth isn't enough: in a shallow
// bottle, the extra perfume can change the tilt that's printed.
const levels_per_slice = 1 << 20

const lanes = 8

// A volume, with its moments: the volume times its center's height above the foot, and times its
// center's distance downhill from the axis.
pub data Body { volume: F64 = 0.0, upward: F64 = 0.0, downhill: F64 = 0.0 }

// The perfume under a surface that crosses the axis at `level`.
//
// The surface cuts each slice along a chord. As the level rises, that grows to the slice's diameter
// and shrinks to nothing again. `chord_change` adds up all that growing and shrinking so far.
pub data Pool { level: Int, perfume: Body, chord_change: F64 }

// below[n] is the room in the lowest n slices, and their `chord_change` once they're covered.
pub type Cavity { radii: [F64], pub readonly widest: F64, below: List<(Body, F64)> }

pub fn Cavity.new(radii: [F64]) -> Cavity {
  var below = List.filled(radii.size + 1, (Body {}, 0.0))
  var total = Body {}, chord_change = 0.0, widest = 0.0
  for slice, radius in radii {
    area = pi * radius * radius
    total.volume += area
    total.upward += area * height_of(slice)
    chord_change += 4.0 * radius
    below[slice + 1] = (total, chord_change)
    if radius > widest { widest = radius }
  }

  Cavity { radii, widest, below }
}

// Returns the pool that a volume of perfume makes when the tangent of the tilt is `slope`.
pub fn Cavity.settle(self, volume: F64, slope: F64) -> Pool {
  require slope > 0.0

  margin = @reach(slope)
  upright_level = @below.partition_point(((room, _)) => room.volume < volume)
  var settled = @pool_at((@radii.size + margin) * levels_per_slice, slope)
  _ = crossing.find(
    -margin * levels_per_slice,
    (@radii.size + margin) * levels_per_slice,
    upright_level * levels_per_slice,
    level => {
      pool = @pool_at(level, slope)

      // After a level that holds enough, only lower ones are tried.
      if pool.perfume.volume >= volume { settled = pool }
      pool.perfume.volume - volume
    },
  )

  settled
}

// Returns a pool whose surface is below every slice.
pub fn Cavity.drained(self, slope: F64) -> Pool {
  @pool_at(-@reach(slope) * levels_per_slice, slope)
}

pub fn Cavity.height(self) -> F64 { F64(@radii.size) }

pub inline fn height_of(slice: Int) -> F64 { F64(slice) + 0.5 }

// The surface cuts no slice that's this far from where it crosses the axis.
fn Cavity.reach(self, slope: F64) -> Int {
  2 + ((slope * @widest).ceil().to_int() else panic("the tilt is less than a right angle"))
}

pub fn Cavity.pool_at(self, level: Int, slope: F64) -> Pool {
  first_cut = (level / levels_per_slice - @reach(slope)).clamp(0, @radii.size)
  first_dry = (level / levels_per_slice + @reach(slope)).clamp(0, @radii.size)
  (perfume, chord_change) = @below[first_cut]
  var pool = Pool { level, perfume, chord_change }
  add_cut_slices(edit pool, @radii[..first_dry], first_cut, 1.0 / slope)
  pool
}

pub fn Pool.height(self) -> F64 { F64(@level) / F64(levels_per_slice) }

// Adds the wet part of each slice from `first` on. The surface's edge moves `run` downhill with
// each.
simd fn add_cut_slices(edit pool: Pool, radii: [F64], first: Size, run: F64) {
  level = pool.height()
  var volume = [0.0; lanes], upward = [0.0; lanes], downhill = [0.0; lanes]
  var chord_change = [0.0; lanes], height = [0.0; lanes]
  for k in 0..lanes { height[k] = height_of(first + k) }

  for at in first..radii.size by lanes {
    var radius = [0.0; lanes]
    if at + lanes <= radii.size {
      for k in 0..lanes { radius[k] = radii[at + k] }
    } else {
      for k in 0..lanes { radius[k] = radii.get(at + k) else 0.0 }
    }

    for k in 0..lanes {
      (area, moment, width) = segment(radius[k], (height[k] - level) * run)
      volume[k] += area
      upward[k] += area * height[k]
      downhill[k] += moment
      chord_change[k] += if height[k] >= level { width } else { 4.0 * radius[k] - width }
      height[k] += F64(lanes)
    }
  }

  for k in 0..lanes {
    pool.perfume.volume += volume[k]
    pool.perfume.upward += upward[k]
    pool.perfume.downhill += downhill[k]
    pool.chord_change += chord_change[k]
  }
}

// Returns the area of the part of a disc that's beyond a chord, its moment about the center, and
// the chord's length.
inline fn segment(radius: F64, chord: F64) -> (F64, F64, F64) {
  ratio = chord / radius
  cosine = if chord >= radius { 1.0 } else if chord <= -radius { -1.0 } else { ratio }
  sine = (1.0 - cosine * cosine).sqrt()
  half_width = radius * sine
  (
    radius * radius * (arccosine(cosine) - cosine * sine),
    2.0 / 3.0 * half_width * half_width * half_width,
    2.0 * half_width,
  )
}

// Abramowitz and Stegun's formula 4.4.46, which unlike the library's acos can run in vector lanes.
inline fn arccosine(x: F64) -> F64 {
  a = x.abs()
  high_terms = 0.0308918810 + a * (-0.0170881256 + a * (0.0066700901 - a * 0.0012624911))
  factor =
    1.5707963050 + a * (-0.2145988016 + a * (0.0889789874 + a * (-0.0501743046 + a * high_terms)))
  angle = (1.0 - a).sqrt() * factor
  if x < 0.0 { pi - angle } else { angle }
}
