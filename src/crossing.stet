// Finds where a rising function crosses zero, in few calls, since each one slices a whole bottle.

// A smooth function seldom needs more secant steps than this. After them, every other step bisects.
const trusted_steps = 8

// Returns the first number from low to high whose excess isn't negative, or high + 1 if there's
// none. No number is tried twice.
pub fn find(low: Int, high: Int, guess: Int, excess_at: fn(Int) -> F64) -> Int {
  require low <= guess <= high
  claim low <= result <= high + 1

  // The answer was seen to be enough, and the number before it was seen not to be.
  claim if result <= high {
    any take_sample(tried, _) returned seen { tried == result and seen.is_enough() }
  }

  claim if result > low {
    any take_sample(tried, _) returned seen { tried == result - 1 and not seen.is_enough() }
  }

  var below = low - 1, above = high + 1, at = guess, steps = 0
  var previous: Sample? = none
  loop {
    invariant low - 1 <= below < at < above <= high + 1
    invariant if below >= low {
      any take_sample(tried, _) returned seen { tried == below and not seen.is_enough() }
    }

    sample = take_sample(at, excess_at)
    if sample.is_enough() { above = at } else { below = at }
    if above == below + 1 { return above }

    steps += 1
    is_trusted = steps <= trusted_steps or steps % 2 == 0
    at = if is_trusted and estimate(previous, sample) is some(zero) {
      zero.ceil().to_int_clamped(below + 1, above - 1)
    } else {
      below + (above - below) / 2
    }

    previous = sample
  }
}

data Sample { at: Int, excess: F64 }

// A claim can name this function's calls, but not a parameter's.
fn take_sample(at: Int, excess_at: fn(Int) -> F64) -> Sample {
  Sample { at, excess: excess_at(at) }
}

fn Sample.is_enough(self) -> Bool { @excess >= 0.0 }

// Returns where the line through two samples is zero, or none if it doesn't rise. The first sample
// is followed by its neighbor, which gives the slope.
fn estimate(previous: Sample?, latest: Sample) -> F64? {
  earlier = previous else return F64(if latest.is_enough() { latest.at - 1 } else { latest.at + 1 })
  slope = (latest.excess - earlier.excess) / F64(latest.at - earlier.at)
  if slope > 0.0 { F64(latest.at) - latest.excess / slope } else { none }
}
