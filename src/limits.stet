// What a bottle has to achieve, and which of two bottles is the better.
import ./packaging { Packaging }
import ./units { CubicMillimeters, Degrees, Length, Milliliters, Millimeters, millimeters }

pub data Measurement {
  glass: CubicMillimeters,
  capacity: Milliliters,
  bore: Millimeters? = none,  // This is measured only for a pump.
  tall: Millimeters,          // This includes what stands above the mouth.
  wide: Millimeters,
  // How much too tall it is for the carton, plus how much too wide its foot and each section's top
  // are.
  overhang: Millimeters = 0,
  // The steepest slope that it stands on. That's slow to find, so a bottle that misses another
  // limit has none.
  tilt: Degrees?,
  // The size that was given to the design's fitted dimension, if it has one.
  fitted: Length? = none,
}

// The least capacity and tilt that will do, and what the bottle is sold with.
pub data Limits { capacity: Milliliters, tilt: Degrees, packaging: Packaging = Packaging {} }

// A higher rank is better. A bottle can trade height for width, so those two misses rank alike.
pub table Verdict | rank: Int {
  too_small       | 0
  too_tight       | 1
  too_tall        | 2
  too_wide        | 2
  tips            | 3
  meets           | 4
}

pub fn Limits.verdict(self, bottle: Measurement) -> Verdict {
  claim (result is :meets) == @are_met_by(bottle)
  claim (result is :tips | :meets) == @apart_from_tilt_are_met_by(bottle)

  if @upright_miss(bottle) is some(miss) { return miss }
  if bottle.tilt is some(tilt) and tilt >= @tilt { :meets } else { :tips }
}

// Returns the first limit that it misses, of those that can be judged without tilting it.
pub fn Limits.upright_miss(self, bottle: Measurement) -> Verdict? {
  if bottle.capacity < @capacity { return :too_small }
  if @packaging.pump is some(pump) and (bottle.bore else 0) < millimeters(pump.bore) {
    return :too_tight
  }

  carton = try @packaging.carton
  if bottle.tall > millimeters(carton.height) { return :too_tall }
  if bottle.wide > millimeters(carton.width) { return :too_wide }
  none
}

// Of two bottles that miss the same limit, the nearer miss is preferred, so that a search can find
// its way from a poor start. A tie goes to the holder.
pub fn Limits.prefers(self, challenger: Measurement, holder: Measurement) -> Bool {
  claim if @are_met_by(holder) {
    result == (@are_met_by(challenger) and challenger.glass < holder.glass)
  }

  claim if @are_met_by(challenger) and not @are_met_by(holder) { result }

  // Of two that miss the carton, the one with less overhang is nearer.
  claim if @carton_is_missed_by(challenger)
      and @carton_is_missed_by(holder)
      and challenger.overhang != holder.overhang {
    result == (challenger.overhang < holder.overhang)
  }

  verdict = @verdict(challenger)
  if verdict.rank != @verdict(holder).rank { return verdict.rank > @verdict(holder).rank }
  match verdict {
    :too_small => challenger.capacity > holder.capacity
    :too_tight => (challenger.bore else 0) > (holder.bore else 0)
    :too_tall | :too_wide => is_nearer_to_carton(challenger, holder)
    :tips => (challenger.tilt else 0) > (holder.tilt else 0)
    :meets => challenger.glass < holder.glass
  }
}

fn is_nearer_to_carton(challenger: Measurement, holder: Measurement) -> Bool {
  if challenger.overhang != holder.overhang { return challenger.overhang < holder.overhang }
  if challenger.tall != holder.tall { return challenger.tall < holder.tall }

  // A later nudge can give up room to spare, and so save overhang.
  challenger.capacity > holder.capacity
}

pub spec fn Limits.are_met_by(self, bottle: Measurement) -> Bool {
  @apart_from_tilt_are_met_by(bottle) and bottle.tilt is some(tilt) and tilt >= @tilt
}

// It meets every limit but the tilt.
pub spec fn Limits.apart_from_tilt_are_met_by(self, bottle: Measurement) -> Bool {
  bottle.capacity >= @capacity
    and (if @packaging.pump is some(pump) { bottle.bore is some(bore) and bore.units >= pump.bore })
    and if @packaging.carton is some(carton) {
      bottle.tall.units <= carton.height and bottle.wide.units <= carton.width
    }
}

// A bottle that's too small or too tight is judged by that, and not by its carton.
pub spec fn Limits.carton_is_missed_by(self, bottle: Measurement) -> Bool {
  @verdict(bottle) is :too_tall | :too_wide
}

// This is why a search needn't look at a shape again: what lost once would lose to every later
// holder.
pub proof fn a_loser_stays_beaten(
  limits: Limits,
  loser: Measurement,
  holder: Measurement,
  successor: Measurement,
) {
  require not limits.prefers(loser, holder), limits.prefers(successor, holder)
  claim not limits.prefers(loser, successor) and not limits.prefers(holder, successor)
}
