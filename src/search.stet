// The coordinator's decisions in an asynchronous pattern search. It hands out trials, and takes
// their results back in any order. It knows nothing of threads or geometry.
import ./limits { Limits, Measurement }
import ./pattern {
  Direction, Distance, Neighborhood, Nudge, Range, Shape, is_round, is_within, nudged,
}
import ./units { Length, max_length }

// A shape to measure, which is a nudge away from what was the center when it was handed out.
pub data Trial { number: Size, shape: Shape, around: Shape, nudge: Nudge }

// A shape with the result of its trial, whether it won or lost.
pub data MeasuredShape { trial_number: Size, shape: Shape, measurement: Measurement }

pub type Search {
  pub readonly limits: Limits,
  pub readonly center: MeasuredShape,
  pub readonly abandoned: List<MeasuredShape> = [],  // the earlier centers
  pub readonly nearby: Neighborhood,
  steps: List<Distance>,  // There's one for each direction.
  queue: List<Nudge>,
  turn: Direction = 0,  // Directions take turns, so that frequent withdrawals starve none of them.
  running: Set<Shape> = Set(),
  pub readonly measured_count: Size = 1,
  pub readonly withdrawn_count: Size = 0,
  pub readonly late_count: Size = 0,
  // the start, and then every result in the order that they came
  results: ProofOnly<List<MeasuredShape>>,
}
  claim @nearby.center == @center.shape
  claim is_within(@center.shape, @nearby.ranges) and @steps.size == 2 * @nearby.ranges.size
  claim @nearby.is_fresh(@queue)
  claim every nudge in @queue { @nearby.goes_far_enough(nudge, @steps[nudge.direction]) }
  claim if @queue.is_empty() { @nearby.is_surrounded() }

  // Each shape that was handed out is either being measured or has its result, and never both.
  claim every shape: Shape {
    @nearby.tried.has(shape) == (@running.has(shape) or has_shape(@results, shape))
  }
  claim every measured in @results { not @running.has(measured.shape) }
  claim @measured_count == @results.size
  claim @nearby.tried.size == @measured_count + @running.size

  // Every shape that was handed out, and so each one in the history, has only multiples of the
  // unit.
  claim every shape in @nearby.tried { is_round(shape, @nearby.unit) }
  claim is_round(@center.shape, @nearby.unit)
  claim every earlier in @abandoned { is_round(earlier.shape, @nearby.unit) }

  // The search never goes back, so a trial around an abandoned shape stays late.
  claim every earlier in @abandoned { earlier.shape != @center.shape }

  // The history is the start and then each result that the search moved to, just as it came.
  claim @results.size > 0 and @abandoned + [@center] == moves(@limits, @results)

  // No shape that was measured meets every limit with less glass than the best one.
  claim every measured in @results {
    if @limits.are_met_by(measured.measurement) {
      @limits.are_met_by(@center.measurement)
        and @center.measurement.glass <= measured.measurement.glass
    }
  }

  // The best shape is replaced only by one that meets every limit and uses less glass.
  claim every method {
    if @limits.are_met_by(old @center.measurement) and @center != old @center {
      @limits.are_met_by(@center.measurement)
        and @center.measurement.glass < old @center.measurement.glass
    }
  }

  // Of two shapes that miss the carton, it never moves to the one with more overhang.
  claim every method {
    if @limits.carton_is_missed_by(old @center.measurement)
        and @limits.carton_is_missed_by(@center.measurement) {
      @center.measurement.overhang <= old @center.measurement.overhang
    }
  }

  claim every method {
    @limits == old @limits
      and @nearby.ranges == old @nearby.ranges
      and @nearby.unit == old @nearby.unit
  }
  claim every method {
    every shape in old @nearby.tried { @nearby.tried.has(shape) }
  }

// The start counts as the first trial.
pub fn Search.new(
  limits: Limits,
  ranges: [Range],
  unit: Length,
  start: Shape,
  measurement: Measurement,
) -> Search {
  require is_within(start, ranges), is_round(start, unit)
  claim result.nearby.tried.has(start) and result.nearby.tried.size == 1
  claim result.limits == limits and result.nearby.ranges == ranges and result.nearby.unit == unit
  claim result.results == [MeasuredShape { trial_number: 1, shape: start, measurement }]

  steps = List.filled_by(2 * ranges.size, direction => first_step(ranges[direction / 2], unit))
  nearby = Neighborhood { center: start, ranges: copy ranges, unit, tried: Set.of([start]) }
  center = MeasuredShape { trial_number: 1, shape: start, measurement }
  Search { limits, queue: nearby.plan(steps), nearby, results: proof_only([center]), center, steps }
}

// The center is the best shape, once it meets the limits.
pub fn Search.has_best(self) -> Bool {
  claim result == @limits.are_met_by(@center.measurement)

  @limits.verdict(@center.measurement) is :meets
}

pub fn Search.is_finished(self) -> Bool {
  // It doesn't finish while there's a nudge to try, or a result to come.
  claim if result { @nearby.is_surrounded() and not @awaits_a_result() }

  // It does finish once neither is left.
  claim if not result { not @queue.is_empty() or @awaits_a_result() }

  @queue.is_empty() and @running.is_empty()
}

pub spec fn Search.awaits_a_result(self) -> Bool {
  any shape in @nearby.tried { not has_shape(@results, shape) }
}

// Returns none if every nudge of the center has been handed out. A running trial may yet move the
// center, and so lead to more.
pub fn Search.next_trial(edit self) -> Trial? {
  // No shape is handed out twice.
  claim if result is some(trial) {
    not (old @nearby.tried).has(trial.shape) and @nearby.tried.has(trial.shape)
  }

  // No trial is outdated when it starts, or leaves the designer's ranges.
  claim if result is some(trial) {
    trial.around == @center.shape
      and trial.shape
        == nudged(@center.shape, @nearby.unit, trial.nudge.direction, trial.nudge.distance)
      and is_within(trial.shape, @nearby.ranges)
  }

  // Workers get the steps that are stored, and not shorter ones.
  claim if result is some(trial) {
    (old @nearby).goes_far_enough(trial.nudge, @steps[trial.nudge.direction])
  }

  claim if result is none { @nearby.is_surrounded() }
  claim @nearby.tried.size == old @nearby.tried.size + Int(result is not none)
  claim @center == old @center and @steps == old @steps and @results == old @results

  if @queue.is_empty() { return none }
  nudge = @queue.remove(@queue.find_where(queued => queued.direction >= @turn) else 0)
  shape = nudged(@center.shape, @nearby.unit, nudge.direction, nudge.distance)
  @nearby.tried.add(shape)
  @turn = nudge.direction + 1
  @running.add(shape)
  prove every queued in @queue { @nearby.goes_far_enough(queued, @steps[queued.direction]) } by {
    pattern.still_goes_far_enough(old @nearby, @nearby, queued, @steps[queued.direction])
  }

  // Shorter steps are queued before the longer ones have failed, so that nobody waits for those.
  if @queue.is_empty() { @queue = @nearby.plan(@steps) }

  Trial { number: @nearby.tried.size, shape, around: @center.shape, nudge }
}

// Call this once for each trial that was handed out.
pub fn Search.record(edit self, trial: Trial, measurement: Measurement) {
  require @running.has(trial.shape), is_within(trial.shape, @nearby.ranges)

  claim @nearby.tried == old @nearby.tried
  claim @results
    == old @results
      + [MeasuredShape { trial_number: trial.number, shape: trial.shape, measurement }]

  // A better shape is taken at once, and nothing else is.
  claim if @limits.prefers(measurement, old @center.measurement) {
    @center.shape == trial.shape and @center.measurement == measurement
  } else {
    @center == old @center
  }

  // A result from around an abandoned shape never shrinks a step.
  claim if trial.around != old @center.shape {
    every direction, step in @steps { step >= (old @steps)[direction] }
  }

  // If it's a failure, it leaves the steps, the queued nudges and their order just as they were.
  claim if trial.around != old @center.shape and @center == old @center {
    @steps == old @steps and @queue == old @queue and @turn == old @turn
  }

  // A step shrinks only for a failure in its own direction, and then to half of the failed nudge.
  claim every direction, step in @steps {
    if step < (old @steps)[direction] {
      @center == old @center
        and direction == trial.nudge.direction
        and step == max(trial.nudge.distance / 2, 1)
    }
  }

  // A failure around the current shape does shrink it.
  claim if trial.around == old @center.shape and @center == old @center {
    @steps[trial.nudge.direction] <= max(trial.nudge.distance / 2, 1)
  }

  is_late = trial.around != @center.shape
  @running.swap_remove(trial.shape)
  @measured_count += 1
  if is_late { @late_count += 1 }

  measured = MeasuredShape { trial_number: trial.number, shape: trial.shape, measurement }
  @results = proof_only(@results + [measured])

  if @limits.prefers(measurement, @center.measurement) {
    @abandoned.push(replace(edit @center, measured))
    @nearby.center = trial.shape
    grow_steps(edit @steps, trial.nudge)
    @withdrawn_count += @queue.size
    @queue = @nearby.plan(@steps)
  } else if not is_late {
    edit step = @steps[trial.nudge.direction]
    step = min(step, max(trial.nudge.distance / 2, 1))
  }
}

fn first_step(range: Range, unit: Length) -> Distance {
  max((range.most - range.least) / 4 / unit, 1)
}

// What failed around the old center may succeed around the new one, so every step is restored to
// at least the one that won. The winner's is doubled, so that a long way down takes few moves.
fn grow_steps(edit steps: [Distance], winner: Nudge) {
  claim every direction, step in steps { step >= (old steps)[direction] }

  for edit step in steps { step = max(step, winner.distance) }
  steps[winner.direction] = max(steps[winner.direction], min(2 * winner.distance, max_length))
}

spec fn has_shape(results: [MeasuredShape], shape: Shape) -> Bool {
  any measured in results { measured.shape == shape }
}

// Returns the first result, and each later one that beats the last one that was kept.
spec fn moves(limits: Limits, results: [MeasuredShape]) -> [MeasuredShape] {
  claim if results.size > 0 { result.size > 0 and result[0] == results[0] }
  claim every move in result { results.has(move) }

  if results.size <= 1 { return results }
  (earlier, latest) = (moves(limits, results[..results.size - 1]), results[results.size - 1])
  holder = earlier[earlier.size - 1]
  if limits.prefers(latest.measurement, holder.measurement) { earlier + [latest] } else { earlier }
}
