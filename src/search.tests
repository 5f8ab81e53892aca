import random
import sim
import tasks
import ./units { CubicMillimeters, Degrees, Milliliters }

type Workers = Int where 1 <= it <= 12
type Unit = Int where 1 <= it <= 40

const wanted = Limits { capacity: 50, tilt: 20 }
const two_ranges = [Range { least: 100, most: 180 }, Range { least: 100, most: 180 }]

pub fn sound(glass: CubicMillimeters) -> Measurement {
  Measurement { glass, capacity: 50, tall: 60, wide: 40, tilt: 20 }
}

fn new_search() -> Search { Search(wanted, two_ranges, 1, [140, 140], sound(30)) }

pub fn hand_out(edit search: Search) -> Trial { search.next_trial() else panic("there's a trial") }

test "each direction is tried at a quarter of its range, and then at half of that" {
  var search = new_search()
  for expected in [[120, 140], [160, 140], [140, 120], [140, 160], [130, 140], [150, 140]] {
    expect hand_out(edit search).shape == expected
  }
}

test "a first step and its halves are rounded down to whole units, and are at least one" {
  (least, most, sizes) = each(
    (100, 380, "170 310 210 270 230 250"),
    (101, 381, "170 310 210 270 230 250"),  // The multiples in this range span less than 280.
    (101, 380, "180 300 210 270 230 250"),
    (225, 259, "230 250"),
    (231, 279, "250"),
    (231, 249, ""),
  )
  trials = remaining_trials(Search(wanted, [Range { least, most }], 10, [240], sound(30)))
  expect trials.map(trial => "{trial.shape[0]}").join(" ") == sizes
}

test "a tie, more glass or a missed limit halves one step and keeps the best shape" {
  var search = new_search()
  failure = each(
    sound(30),
    sound(31),
    Measurement { ..sound(1), capacity: 49.999, tilt: none },
    Measurement { ..sound(1), tilt: 19.99 },
  )
  trial = hand_out(edit search)
  search.record(trial, failure)
  expect search.center.shape == [140, 140] and search.steps == [10, 20, 20, 20]
}

test "failures in one direction leave half of the shortest, whichever ends first" {
  var search = new_search()
  trials = List.filled_by(9, _ => hand_out(edit search))
  for ended in each([0, 8], [8, 0]) { search.record(trials[ended], sound(31)) }
  expect trials[8].shape == [135, 140] and search.steps == [2, 20, 20, 20]
}

test "a success restores the steps that had failed" {
  var search = new_search()
  trials = List.filled_by(3, _ => hand_out(edit search))
  search.record(trials[0], sound(31))
  search.record(trials[2], sound(29))
  expect search.steps == [20, 20, 40, 20]
}

test "a success moves the center at once, and withdraws the queue" {
  var search = new_search()
  trial = hand_out(edit search)
  search.record(trial, sound(29))
  expect search.center
    == MeasuredShape { trial_number: 2, shape: [120, 140], measurement: sound(29) }
  expect search.withdrawn_count == 3 and search.steps == [40, 20, 20, 20]
  expect hand_out(edit search).shape == [130, 140]  // A whole step would lead back to the start.
  expect hand_out(edit search).shape == [120, 120]
}

test "a late result has to beat the current best, and shrinks no step" {
  var search = new_search()
  slow = hand_out(edit search)
  quick = hand_out(edit search)
  search.record(quick, sound(20))

  (glass, shape, steps) = each(
    (CubicMillimeters(25), [160, 140], [20, 40, 20, 20]),
    (CubicMillimeters(15), [120, 140], [40, 40, 20, 20]),
  )
  search.record(slow, sound(glass))
  expect search.center.shape == shape and search.steps == steps and search.late_count == 1
}

test "the history has each shape that won, late or not, with its own number and measurement" {
  var search = new_search()
  trials = List.filled_by(4, _ => hand_out(edit search))
  search.record(trials[2], sound(25))
  search.record(trials[3], sound(26))
  search.record(trials[0], sound(24))
  expect search.abandoned + [search.center] == [
    MeasuredShape { trial_number: 1, shape: [140, 140], measurement: sound(30) },
    MeasuredShape { trial_number: 4, shape: [140, 120], measurement: sound(25) },
    MeasuredShape { trial_number: 2, shape: [120, 140], measurement: sound(24) },
  ]
}

fn remaining_trials(take search: Search) -> List<Trial> {
  var trials = List<Trial>()
  while search.next_trial() is some(trial) { trials.push(trial) }
  trials
}

test "after a late failure, workers get the trials that they would have got without it" {
  var search = new_search()
  trials = List.filled_by(4, _ => hand_out(edit search))
  search.record(trials[3], sound(20))
  expected = remaining_trials(search)
  expect expected[0].shape == [120, 160]

  search.record(trials[each(0..3)], each(sound(25), Measurement { ..sound(1), tilt: 5 }))
  expect remaining_trials(search) == expected
}

test "a shape that's still running isn't handed out again around a new center" {
  var search = new_search()
  trials = List.filled_by(5, _ => hand_out(edit search))
  expect trials[0].shape == [120, 140] and trials[4].shape == [130, 140]
  search.record(trials[4], sound(29))
  while search.next_trial() is some(trial) { expect trial.shape != [120, 140] }
  expect not search.is_finished()
}

fn after(take search: Search, trial: Trial, measurement: Measurement) -> Search {
  search.record(trial, measurement)
  search
}

test "a search waits for its last result, and takes none twice" {
  var search = Search(wanted, [Range { least: 6, most: 8 }], 1, [7], sound(30))
  (first, second) = (hand_out(edit search), hand_out(edit search))
  search.record(first, sound(31))
  expect not search.is_finished()
  search.record(second, sound(31))
  expect search.is_finished()

  sim.allow_panics(1)
  expect tasks.isolated(() => after(search, first, sound(31))) fails tasks.StopReport { .. }
}

test "a start that misses a limit isn't the best shape" {
  var search = Search(wanted, two_ranges, 1, [140, 140], Measurement { ..sound(1), tilt: 5 })
  expect not search.has_best()
  trial = hand_out(edit search)
  search.record(trial, sound(90))
  expect search.has_best()
}

test "a search with nothing to adjust is finished at once" {
  expect Search(wanted, [], 1, [], sound(1)).is_finished()
  expect Search(wanted, [Range { least: 7, most: 7 }], 1, [7], sound(1)).is_finished()
}

// A rough landscape, with many ties and many shapes that miss a limit.
fn rough(shape: Shape, seed: u8) -> Measurement {
  var rng = random.new(u64(seed) * 1_000_000 + u64(shape[0] * 1000 + shape[1]))
  Measurement {
    glass: CubicMillimeters((shape[0] + shape[1]) / 4 + rng.below(4)),
    capacity: Milliliters(48 + rng.below(8)),
    tall: 60,
    wide: 40,
    tilt: Degrees(18 + rng.below(8)),
  }
}

// Each pick chooses which of the running trials ends next. After the last, the oldest does.
test "in any order of results, it ends on the least glass that met the limits" (
  seed: u8,
  workers: Workers,
  picks: List<u8>,
  coarse_unit: Unit,
) {
  unit: Length = each(1, coarse_unit)
  start: Shape = [140 / unit * unit, 140 / unit * unit]
  var search = Search(wanted, two_ranges, unit, start, rough(start, seed))
  var running = List<Trial>(), measured: List<Shape> = [start]
  while not search.is_finished() {
    while running.size < workers and search.next_trial() is some(trial) { running.push(trial) }
    ended = running.remove(Int(picks.get(measured.size - 1) else 0) % running.size)
    expect not measured.has(ended.shape)
    expect ended.shape.all(size => size % unit == 0 and 100 <= size <= 180)
    measured.push(ended.shape)
    search.record(ended, rough(ended.shape, seed))
  }

  acceptable = measured
    .map(shape => rough(shape, seed))
    .filter(bottle => bottle.capacity >= 50 and bottle.tilt is some(tilt) and tilt >= 20)
  best: CubicMillimeters? = if search.has_best() { search.center.measurement.glass } else { none }
  expect best == acceptable.map(bottle => bottle.glass).min()
  expect search.center.measurement == rough(search.center.shape, seed)
  expect running.is_empty() and search.nearby.tried.size == measured.size
  expect search.measured_count == measured.size

  [x, y] = search.center.shape else panic("there are two dimensions")
  for (a, b) in [(x - unit, y), (x + unit, y), (x, y - unit), (x, y + unit)] {
    if 100 <= a <= 180 and 100 <= b <= 180 { expect measured.has([a, b]) }
  }
}
