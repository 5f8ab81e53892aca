import random
import sim
import server/scenarios { start_command }
import ./limits { Limits }
import ./pattern { Range }
import ./units { CubicMillimeters }

const start: Shape = [20, 20]

// Its lowest point is [13, 26].
fn valley(shape: Shape) -> Measurement {
  glass = CubicMillimeters((shape[0] - 13).abs() + (shape[1] - 26).abs())
  Measurement { glass, capacity: 50, tall: 60, wide: 40, tilt: 20 }
}

fn new_search() -> Search {
  range = Range { least: 1, most: 65 }
  Search(Limits { capacity: 50, tilt: 20 }, [range, range], 1, start, valley(start))
}

locked port Measured = Logbook { add, count }

type Logbook { shapes: Set<Shape> = Set() }

fn Logbook.add(edit self, shape: Shape) -> Bool { @shapes.add(shape) }

fn Logbook.count(self) -> Int { @shapes.size }

test "racing workers find the lowest point, and measure no shape twice" with Measured = Logbook {} {
  count = each(1, 3, 8)
  search = simulate(only: [], () => run(new_search(), count, shape => {
    expect Measured.add(shape) and shape != start
    _ = tasks.sleep(if shape[0] % 3 == 0 { 1s } else { 1ms })
    valley(shape)
  }))

  expect search.is_finished() and search.center.shape == [13, 26]
  expect Measured.count() + 1 == search.nearby.tried.size
}

test "the others finish the search while one worker is stuck on the first trial" {
  sim.set_max_delay(0ms)
  began = Clock.monotonic()
  search = run(new_search(), 3, shape => {
    expect Clock.monotonic() - began < 1m
    _ = tasks.sleep(if shape == [4, 20] { 1h } else { 1s })
    valley(shape)
  })

  expect Clock.monotonic() - began == 1h and search.center.shape == [13, 26]
}

test "there's work for more workers than there are directions" {
  sim.set_max_delay(0ms)
  began = Clock.monotonic()
  search = run(new_search(), 10, _ => {
    _ = tasks.sleep(1s)
    valley(start)
  })

  // Four directions each fail at 16, 8, 4, 2 and 1, which is two trials for each worker.
  expect search.nearby.tried.size == 21 and Clock.monotonic() - began == 2s
}

test "workers that ran out of trials all start again when the center moves" {
  sim.set_max_delay(0ms)
  began = Clock.monotonic()
  search = run(new_search(), 30, shape => {
    is_winner = shape == [20, 28]
    _ = tasks.sleep(if is_winner { 10s } else { 1s })
    valley(if is_winner { shape } else { start })
  })

  expect search.center.shape == [20, 28] and Clock.monotonic() - began == 11s
}

test "a search with trials left can't be passed off as finished" {
  sim.allow_panics(1)
  expect tasks.isolated(
    () => SharedSearch { search: new_search() }.finished_search()
  ) fails tasks.StopReport { .. }
}

// Some trials take hundreds of times as long as others, and the times are too varied to tie.
fn time_to_measure(shape: Shape, seed: Int) -> Duration {
  var rng = random.new(u64(seed * 10_000 + shape[0] * 100 + shape[1]))
  most = if rng.below(5) == 0 { 500_000_000 } else { 1_000_000 }
  Duration.from_ms(1 + rng.below(most))
}

// Works out a run in which each result is recorded as it comes, and every free worker gets a trial
// at once. Returns the search, and how long it takes.
fn ideal_run(count: Int, seed: Int) -> (Search, Duration) {
  var search = new_search(), now = 0s, running = List<(Duration, Trial)>()
  loop {
    while running.size < count and search.next_trial() is some(trial) {
      running.push((now + time_to_measure(trial.shape, seed), trial))
    }

    soonest = running.find_min_by(((ends, _)) => ends) else return (search, now)
    (ends, trial) = running.remove(soonest)
    now = ends
    search.record(trial, valley(trial.shape))
  }
}

test "a run is one in which no worker waits while there's a trial for it" {
  (count, seed) = (each(1, 2, 5, 16, 40), each(0..6))
  (ideal, ideal_time) = ideal_run(count, seed)

  sim.set_max_delay(0ms)
  began = Clock.monotonic()
  search = run(new_search(), count, shape => {
    _ = tasks.sleep(time_to_measure(shape, seed))
    valley(shape)
  })

  expect Clock.monotonic() - began == ideal_time
  expect search.nearby.tried.keys() == ideal.nearby.tried.keys()
  expect search.abandoned == ideal.abandoned and search.center == ideal.center
}

// Measures the start and 2,100 more shapes, and logs the end of each of those trials.
fn long_search(count: WorkerCount, seed: Int) -> u8 {
  ranges = List.filled(210, Range { least: 1, most: 65 })
  middle: Shape = List.filled(210, 33)
  search = Search(Limits { capacity: 50, tilt: 20 }, ranges, 1, middle, valley(start))
  _ = run(search, count, shape => {
    nudged_at = shape.find_where(size => size != 33) else panic("the start isn't handed out")
    _ = tasks.sleep(time_to_measure([nudged_at + 1, shape[nudged_at]], seed))
    Log.line("measured")
    valley(start)
  })

  0
}

test "each 1000th result is told of before the next, however many trials are running"
    with scenarios {
  (count, seed) = (each(1, 2, 16, 100), each(0..2))
  var stderr = ""
  for measured in 2..=2101 {
    stderr.add("measured\n")
    if measured % 1000 == 0 { stderr.add("Still searching: {measured} shapes measured.\n") }
  }

  sim.set_max_delay(0ms)
  scenarios.run(() => long_search(count, seed), autostart: false, () => {
    process = start_command("")
    expect process.wait_for_exit(forever) == 0 and process.stderr() == stderr
  })
}
