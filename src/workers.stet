// Runs a search on several threads.
//
// The coordinator is one value behind a lock, and has no thread of its own. A worker holds the lock
// only to take a trial or to hand in a result, which is acted on there and then.
import cores
import tasks
import ./limits { Measurement }
import ./pattern { Shape, nudged }
import ./progress { Progress }
import ./search { Search, Trial }

// The runtime starts no more threads than this.
pub const max_workers = 256

pub type WorkerCount = Int where 1 <= it <= max_workers

const result_recorded = tasks.Notify.new()

locked port Coordinator = SharedSearch { next_job, record, finished_search }

type SharedSearch { search: Search }

type Job = measure(Trial) | stop

// Returns none if the worker has to wait for another's result.
fn SharedSearch.next_job(edit self) -> Job? {
  // A worker stops only when the search has finished, and waits only if there's no nudge left.
  claim (result is some(:stop)) == (old @search).is_finished()
  claim if result is none {
    @search.nearby.tried.size == old @search.nearby.tried.size and @search.nearby.is_surrounded()
  }

  // It never waits unless there's a result to come.
  claim if result is none { @search.awaits_a_result() }

  // What it's given is a new shape, and says truly which nudge of which center that is.
  claim if result is some(:measure(trial)) {
    not (old @search.nearby.tried).has(trial.shape)
      and @search.nearby.tried.has(trial.shape)
      and trial.around == @search.center.shape
      and trial.shape
        == nudged(trial.around, @search.nearby.unit, trial.nudge.direction, trial.nudge.distance)
  }

  if @search.is_finished() { :stop } else { :measure(try @search.next_trial()) }
}

// Returns how many shapes have now been measured.
fn SharedSearch.record(edit self, trial: Trial, measurement: Measurement) -> Size {
  // The search gets each result once, just as it came.
  claim Search.record.calls.size == 1
  claim before Search.record(_, recorded, measured) {
    recorded == trial and measured == measurement
  }

  // allow(slow-guard): it's a few steps for each dimension, once for each trial.
  @search.record(trial, measurement)
  result_recorded.wake_all()
  @search.measured_count
}

// Nothing cancels the workers, so only a bug could end them early.
fn SharedSearch.finished_search(self) -> Search {
  require @search.is_finished()

  @search
}

// Returns the search once it has finished. Only main's own task can call this.
pub fn run(
  take search: Search,
  count: WorkerCount,
  measure: concurrent fn(Shape) -> Measurement,
) -> Search {
  with Coordinator = SharedSearch { search } {
    cores.each(count, _ => work(measure))
    Coordinator.finished_search()
  }
}

// One worker's whole job, which is to carry out trials until it's told to stop.
fn work(measure: fn(Shape) -> Measurement) {
  var progress = Progress()
  while result_recorded.wait_for_item(() => Coordinator.next_job()) is :ok(:measure(trial)) {
    measured_count = carry_out(trial, measure)
    progress.show(measured_count)
  }
}

// Returns how many shapes have now been measured.
fn carry_out(trial: Trial, measure: fn(Shape) -> Measurement) -> Size {
  // The trial is measured once, and recorded once with that measurement.
  claim call_measure.calls.size == 1 and Coordinator.record.calls.size == 1
  claim before Coordinator.record(recorded, measurement) {
    recorded == trial and call_measure(shape: trial.shape) returned measurement
  }

  Coordinator.record(trial, call_measure(trial.shape, measure))
}

// A claim can name this function's calls, but not a parameter's.
fn call_measure(shape: Shape, measure: fn(Shape) -> Measurement) -> Measurement { measure(shape) }
