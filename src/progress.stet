// Tells the designer that a long search is still going.
import exec { Exec }
import io
import net { ConnId, Net }
import tasks

const shapes_per_line = 1000

const turn_ended = tasks.Notify.new()

// The workers share this, to keep their lines in order.
pub locked port Turns = LineCount { is_next, end_turn }

pub type LineCount { lines: Size = 0 }

pub fn LineCount.new() -> LineCount { LineCount {} }

fn LineCount.is_next(self, line: Size) -> Bool { line == @lines + 1 }

fn LineCount.end_turn(edit self) {
  @lines += 1
  turn_ended.wake_all()
}

// Each worker has its own, since a stream can't move between threads. The stream is opened for the
// first line, and never closed, which would end standard error for the whole program.
pub type Progress { stream: ConnId? = none }

pub fn Progress.new() -> Progress { Progress {} }

// Call this once for each count, from any worker.
pub fn Progress.show(edit self, measured_count: Size) {
  if measured_count % shapes_per_line != 0 { return }
  _ = turn_ended.wait_until(() => Turns.is_next(measured_count / shapes_per_line))
  @write("Still searching: {measured_count} shapes measured.")
  Turns.end_turn()
}

// A print waits for a reader that has stalled, which would stop the search, but the stream drops
// the line. So this prints only where the stream can't be opened, as on the tests' simulated
// machine.
fn Progress.write(edit self, line: Str) {
  if @stream is none and Exec.standard_stream(:error) is :ok(opened) { @stream = opened }
  stream = @stream else return io.print_error(line)
  _ = Net.write_some(stream, "{line}\n")
}
