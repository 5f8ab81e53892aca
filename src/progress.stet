// Tells the designer that a long search is still going.
import exec { Exec }
import io
import net { ConnId, Net }
import tasks

const shapes_per_line = 1000

// Each worker has its own, since a stream can't move between threads. The stream is opened for the
// first line, and never closed, which would end standard error for the whole program.
pub type Progress { stream: ConnId? = none }

pub fn Progress.new() -> Progress { Progress {} }

// Call this once for each count, from any worker. The lines come in order.
pub fn Progress.show(edit self, measured_count: Size) {
  if measured_count % shapes_per_line != 0 { return }
  _ = line_shown.wait_until(() => LastLine.count() >= measured_count - shapes_per_line)
  @write("Still searching: {measured_count} shapes measured.")
  LastLine.set_count(measured_count)
}

// A print waits for a reader that has stalled, which would stop the search, but the stream drops
// the line. So this prints only where the stream can't be opened, as on the tests' simulated
// machine.
fn Progress.write(edit self, line: Str) {
  if @stream is none and Exec.standard_stream(:error) is :ok(opened) { @stream = opened }
  stream = @stream else return io.print_error(line)
  _ = Net.write_some(stream, "{line}\n")
}

// The count in the last line that any worker showed. A stream can't be written under a lock, so a
// worker waits for this to reach the line before its own.
locked port LastLine = ShownCount { count, set_count }

default LastLine = ShownCount {}

type ShownCount { shapes: Size = 0 }

const line_shown = tasks.Notify.new()

fn ShownCount.count(self) -> Size { @shapes }

fn ShownCount.set_count(edit self, shapes: Size) {
  @shapes = shapes
  line_shown.wake_all()
}
