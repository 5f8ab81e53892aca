// bottle [--workers N] DESIGN
import cli
import cores
import io
import ./design { Design }
import ./design_file
import ./evaluation { measure }
import ./report
import ./search { Search }
import ./workers { WorkerCount, max_workers }

// Tunes a bottle's outline to hold its volume and resist tipping with little glass.
data Options {
  design: cli.FileOrDash,  // the design's file, or - for standard input
  workers: WorkerCount?,   // how many threads measure shapes, if not one for each core
}

Options is cli.Cli { design as "DESIGN", workers as "-w --workers N" }

// There are as many workers as were asked for.
claim before workers.run(_, count, _) {
  any cli.read<Options>(_, _, _, _, _) returned options {
    if options.workers is some(wanted) { count == wanted }
  }
}

fn tune(design: Design, worker_count: WorkerCount) -> Search {
  // The search gets the design's limits, ranges, unit and start, with that shape's own measurement.
  claim before Search.new(limits, ranges, unit, shape, measurement) {
    limits == design.limits
      and ranges == design.adjustable.map(dimension => dimension.range)
      and unit == design.unit
      and shape == design.adjustable.map(dimension => dimension.start)
      and measure(design, shape) returned measurement
  }

  start = design.start()
  search = Search(design.limits, design.ranges(), design.unit, start, measure(design, start))
  workers.run(search, worker_count, shape => {
    claim measure.calls.size == 1 and measure(design, shape) returned result

    measure(design, shape)
  })
}

fn main() -> u8 {
  options = cli.read<Options>("bottle") catch e { return cli.report(e) }
  input = io.reader_or_stdin(options.design.path()).read_all() catch e {
    return io.report(2, "bottle: {e}")
  }

  design = design_file.parse(input.utf8_lossy()) catch e { return io.report(2, "bottle: {e}") }

  search = tune(design, options.workers else min(cores.count(), max_workers))
  io.write_stdout(report.text(design, search)) catch e {
    return io.report(3, "bottle: the output is incomplete: {e}")
  }

  if search.has_best() { 0 } else { 1 }
}
