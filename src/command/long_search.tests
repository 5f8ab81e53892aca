// The `Still searching` lines. test/progress.sh tries them on a real standard error.
import server/scenarios
import ../main { run_bottle }

with scenarios

// It's closed, so the search never moves. It tries ten nudges in a wide range, and one in a narrow.
fn design_with_shapes(count: Int) -> Text {
  ranges = List.filled((count - 1) / 10, "0.33 from 0.01 to 0.65")
    + List.filled((count - 1) % 10, "0.01 from 0.01 to 0.02")
  var design = """
    volume 1
    tilt 0
    wall 0.4
    base 0.01
    foot 0.5

    """
  for i, range in ranges {
    design.add("adjust ring{i} {range}\nstraight 0.01 ring{i}\n")
  }

  design
}

test "a long search says so at each 1000th shape, counting the start" {
  workers = each(1, 7)
  (count, stderr) = each(
    (999, ""),
    (1000, "Still searching: 1000 shapes measured.\n"),
    (2000, "Still searching: 1000 shapes measured.\nStill searching: 2000 shapes measured.\n"),
  )
  ran = run_bottle("- -w {workers}", design_with_shapes(count))
  expect ran.exit_code == 1 and ran.stdout.contains("\nShapes measured: {count}\n")
  expect ran.stderr == stderr and not ran.stdout.contains("Still")
}
