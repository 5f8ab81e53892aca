// These tests run the real main on a simulated machine. Their bottles are tiny, to be quick to
// slice.
import server/scenarios { CommandResult, run_command, start_command }

// Inside, it's 6 mm across, so it needs 3.54 mm above its base.
const vial = """
  volume 0.1
  tilt 30
  adjust height 4.6 from 4.4 to 4.6
  wall 1
  base 1
  foot 8
  straight height 8
  """

const vial_report: Str = embed "../test/vial.out"

fn with_tool(scene: fn()) {
  scenarios.run(main, autostart: false, files: [("vial", vial)], scene)
}

test "it prints the history and the best outline" with scenarios {
  with_tool(() => {
    expect run_command("-w 1 vial") == CommandResult { stdout: vial_report }
  })
}

test "any number of workers finds the shortest vial, from either side" with scenarios {
  workers = each("", "-w 2", "--workers 7")
  start = each("4.4", "4.6")
  with_tool(() => {
    ran = run_command("- {workers}", input: vial.replace("height 4.6", "height {start}"))
    expect ran.exit_code == 0 and ran.stdout.contains("\nstraight 4.54 8.00\n")
    expect ran.stdout.contains("too small") == (start == "4.4")
  })
}

test "no outline is printed if none meets the limits" with scenarios {
  (before, after, ending) = each(
    ("volume 0.1", "volume 0.2", "The nearest holds 0.101 ml, and has to hold 0.200.\n"),
    ("wall 1", "wall 4", "The nearest holds 0.000 ml, and has to hold 0.100.\n"),
    ("tilt 30", "tilt 80", " degrees, and has to stand on 80.00.\n"),
  )
  with_tool(() => {
    ran = run_command("-", input: vial.replace(before, after))
    expect ran.exit_code == 1 and ran.stdout.ends_with(ending)
    expect not ran.stdout.contains("Best outline")
  })
}

test "bad input exits with 2" with scenarios {
  with_tool(() => {
    expect run_command("x")
      == CommandResult { exit_code: 2, stderr: "bottle: \"x\": no such file or folder\n" }
    expect run_command("-", input: "\ntilt")
      == CommandResult { exit_code: 2, stderr: "bottle: line 2: expected `tilt DEGREES`\n" }
    expect run_command("-w 0 vial").exit_code == 2
    expect run_command("-w 257 vial").exit_code == 2
  })
}

test "lost output exits with 3" with scenarios {
  with_tool(() => {
    process = start_command("vial")
    process.close_output()
    expect process.wait_for_exit(1m) == 3
  })
}
