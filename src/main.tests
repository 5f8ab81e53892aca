// These tests run the real main on a simulated machine. Those on one subject, such as the carton,
// are in command/, and share the helpers here.
import server/scenarios { CommandResult, run_command, start_command }

with scenarios

// The machine's only file is the design `vial`.
fn with_tool(scene: fn()) {
  scenarios.run(main, autostart: false, files: [("vial", vial)], scene)
}

pub fn run_bottle(arguments: Str, input: Str = "") -> CommandResult {
  var ran = CommandResult {}
  with_tool(() => { ran = run_command(arguments, input: input) })
  ran
}

// Expects one worker to print just this report.
pub fn expect_report(design: Str, exit_code: u8, report: Str) {
  expect run_bottle("-w 1 -", design) == CommandResult { exit_code, stdout: report }
}

// Inside, it's 6 mm across, so it needs 3.54 mm above its base.
const vial = """
  volume 0.1
  tilt 30
  adjust height 4.6 from 4.4 to 4.6
  wall 1
  base 1
  foot 8
  straight height 8
  """

test "it prints the history and the best outline" {
  report = """
    History
    trial  height  holds ml   tilt  glass mm³
        1    4.60     0.101  62.38     129.43
        2    4.55     0.100  62.63     128.33
        8    4.54     0.100  62.68     128.11

    Shapes measured: 9
    Results that came after the search had moved on: 0
    Queued trials withdrawn: 1

    Best outline
    wall 1.00
    base 1.00
    foot 8.00
    straight 4.54 8.00

    ▄▄▄▄▄▄                                    ▄▄▄▄▄▄
    ██████                                    ██████
    ██████                                    ██████
    ██████                                    ██████
    ██████                                    ██████
    ██████                                    ██████
    ██████                                    ██████
    ██████                                    ██████
    ██████                                    ██████
    ██████                                    ██████
    ██████                                    ██████
    ████████████████████████████████████████████████
    ████████████████████████████████████████████████
    ████████████████████████████████████████████████

    It holds 0.100 ml, and stands on a slope of 62.68 degrees.
    It takes 128.11 mm³ of glass, or 0.3 g.

    """
  expect run_bottle("-w 1 vial") == CommandResult { stdout: report }
}

const readme: Str = embed "../README.md"

fn readme_block(label: Str) -> Str {
  rest = readme.cut_text("```{label}\n").1 else panic("README.md has that block")
  rest.cut_text("```").0
}

test "README.md's design gets the report that it shows" {
  expect_report(readme_block("design"), exit_code: 0, report: readme_block("report"))
}

test "any number of workers finds the shortest vial, from either side" {
  workers = each("", "-w 2", "--workers 7")
  start = each("4.4", "4.6")
  ran = run_bottle("- {workers}", vial.replace("height 4.6", "height {start}"))
  expect ran.exit_code == 0 and ran.stdout.contains("\nstraight 4.54 8.00\n")
  expect ran.stdout.contains("too small") == (start == "4.4")
}

test "no outline is printed if none meets the limits" {
  (before, after, ending) = each(
    ("volume 0.1", "volume 0.2", "The nearest holds 0.101 ml, and has to hold 0.200.\n"),
    ("tilt 30", "tilt 30\nheadspace 0.05", "The nearest holds 0.101 ml, and has to hold 0.150.\n"),
    ("wall 1", "wall 4", "The nearest holds 0.000 ml, and has to hold 0.100.\n"),
    ("tilt 30", "tilt 80", " degrees, and has to stand on 80.00.\n"),
  )
  ran = run_bottle("-", vial.replace(before, after))
  expect ran.exit_code == 1 and ran.stdout.ends_with(ending)
  expect not ran.stdout.contains("Best outline")
}

test "lost output exits with 3" {
  with_tool(() => {
    process = start_command("vial")
    process.close_output()
    expect process.wait_for_exit(1m) == 3
  })
}
