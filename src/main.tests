// These tests run the real main on a simulated machine. Those on one subject, such as the carton,
// are in command/, and share the helpers here.
import server/scenarios { CommandResult, run_command, start_command }
import ./plain_bottle { PlainBottle }

pub fn run_bottle(arguments: Str, input: Str = "") -> CommandResult {
  var ran = CommandResult {}
  with_tool(() => { ran = run_command(arguments, input: input) })
  ran
}

// Expects one worker to print just this report.
pub fn expect_report(design: Str, exit_code: u8, report: Str) {
  expect run_bottle("-w 1 -", design) == CommandResult { exit_code, stdout: report }
}

// Inside, it's 6 mm across, so it needs 3.54 mm above its base.
const vial = """
  volume 0.1
  tilt 30
  adjust height 4.6 from 4.4 to 4.6
  wall 1
  base 1
  foot 8
  straight height 8
  """

const vial_report: Str = embed "../test/vial.out"

fn with_tool(scene: fn()) {
  scenarios.run(main, autostart: false, files: [("vial", vial)], scene)
}

test "it prints the history and the best outline" with scenarios {
  with_tool(() => {
    expect run_command("-w 1 vial") == CommandResult { stdout: vial_report }
  })
}

test "any number of workers finds the shortest vial, from either side" with scenarios {
  workers = each("", "-w 2", "--workers 7")
  start = each("4.4", "4.6")
  with_tool(() => {
    ran = run_command("- {workers}", input: vial.replace("height 4.6", "height {start}"))
    expect ran.exit_code == 0 and ran.stdout.contains("\nstraight 4.54 8.00\n")
    expect ran.stdout.contains("too small") == (start == "4.4")
  })
}

// It starts too small, and tips once it's wide enough. Its outline comes from `cup_outline`.
const cup = """
  volume 0.03
  headspace 0.01
  tilt 40
  adjust sole 1.5 from 1 to 3
  adjust belly 3 from 3 to 5
  fit body 2 from 0.5 to 3

  """

fn cup_outline(sole: Str, belly: Str, body: Str) -> Text {
  "wall 0.20\nbase 0.30\nfoot {sole}\nbowl 1.00 {belly}\nstraight {body} {belly}\n"
}

fn number(word: Str) -> F64 { word.to_float() else panic("{word} is a number") }

// Checks a row of the cup's history against the plain model, and returns the row's outline.
fn checked_outline(row: Str) -> Text {
  words = row.words().list()
  [_, sole, belly, body, holds, tilt, glass, ..] = words else panic("a row has seven numbers")
  expect 1.0 <= number(sole) <= 3.0 and 3.0 <= number(belly) <= 5.0 and 0.5 <= number(body) <= 3.0

  lines = cup_outline(sole, belly, body)
  model = PlainBottle(design_file.parse("volume 1\ntilt 0\n{lines}").outline([], none))
  expect number(holds) <= model.capacity() / 1000.0 < number(holds) + 0.001
  expect number(glass) <= model.glass() < number(glass) + 0.01

  remark = words[7..].join(" ")
  if model.capacity() < 40.0 {
    expect tilt == "-" and remark == "too small"
  } else {
    expect model.stands(30.0, number(tilt)) and not model.stands(30.0, number(tilt) + 0.01)
    expect remark == if model.stands(30.0, 40.0) { "" } else { "tips" }
  }

  lines
}

test "each row of the history is true of its shape, and the last is the best outline"
    with scenarios {
  workers = each(1, 5)
  with_tool(() => {
    ran = run_command("- -w {workers}", input: cup + cup_outline("sole", "belly", "body"))
    lines = ran.stdout.cut_text("\n\n").0.lines()
    expect lines[1] == "trial  sole  belly  body  holds ml   tilt  glass mm³"
    expect lines[2].starts_with("    1  1.50   3.00 ") and lines[2].ends_with("too small")
    expect lines.any(line => line.ends_with("tips")) and lines[lines.size - 1].words().count() == 7

    var outline = ""
    for row in lines[2..] { outline = checked_outline(row) }
    expect ran.exit_code == 0 and ran.stdout.contains("\nBest outline\n{outline}\n")
  })
}

test "no outline is printed if none meets the limits" with scenarios {
  (before, after, ending) = each(
    ("volume 0.1", "volume 0.2", "The nearest holds 0.101 ml, and has to hold 0.200.\n"),
    ("tilt 30", "tilt 30\nheadspace 0.05", "The nearest holds 0.101 ml, and has to hold 0.150.\n"),
    ("wall 1", "wall 4", "The nearest holds 0.000 ml, and has to hold 0.100.\n"),
    ("tilt 30", "tilt 80", " degrees, and has to stand on 80.00.\n"),
  )
  with_tool(() => {
    ran = run_command("-", input: vial.replace(before, after))
    expect ran.exit_code == 1 and ran.stdout.ends_with(ending)
    expect not ran.stdout.contains("Best outline")
  })
}

test "lost output exits with 3" with scenarios {
  with_tool(() => {
    process = start_command("vial")
    process.close_output()
    expect process.wait_for_exit(1m) == 3
  })
}
