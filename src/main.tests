// These tests run the real main on a simulated machine. Those on one subject, such as the carton,
// are in command/, and share the helpers here.
import server/scenarios { CommandResult, run_command, start_command }
import ./plain_bottle { PlainBottle }

pub fn run_bottle(arguments: Str, input: Str = "") -> CommandResult {
  var ran = CommandResult {}
  with_tool(() => { ran = run_command(arguments, input: input) })
  ran
}

// Expects one worker to print just this report.
pub fn expect_report(design: Str, exit_code: u8, report: Str) {
  expect run_bottle("-w 1 -", design) == CommandResult { exit_code, stdout: report }
}

// Inside, it's 6 mm across, so it needs 3.54 mm above its base.
const vial = """
  volume 0.1
  tilt 30
  adjust height 4.6 from 4.4 to 4.6
  wall 1
  base 1
  foot 8
  straight height 8
  """

const vial_report: Str = embed "../test/vial.out"

fn with_tool(scene: fn()) {
  scenarios.run(main, autostart: false, files: [("vial", vial)], scene)
}

test "it prints the history and the best outline" with scenarios {
  with_tool(() => {
    expect run_command("-w 1 vial") == CommandResult { stdout: vial_report }
  })
}

test "any number of workers finds the shortest vial, from either side" with scenarios {
  workers = each("", "-w 2", "--workers 7")
  start = each("4.4", "4.6")
  with_tool(() => {
    ran = run_command("- {workers}", input: vial.replace("height 4.6", "height {start}"))
    expect ran.exit_code == 0 and ran.stdout.contains("\nstraight 4.54 8.00\n")
    expect ran.stdout.contains("too small") == (start == "4.4")
  })
}

// It starts too small, and tips once it's wide enough. Its outline comes from `cup_outline`.
const cup = """
  volume 0.03
  headspace 0.01
  tilt 40
  adjust sole 1.5 from 1 to 3
  adjust belly 3 from 3 to 5
  fit body 2 from 0.5 to 3

  """

fn cup_outline(sole: Str, belly: Str, body: Str) -> Text {
  "wall 0.20\nbase 0.30\nfoot {sole}\nbowl 1.00 {belly}\nstraight {body} {belly}\n"
}

fn number(word: Str) -> F64 { word.to_float() else panic("{word} is a number") }

// Checks a row of the cup's history against the plain model, and returns the row's outline.
fn checked_outline(row: Str) -> Text {
  words = row.words().list()
  [_, sole, belly, body, holds, tilt, glass, ..] = words else panic("a row has seven numbers")
  expect 1.0 <= number(sole) <= 3.0 and 3.0 <= number(belly) <= 5.0 and 0.5 <= number(body) <= 3.0

  lines = cup_outline(sole, belly, body)
  model = PlainBottle(design_file.parse("volume 1\ntilt 0\n{lines}").outline([], none))
  expect number(holds) <= model.capacity() / 1000.0 < number(holds) + 0.001
  expect number(glass) <= model.glass() < number(glass) + 0.01

  remark = words[7..].join(" ")
  if model.capacity() < 40.0 {
    expect tilt == "-" and remark == "too small"
  } else {
    expect model.stands(30.0, number(tilt)) and not model.stands(30.0, number(tilt) + 0.01)
    expect remark == if model.stands(30.0, 40.0) { "" } else { "tips" }
  }

  lines
}

test "each row of the history is true of its shape, and the last is the best outline"
    with scenarios {
  workers = each(1, 5)
  with_tool(() => {
    ran = run_command("- -w {workers}", input: cup + cup_outline("sole", "belly", "body"))
    lines = ran.stdout.cut_text("\n\n").0.lines()
    expect lines[1] == "trial  sole  belly  body  holds ml   tilt  glass mm³"
    expect lines[2].starts_with("    1  1.50   3.00 ") and lines[2].ends_with("too small")
    expect lines.any(line => line.ends_with("tips")) and lines[lines.size - 1].words().count() == 7

    var outline = ""
    for row in lines[2..] { outline = checked_outline(row) }
    expect ran.exit_code == 0 and ran.stdout.contains("\nBest outline\n{outline}\n")
  })
}

test "no outline is printed if none meets the limits" with scenarios {
  (before, after, ending) = each(
    ("volume 0.1", "volume 0.2", "The nearest holds 0.101 ml, and has to hold 0.200.\n"),
    ("tilt 30", "tilt 30\nheadspace 0.05", "The nearest holds 0.101 ml, and has to hold 0.150.\n"),
    ("wall 1", "wall 4", "The nearest holds 0.000 ml, and has to hold 0.100.\n"),
    ("tilt 30", "tilt 80", " degrees, and has to stand on 80.00.\n"),
  )
  with_tool(() => {
    ran = run_command("-", input: vial.replace(before, after))
    expect ran.exit_code == 1 and ran.stdout.ends_with(ending)
    expect not ran.stdout.contains("Best outline")
  })
}

// Its wall is 0.5 mm thick, so a mouth or a waist of 1 mm is solid glass.
const jar = "volume 0.02\ntilt 10\nwall 0.5\nbase 0.5\nfoot 6\nstraight 3 6\n"

test "a bottle that's sealed at its mouth or its waist holds nothing" with scenarios {
  top = each("dome 0.5 0.8", "straight 2 1", "straight 0.01 0.5", "dome 0.5 0.8\nbowl 0.2 4")
  with_tool(() => {
    ran = run_command("-", input: jar + top)
    expect ran.exit_code == 1
    expect ran.stdout.ends_with("The nearest holds 0.000 ml, and has to hold 0.020.\n")
  })
}

test "the search doesn't seal the mouth to save glass" with scenarios {
  with_tool(() => {
    top = "adjust mouth 1.6 from 0.2 to 1.8\ndome 1 2.4\ndome 3 mouth"
    ran = run_command("- -w 1", input: jar + top)
    expect ran.exit_code == 0 and ran.stdout.contains("\ndome 3.00 1.01\n")
  })
}

test "a center above its top is bad input" with scenarios {
  design =
    "volume 10\ntilt 10\ncap 15 center 24.01 top 24\nwall 1.5\nbase 3\nfoot 26\nstraight 28 26\n"
  stderr = "bottle: line 3: a `center` can't be above its `top`\n"
  with_tool(() => {
    expect run_command("-w 1 -", input: design) == CommandResult { exit_code: 2, stderr }
  })
}

const round_fit_report: Str = embed "../test/round_fit.out"

const round_vial =
  "volume 5\nheadspace 0.3\ntilt 15\nround 0.5\nfit body 20 from 5 to 40\nwall 1.25\n"
    + "base 2.1\nfoot 18.37\nstraight body 20.44\ndome 4.2 9.9\n"

test "a fitted size is rounded, and the lengths that are written stay" with scenarios {
  expect_report(round_vial, 0, round_fit_report)
}

const round_start_report: Str = embed "../test/round_start.out"

test "a search goes from the rounded start in whole units" with scenarios {
  design = "round 0.5\nvolume 5\ntilt 30\nadjust width 24.25 from 14 to 30\n"
    + "fit body 15.1 from 3 to 45\nwall 1\nbase 2\nfoot width\nstraight body width\n"
    + "dome 4 9\n"
  expect_report(design, 0, round_start_report)
}

const round_packed_report: Str = embed "../test/round_packed.out"

test "the `round` line may come last, and leaves the pump and the carton as they are"
    with scenarios {
  design = "volume 5\ntilt 18\npump 2 center 2 top 6 bore 7.3 depth 5\ncap 3 center 5 top 10\n"
    + "carton 40 24.6\nadjust width 20.49 from 16 to 28\nadjust neck 8.4 from 7 to 13\n"
    + "fit body 15 from 4 to 40\nwall 1\nbase 2\nfoot width\nstraight body width\n"
    + "dome 3 neck\nstraight 5 neck\nround 1\n"
  expect_report(design, 0, round_packed_report)
}

const round_too_wide_report: Str = embed "../test/round_too_wide.out"

test "no outline is best if only a size between two multiples would do" with scenarios {
  design = "volume 5\ntilt 10\ncarton 30 20.4\nround 0.5\nadjust width 18 from 16 to 24\n"
    + "wall 1\nbase 2\nfoot width\nstraight 21.2 width\n"
  expect_report(design, 1, round_too_wide_report)
}

const round_named_report: Str = embed "../test/round_named.out"

test "a dimension may be called round" with scenarios {
  design = "volume 2\ntilt 20\nround 0.3\nadjust round 17 from 12 to 18\nwall 0.8\nbase 1.7\n"
    + "foot round\nstraight 16 round\n"
  expect_report(design, 0, round_named_report)
}

const round_hundredth_report: Str = embed "../test/round_hundredth.out"

test "a unit of 0.01 mm changes nothing" with scenarios {
  design = "volume 2\ntilt 20\nround 0.01\nadjust width 15.03 from 14.87 to 15.11\nwall 0.8\n"
    + "base 1.7\nfoot width\nstraight 15.9 width\n"
  expect_report(design.replace("round 0.01", each("round 0.01", "")), 0, round_hundredth_report)
}

test "a second unit, a bad one, or one that a range has no multiple of is bad input"
    with scenarios {
  (before, after, message) = each(
    ("9.9\n", "9.9\nround 0.5\n", "line 11: there can be only one `round` line"),
    ("round 0.5", "round 0", "line 4: a length has to be from 0.01 to 10000.00 mm"),
    ("round 0.5", "round 41", "the range of `body` has no multiple of the `round` unit, 41.00 mm"),
  )
  with_tool(() => {
    expect run_command("-w 1 -", input: round_vial.replace(before, after))
      == CommandResult { exit_code: 2, stderr: "bottle: {message}\n" }
  })
}

const lone_return_report: Str = embed "../test/lone_return.out"

test "the line after a comment that ends with a lone CR counts" with scenarios {
  design = "volume 5\r\ntilt 10 # a note\rheadspace 3\nfit body 20 from 5 to 60\nwall 1\nbase 2\n"
    + "foot 22\nstraight body 22\n"
  expect_report(design, 0, lone_return_report)
}

// It's closed, so the search never moves. It tries ten nudges in a wide range, and one in a narrow.
fn design_with_shapes(count: Int) -> Text {
  ranges = List.filled((count - 1) / 10, "0.33 from 0.01 to 0.65")
    + List.filled((count - 1) % 10, "0.01 from 0.01 to 0.02")
  var design = "volume 1\ntilt 0\nwall 0.4\nbase 0.01\nfoot 0.5\n"
  for i, range in ranges {
    design.add("adjust ring{i} {range}\nstraight 0.01 ring{i}\n")
  }

  design
}

test "a long search says so at each 1000th shape, counting the start" with scenarios {
  workers = each(1, 7)
  (count, stderr) = each(
    (999, ""),
    (1000, "Still searching: 1000 shapes measured.\n"),
    (2000, "Still searching: 1000 shapes measured.\nStill searching: 2000 shapes measured.\n"),
  )
  with_tool(() => {
    ran = run_command("- -w {workers}", input: design_with_shapes(count))
    expect ran.exit_code == 1 and ran.stdout.contains("\nShapes measured: {count}\n")
    expect ran.stderr == stderr and not ran.stdout.contains("Still")
  })
}

test "bad input exits with 2" with scenarios {
  with_tool(() => {
    expect run_command("x")
      == CommandResult { exit_code: 2, stderr: "bottle: \"x\": no such file or folder\n" }
    expect run_command("-", input: "\ntilt")
      == CommandResult { exit_code: 2, stderr: "bottle: line 2: expected `tilt DEGREES`\n" }
    expect run_command("-w 0 vial").exit_code == 2
    expect run_command("-w 257 vial").exit_code == 2
  })
}

test "lost output exits with 3" with scenarios {
  with_tool(() => {
    process = start_command("vial")
    process.close_output()
    expect process.wait_for_exit(1m) == 3
  })
}
