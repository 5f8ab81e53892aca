// How the command reads its input, and refuses what's bad. design_file.tests has every complaint.
import server/scenarios { CommandResult }
import ../main { expect_report, run_bottle }

with scenarios

fn expect_refusal(design: Str, message: Str) {
  expect run_bottle("-w 1 -", design)
    == CommandResult { exit_code: 2, stderr: "bottle: {message}\n" }
}

test "bad input exits with 2" {
  expect run_bottle("x")
    == CommandResult { exit_code: 2, stderr: "bottle: \"x\": no such file or folder\n" }
  expect_refusal("\ntilt", "line 2: expected `tilt DEGREES`")
  expect run_bottle("-w 0 vial").exit_code == 2
  expect run_bottle("-w 257 vial").exit_code == 2
}

test "a center above its top is bad input" {
  design = """
    volume 10
    tilt 10
    cap 15 center 24.01 top 24
    wall 1.5
    base 3
    foot 26
    straight 28 26
    """
  expect_refusal(design, "line 3: a `center` can't be above its `top`")
}

test "a dimension that the outline doesn't use is bad input" {
  design = """
    adjust neck 12 from 10 to 20
    volume 5
    tilt 10
    wall 1
    base 2
    foot 22
    straight 22 22
    """
  expect_refusal(design, "the outline doesn't use `neck`")
}

test "a comment that hides a line behind a form feed is bad input" {
  design = """
    volume 5
    tilt 10 # a note\u{c}headspace 3
    wall 1
    base 2
    foot 22
    straight 22 22
    """
  expect_refusal(design, "line 2: a line has to end with LF, CR LF or CR")
}

test "the line after a comment that ends with a lone CR counts" {
  design = """
    volume 5\r
    tilt 10 # a note\rheadspace 3
    fit body 20 from 5 to 60
    wall 1
    base 2
    foot 22
    straight body 22
    """
  report = """
    History
    trial   body  holds ml   tilt  glass mm³
        1  27.47     8.001  44.46    2440.60

    Shapes measured: 1
    Results that came after the search had moved on: 0
    Queued trials withdrawn: 0

    Best outline
    wall 1.00
    base 2.00
    foot 22.00
    straight 27.47 22.00

    ██                                  ██
    ██                                  ██
    ██                                  ██
    ██                                  ██
    ██                                  ██
    ██                                  ██
    ██                                  ██
    ██                                  ██
    ██                                  ██
    ██                                  ██
    ██                                  ██
    ██                                  ██
    ██                                  ██
    ██                                  ██
    ██                                  ██
    ██                                  ██
    ██                                  ██
    ██                                  ██
    ██                                  ██
    ██                                  ██
    ██                                  ██
    ██                                  ██
    ██████████████████████████████████████
    ██████████████████████████████████████

    It holds 8.001 ml, and stands on a slope of 44.46 degrees.
    It takes 2440.60 mm³ of glass, or 6.1 g.

    """
  expect_report(design, exit_code: 0, report: report)
}
