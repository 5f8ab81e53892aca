// Bottles that hold too little, or nothing at all.
import server/scenarios
import ../main { expect_report, run_bottle }

with scenarios

// Its wall is 0.5 mm thick, so a mouth or a waist of 1 mm is solid glass.
fn jar(top: Str) -> Text {
  """
    volume 0.02
    tilt 10
    wall 0.5
    base 0.5
    foot 6
    straight 3 6
    {top}
    """
}

test "a bottle that's sealed at its mouth or its waist holds nothing" {
  top = each("dome 0.5 0.8", "straight 2 1", "straight 0.01 0.5", "dome 0.5 0.8\nbowl 0.2 4")
  ran = run_bottle("-", jar(top))
  expect ran.exit_code == 1
  expect ran.stdout.ends_with("The nearest holds 0.000 ml, and has to hold 0.020.\n")
}

test "the search doesn't seal the mouth to save glass" {
  top = """
    adjust mouth 1.6 from 0.2 to 1.8
    dome 1 2.4
    dome 3 mouth
    """
  ran = run_bottle("- -w 1", jar(top))
  expect ran.exit_code == 0 and ran.stdout.contains("\ndome 3.00 1.01\n")
}

test "a fitted dimension that can't hold enough takes the largest size in its range" {
  design = """
    volume 10
    headspace 0.5
    tilt 10
    fit body 12 from 5 to 20
    wall 1
    base 2
    foot 22
    straight body 22
    """
  report = """
    History
    trial   body  holds ml  tilt  glass mm³
        1  20.00     5.654     -    1947.78  too small

    Shapes measured: 1
    Results that came after the search had moved on: 0
    Queued trials withdrawn: 0

    No shape that was tried meets every limit.
    The nearest holds 5.654 ml, and has to hold 10.500.

    """
  expect_report(design, exit_code: 1, report: report)
}
