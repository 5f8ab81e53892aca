// The slope that a bottle stands on, with any amount of its perfume left.
import server/scenarios
import ../main { expect_report, run_bottle }

with scenarios

// It stands on 25.14 degrees when it's filled, and on far less with about 22 ml left.
fn squat_bottle(tilt: Str, foot: Str) -> Text {
  """
    volume 50
    headspace 3
    tilt {tilt}
    wall 2
    base 3
    foot {foot}
    bowl 10 70
    straight 7.23 70
    dome 6 15
    straight 8 15
    """
}

// This one has bad amounts of 16 and 76 ml, and the smaller is the worse.
const large_gourd = """
  volume 95
  tilt 15
  wall 1
  base 3
  foot 14
  bowl 7 100
  dome 4 10
  straight 18 10
  bowl 11 80
  dome 9 12
  straight 4 12
  """

// Its bad amounts are 9 and 41 ml, and the larger is the worse.
const small_gourd = """
  volume 54
  tilt 13
  wall 1
  base 2
  foot 10
  bowl 4 100
  dome 3 10
  straight 16 10
  bowl 9 80
  dome 4 12
  straight 4 12
  """

test "a bottle that tips when it's partly used isn't called best" {
  (design, row, tilt, wanted) = each(
    (squat_bottle("25", "12.6"), " 53.016  16.82   20312.42", "16.82", "25.00"),
    (squat_bottle("23.91", "17"), " 53.476  23.90   20525.27", "23.90", "23.91"),
    (large_gourd, "100.096  14.36   32526.55", "14.36", "15.00"),
    (small_gourd, " 57.060  12.91   28392.23", "12.91", "13.00"),
  )
  report = """
    History
    trial  holds ml   tilt  glass mm³
        1   {row}  tips

    Shapes measured: 1
    Results that came after the search had moved on: 0
    Queued trials withdrawn: 0

    No shape that was tried meets every limit.
    The nearest stands on a slope of {tilt} degrees, and has to stand on {wanted}.

    """
  expect_report(design, exit_code: 1, report: report)
}

// It would tip sooner with more than its stated volume inside.
const roomy_dish = """
  volume 10
  headspace 40
  tilt 10
  wall 1
  base 1
  foot 11
  bowl 12 90
  dome 3 15
  straight 5 15
  """

const fitted_dish = """
  volume 100
  headspace 5
  tilt 20
  fit body 5 from 0.5 to 30
  wall 1.5
  base 2
  foot 21.9
  bowl 10 100
  straight body 100
  dome 4 15
  straight 8 15
  """

// This one is worst when it's filled.
const tumbler = """
  volume 50
  tilt 20
  wall 2
  base 4
  foot 40
  straight 56 40
  """

test "the best outline's slope is that of its worst amount, up to the stated volume" {
  // A foot of 16.99 mm would be lighter, and tips.
  barely_standing = """
    adjust sole 17 from 16.99 to 17
    {squat_bottle("23.90", "sole")}
    """
  (design, row, holds, tilt) = each(
    (barely_standing, "17.00    53.476  23.90   20525.27", "53.476", "23.90"),
    (roomy_dish, "  54.161  10.92   13470.62", "54.161", "10.92"),
    (fitted_dish, "6.71   105.024  20.73   28025.95", "105.024", "20.73"),
    (tumbler, "  52.929  37.91   17442.12", "52.929", "37.91"),
  )
  ran = run_bottle("-w 1 -", design)
  expect ran.exit_code == 0 and ran.stdout.contains(" mm³\n    1  {row}\n\n")
  expect ran.stdout.contains("\nIt holds {holds} ml, and stands on a slope of {tilt} degrees.\n")
}

test "the search doesn't narrow the foot until a partly used bottle tips" {
  design = """
    adjust sole 40 from 10 to 50
    {squat_bottle("25", "sole")}
    """
  ran = run_bottle("- -w {each(1, 4)}", design)
  expect ran.exit_code == 0 and ran.stdout.contains("\nfoot 17.66\n")
}

test "a search thins the wall, and so stops a bottle from tipping" {
  design = """
    volume 3
    tilt 30.5
    round 0.5
    adjust side 1.5 from 1 to 2
    adjust floor 1 from 1 to 9
    fit body 15 from 5 to 40
    wall side
    base floor
    foot 14
    straight body 18
    dome 3 9
    """
  report = """
    History
    trial  side  floor   body  holds ml   tilt  glass mm³
        1  1.50   1.00  21.50     3.046  28.40    1916.84  tips
        2  1.00   1.00  18.00     3.044  32.57    1211.21

    Shapes measured: 5
    Results that came after the search had moved on: 0
    Queued trials withdrawn: 2

    Best outline
    wall 1.00
    base 1.00
    foot 14.00
    straight 18.00 18.00
    dome 3.00 9.00

       ▄▄███████                ███████▄▄
     ▄████▀▀▀▀▀                  ▀▀▀▀▀████▄
    ███▀                                ▀███
    ██                                    ██
    ██                                    ██
    ██                                    ██
    ██▄                                  ▄██
    ███                                  ███
     ██                                  ██
     ██                                  ██
     ██                                  ██
     ███                                ███
     ▀██                                ██▀
      ██                                ██
      ██                                ██
      ██▄                              ▄██
      ███                              ███
       ██                              ██
       ██                              ██
       ██                              ██
       ███                            ███
       ▀██                            ██▀
        ██▄▄▄▄▄▄▄▄▄▄▄▄▄▄▄▄▄▄▄▄▄▄▄▄▄▄▄▄██
        ████████████████████████████████

    It holds 3.044 ml, and stands on a slope of 32.57 degrees.
    It takes 1211.21 mm³ of glass, or 3.0 g.

    """
  expect_report(design, exit_code: 0, report: report)
}
