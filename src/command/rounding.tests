// What a `round` line does to the sizes that the program chooses.
import server/scenarios { CommandResult }
import ../main { expect_report, run_bottle }

with scenarios

const round_vial = """
  volume 5
  headspace 0.3
  tilt 15
  round 0.5
  fit body 20 from 5 to 40
  wall 1.25
  base 2.1
  foot 18.37
  straight body 20.44
  dome 4.2 9.9
  """

test "a fitted size is rounded, and the lengths that are written stay" {
  report = """
    History
    trial   body  holds ml   tilt  glass mm³
        1  22.50     5.311  35.64    2457.23

    Shapes measured: 1
    Results that came after the search had moved on: 0
    Queued trials withdrawn: 0

    Best outline
    wall 1.25
    base 2.10
    foot 18.37
    straight 22.50 20.44
    dome 4.20 9.90

       ▄▄██████              ██████▄▄
     ▄████▀▀▀▀▀              ▀▀▀▀▀████▄
    ███▀                            ▀███
    ██                                ██
    ██                                ██
    ██                                ██
    ██                                ██
    ██                                ██
    ██                                ██
    ██▄                              ▄██
    ███                              ███
    ███                              ███
    ▀██                              ██▀
     ██                              ██
     ██                              ██
     ██                              ██
     ██                              ██
     ██                              ██
     ██                              ██
     ██                              ██
     ███                            ███
     ███                            ███
     ██████████████████████████████████
      ████████████████████████████████

    It holds 5.311 ml, and stands on a slope of 35.64 degrees.
    It takes 2457.23 mm³ of glass, or 6.1 g.

    """
  expect_report(round_vial, exit_code: 0, report: report)
}

test "a second unit, a bad one, or one that a range has no multiple of is bad input" {
  (before, after, message) = each(
    ("9.9", "9.9\nround 0.5", "line 11: there can be only one `round` line"),
    ("round 0.5", "round 0", "line 4: a length has to be from 0.01 to 10000.00 mm"),
    ("round 0.5", "round 41", "the range of `body` has no multiple of the `round` unit, 41.00 mm"),
  )
  expect run_bottle("-w 1 -", round_vial.replace(before, after))
    == CommandResult { exit_code: 2, stderr: "bottle: {message}\n" }
}

test "a range that lies between two multiples is bad input" {
  design = """
    volume 5
    tilt 10
    round 0.5
    adjust width 22.2 from 22.1 to 22.4
    wall 1
    base 2
    foot width
    straight 22 width
    """
  stderr = "bottle: the range of `width` has no multiple of the `round` unit, 0.50 mm\n"
  expect run_bottle("-w 1 -", design) == CommandResult { exit_code: 2, stderr }
}

test "a search goes from the rounded start in whole units" {
  design = """
    round 0.5
    volume 5
    tilt 30
    adjust width 24.25 from 14 to 30
    fit body 15.1 from 3 to 45
    wall 1
    base 2
    foot width
    straight body width
    dome 4 9
    """
  report = """
    History
    trial  width   body  holds ml   tilt  glass mm³
        1  24.50  12.50     5.131  58.92    2207.85
        2  20.50  18.50     5.124  45.17    2023.79
        6  17.50  26.00     5.045  32.09    1991.42
        7  19.00  21.50     5.026  39.04    1977.59

    Shapes measured: 12
    Results that came after the search had moved on: 0
    Queued trials withdrawn: 4

    Best outline
    wall 1.00
    base 2.00
    foot 19.00
    straight 21.50 19.00
    dome 4.00 9.00

         ▄▄█████            █████▄▄
      ▄████▀▀▀▀              ▀▀▀▀████▄
     ███▀                          ▀███
    ▄█▀                              ▀█▄
    ██                                ██
    ██                                ██
    ██                                ██
    ██                                ██
    ██                                ██
    ██                                ██
    ██                                ██
    ██                                ██
    ██                                ██
    ██                                ██
    ██                                ██
    ██                                ██
    ██                                ██
    ██                                ██
    ██                                ██
    ██                                ██
    ██                                ██
    ██                                ██
    ████████████████████████████████████
    ████████████████████████████████████

    It holds 5.026 ml, and stands on a slope of 39.04 degrees.
    It takes 1977.59 mm³ of glass, or 4.9 g.

    """
  expect_report(design, exit_code: 0, report: report)
}

test "a start goes to the farther multiple if the nearer is outside its range" {
  design = """
    volume 2
    tilt 15
    round 0.5
    adjust width 20.1 from 20.1 to 22.9
    fit body 5.2 from 5.2 to 19.9
    wall 1
    base 2
    foot width
    straight body width
    """
  report = """
    History
    trial  width  body  holds ml   tilt  glass mm³
        1  20.50  9.50     2.016  68.53    1119.58

    Shapes measured: 2
    Results that came after the search had moved on: 0
    Queued trials withdrawn: 0

    Best outline
    wall 1.00
    base 2.00
    foot 20.50
    straight 9.50 20.50

    ▄▄                                            ▄▄
    ██                                            ██
    ██                                            ██
    ██                                            ██
    ██                                            ██
    ██                                            ██
    ██                                            ██
    ██                                            ██
    ██                                            ██
    ██▄▄▄▄▄▄▄▄▄▄▄▄▄▄▄▄▄▄▄▄▄▄▄▄▄▄▄▄▄▄▄▄▄▄▄▄▄▄▄▄▄▄▄▄██
    ████████████████████████████████████████████████
    ████████████████████████████████████████████████

    It holds 2.016 ml, and stands on a slope of 68.53 degrees.
    It takes 1119.58 mm³ of glass, or 2.8 g.

    """
  expect_report(design, exit_code: 0, report: report)
}

test "the `round` line may come last, and leaves the pump and the carton as they are" {
  design = """
    volume 5
    tilt 18
    pump 2 center 2 top 6 bore 7.3 depth 5
    cap 3 center 5 top 10
    carton 40 24.6
    adjust width 20.49 from 16 to 28
    adjust neck 8.4 from 7 to 13
    fit body 15 from 4 to 40
    wall 1
    base 2
    foot width
    straight body width
    dome 3 neck
    straight 5 neck
    round 1
    """
  report = """
    History
    trial  width   neck   body  holds ml  bore mm  tall mm  wide mm   tilt  glass mm³
        1  20.00   8.00  20.00     5.147     6.00    38.00    20.00      -    2119.03  too tight
        5  20.00   9.00  20.00     5.221     7.00    38.00    20.00      -    2127.20  too tight
        8  20.00  11.00  19.00     5.142     9.00    37.00    20.00  26.30    2080.29
       11  20.00  10.00  19.00     5.050     8.00    37.00    20.00  26.32    2074.46
       12  20.00  13.00  18.00     5.101    11.00    36.00    20.00  26.94    2029.22
       16  19.00  13.00  20.00     5.074    11.00    38.00    19.00  24.06    2003.37

    Shapes measured: 18
    Results that came after the search had moved on: 0
    Queued trials withdrawn: 7

    Best outline
    wall 1.00
    base 2.00
    foot 19.00
    straight 20.00 19.00
    dome 3.00 13.00
    straight 5.00 13.00

         ██                  ██
         ██                  ██
         ██                  ██
         ██                  ██
      ▄▄▄██                  ██▄▄▄
    ▄███▀▀                    ▀▀███▄
    ██                            ██
    ██                            ██
    ██                            ██
    ██                            ██
    ██                            ██
    ██                            ██
    ██                            ██
    ██                            ██
    ██                            ██
    ██                            ██
    ██                            ██
    ██                            ██
    ██                            ██
    ██                            ██
    ██                            ██
    ██                            ██
    ████████████████████████████████
    ████████████████████████████████

    It holds 5.074 ml, and stands on a slope of 24.06 degrees.
    It takes 2003.37 mm³ of glass, or 5.0 g.
    Packed, it is 38.00 mm tall and 19.00 mm wide, and weighs 14.3 g.

    """
  expect_report(design, exit_code: 0, report: report)
}

test "no outline is best if only a size between two multiples would do" {
  design = """
    volume 5
    tilt 10
    carton 30 20.4
    round 0.5
    adjust width 18 from 16 to 24
    wall 1
    base 2
    foot width
    straight 21.2 width
    """
  report = """
    History
    trial  width  holds ml  tall mm  wide mm  tilt  glass mm³
        1  18.00     3.860    21.20    18.00     -    1534.35  too small
        3  20.00     4.885    21.20    20.00     -    1774.37  too small
        5  24.00     7.298    21.20    24.00     -    2292.10  too wide
        6  22.00     6.031    21.20    22.00     -    2026.95  too wide
        8  21.00     5.443    21.20    21.00     -    1899.09  too wide
       11  20.50     5.161    21.20    20.50     -    1836.33  too wide

    Shapes measured: 13
    Results that came after the search had moved on: 0
    Queued trials withdrawn: 7

    No shape that was tried meets every limit.
    The nearest is 20.50 mm wide, and the carton takes 20.40.

    """
  expect_report(design, exit_code: 1, report: report)
}

test "a dimension may be called round" {
  design = """
    volume 2
    tilt 20
    round 0.3
    adjust round 17 from 12 to 18
    wall 0.8
    base 1.7
    foot round
    straight 16 round
    """
  report = """
    History
    trial  round  holds ml   tilt  glass mm³
        1  17.10     2.698  51.10     976.23
        2  15.60     2.201  47.65     856.83
        7  15.00     2.016  46.03     810.76

    Shapes measured: 11
    Results that came after the search had moved on: 0
    Queued trials withdrawn: 2

    Best outline
    wall 0.80
    base 1.70
    foot 15.00
    straight 16.00 15.00

    ██                                        ██
    ██                                        ██
    ██                                        ██
    ██                                        ██
    ██                                        ██
    ██                                        ██
    ██                                        ██
    ██                                        ██
    ██                                        ██
    ██                                        ██
    ██                                        ██
    ██                                        ██
    ██                                        ██
    ██                                        ██
    ██                                        ██
    ██                                        ██
    ██                                        ██
    ██                                        ██
    ██                                        ██
    ██                                        ██
    ██                                        ██
    ██▄▄▄▄▄▄▄▄▄▄▄▄▄▄▄▄▄▄▄▄▄▄▄▄▄▄▄▄▄▄▄▄▄▄▄▄▄▄▄▄██
    ████████████████████████████████████████████
    ████████████████████████████████████████████

    It holds 2.016 ml, and stands on a slope of 46.03 degrees.
    It takes 810.76 mm³ of glass, or 2.0 g.

    """
  expect_report(design, exit_code: 0, report: report)
}

test "a unit of 0.01 mm changes nothing" {
  design = """
    volume 2
    tilt 20
    {each("round 0.01", "")}
    adjust width 15.03 from 14.87 to 15.11
    wall 0.8
    base 1.7
    foot width
    straight 15.9 width
    """
  report = """
    History
    trial  width  holds ml   tilt  glass mm³
        1  15.03     2.011  46.27     809.46
        4  15.00     2.002  46.19     807.19

    Shapes measured: 7
    Results that came after the search had moved on: 0
    Queued trials withdrawn: 1

    Best outline
    wall 0.80
    base 1.70
    foot 15.00
    straight 15.90 15.00

    ▄▄                                        ▄▄
    ██                                        ██
    ██                                        ██
    ██                                        ██
    ██                                        ██
    ██                                        ██
    ██                                        ██
    ██                                        ██
    ██                                        ██
    ██                                        ██
    ██                                        ██
    ██                                        ██
    ██                                        ██
    ██                                        ██
    ██                                        ██
    ██                                        ██
    ██                                        ██
    ██                                        ██
    ██                                        ██
    ██                                        ██
    ██                                        ██
    ██▄▄▄▄▄▄▄▄▄▄▄▄▄▄▄▄▄▄▄▄▄▄▄▄▄▄▄▄▄▄▄▄▄▄▄▄▄▄▄▄██
    ████████████████████████████████████████████
    ████████████████████████████████████████████

    It holds 2.002 ml, and stands on a slope of 46.19 degrees.
    It takes 807.19 mm³ of glass, or 2.0 g.

    """
  expect_report(design, exit_code: 0, report: report)
}
