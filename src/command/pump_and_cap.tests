// What a pump and a cap do to a bottle's tilt, its height and its neck.
import server/scenarios
import ../main { expect_report, run_bottle }

with scenarios

test "a dish that its cap would steady has to stand without it" {
  design = """
    volume 50
    tilt 8
    cap 20 center 3 top 8
    wall 1
    base 1
    foot 11.08
    bowl 12 90
    dome 3 15
    straight 5 15
    """
  report = """
    History
    trial  holds ml  tilt  glass mm³
        1    54.178  8.11   13471.26

    Shapes measured: 1
    Results that came after the search had moved on: 0
    Queued trials withdrawn: 0

    Best outline
    wall 1.00
    base 1.00
    foot 11.08
    bowl 12.00 90.00
    dome 3.00 15.00
    straight 5.00 15.00

                        ▄      ▄
                        █      █
    ▄▄████▀▀▀▀▀▀▀▀▀▀▀▀▀▀▀      ▀▀▀▀▀▀▀▀▀▀▀▀▀▀▀████▄▄
    ▀▄▄                                          ▄▄▀
      ▀██▄▄▄                                ▄▄▄██▀
          ▀▀▀▀███▄▄▄▄▄▄▄▄▄▄▄▄▄▄▄▄▄▄▄▄▄▄███▀▀▀▀

    It holds 54.178 ml, and stands on a slope of 8.11 degrees.
    It takes 13471.26 mm³ of glass, or 33.7 g.
    Packed, it is 28.00 mm tall and 90.00 mm wide, and weighs 96.2 g.

    """
  expect_report(design, exit_code: 0, report: report)
}

test "the best bare flask tips with its pump and cap" {
  design = """
    volume 50
    headspace 3
    tilt 25
    pump 6 center 4 top 14 bore 9 depth 18
    cap 15 center 10 top 24
    wall 2.5
    base 6
    foot 24.38
    bowl 4.59 30
    straight 16.14 52.43
    dome 30 15
    straight 12 15
    """
  report = """
    History
    trial  holds ml  bore mm   tilt  glass mm³
        1    53.001    10.00  17.80   22265.95  tips

    Shapes measured: 1
    Results that came after the search had moved on: 0
    Queued trials withdrawn: 0

    No shape that was tried meets every limit.
    The nearest stands on a slope of 17.80 degrees, and has to stand on 25.00.

    """
  expect_report(design, exit_code: 1, report: report)
}

test "a flask may fit its pump and its carton exactly" {
  design = """
    volume 50
    headspace 3
    tilt 25
    pump 6 center 4 top 14 bore 10 depth 18
    cap 15 center 10 top 24
    carton 86.44 52.43
    fit body 45 from 2 to 90
    wall 2.5
    base 6
    foot 34.8
    bowl 4 30
    straight body 52.43
    dome 29.92 15
    straight 12 15
    """
  report = """
    History
    trial   body  holds ml  bore mm  tall mm  wide mm   tilt  glass mm³
        1  16.52    53.000    10.00    86.44    52.43  25.06   22692.75

    Shapes measured: 1
    Results that came after the search had moved on: 0
    Queued trials withdrawn: 0

    Best outline
    wall 2.50
    base 6.00
    foot 34.80
    bowl 4.00 30.00
    straight 16.52 52.43
    dome 29.92 15.00
    straight 12.00 15.00

                  ██        ██
                  ██        ██
                  ██        ██
                  ██        ██
               ▄▄▄██        ██▄▄▄
            ▄██████▀        ▀██████▄
          ▄███▀                  ▀███▄
        ▄██▀                        ▀██▄
       ▄██▀                          ▀██▄
      ▄██                              ██▄
      ██                                ██
     ██▀                                ▀██
     ██                                  ██
    ██                                    ██
    ██                                    ██
    ██                                    ██
    ███                                  ███
     ▀██▄                              ▄██▀
      ▀██▄                            ▄██▀
        ▀██                          ██▀
         ▀██▄                      ▄██▀
           ███▄▄▄▄▄▄▄▄▄▄▄▄▄▄▄▄▄▄▄▄███
            ████████████████████████
           ▄████████████████████████▄

    It holds 53.000 ml, and stands on a slope of 25.06 degrees.
    It takes 22692.75 mm³ of glass, or 56.7 g.
    Packed, it is 86.44 mm tall and 52.43 mm wide, and weighs 120.2 g.

    """
  expect_report(design, exit_code: 0, report: report)
}

test "a pump that ends above its cap decides the height" {
  design = """
    volume 10
    tilt 10
    pump 4 center 3 top 15 bore 8 depth 10
    cap 3 center 2 top 9
    carton 50 20
    wall 1.5
    base 3
    foot 26
    straight 28 26
    ogee 6 13
    straight 10 13
    """
  report = """
    History
    trial  holds ml  bore mm  tall mm  wide mm  tilt  glass mm³
        1    12.306    10.00    59.00    26.00     -    5775.85  too tall

    Shapes measured: 1
    Results that came after the search had moved on: 0
    Queued trials withdrawn: 0

    No shape that was tried meets every limit.
    The nearest is 59.00 mm tall, and the carton takes 50.00.

    """
  expect_report(design, exit_code: 1, report: report)
}

test "a waist below the mouth is too tight, which is said before too tall" {
  design = """
    volume 20
    tilt 10
    pump 5 center 3 top 12 bore 9 depth 25
    carton 40 30
    wall 2
    base 4
    foot 40
    straight 20 40
    ogee 8 12.5
    straight 4 12.5
    ogee 6 24
    ogee 6 15
    straight 8 15
    """
  report = """
    History
    trial  holds ml  bore mm  tall mm  wide mm  tilt  glass mm³
        1    21.581     8.50    64.00    40.00     -   13845.33  too tight

    Shapes measured: 1
    Results that came after the search had moved on: 0
    Queued trials withdrawn: 0

    No shape that was tried meets every limit.
    The nearest has a bore of 8.50 mm, and the pump needs 9.00.

    """
  expect_report(design, exit_code: 1, report: report)
}

test "a search widens the neck until it just takes the pump" {
  design = """
    volume 10
    tilt 10
    pump 4 center 3 top 12 bore 8.5 depth 15
    adjust neck 10 from 9 to 17
    wall 1.5
    base 3
    foot 26
    straight 28 26
    ogee 6 neck
    straight 10 neck
    """
  report = """
    History
    trial   neck  holds ml  bore mm   tilt  glass mm³
        1  10.00    11.668     7.00      -    5656.36  too tight
        3  12.00    12.073     9.00  30.05    5737.16
        6  11.50    11.964     8.50  30.11    5717.42

    Shapes measured: 19
    Results that came after the search had moved on: 0
    Queued trials withdrawn: 3

    Best outline
    wall 1.50
    base 3.00
    foot 26.00
    straight 28.00 26.00
    ogee 6.00 11.50
    straight 10.00 11.50

            █          █
            █          █
            █          █
            █          █
            █          █
           ▄█          █▄
        ▄▄███          ███▄▄
     ▄▄███▀              ▀███▄▄
    ██▀▀                    ▀▀██
    █                          █
    █                          █
    █                          █
    █                          █
    █                          █
    █                          █
    █                          █
    █                          █
    █                          █
    █                          █
    █                          █
    █                          █
    █                          █
    ████████████████████████████
    ████████████████████████████

    It holds 11.964 ml, and stands on a slope of 30.11 degrees.
    It takes 5717.42 mm³ of glass, or 14.3 g.
    Packed, it is 56.00 mm tall and 26.00 mm wide, and weighs 26.8 g.

    """
  expect_report(design, exit_code: 0, report: report)
}

test "a pump may reach down to the base, and no further" {
  depth = each("2.5", "2.51", "10000")
  design = """
    volume 0.02
    tilt 10
    pump 0.01 center 1 top 1 bore 5 depth {depth}
    wall 0.5
    base 0.5
    foot 6
    straight 3 6
    """
  ran = run_bottle("-", design)
  if depth == "2.5" {
    expect ran.exit_code == 0 and ran.stdout.contains("\nPacked, it is 4.00 mm tall and 6.00 mm")
  } else {
    expect ran.exit_code == 1
    expect ran.stdout.ends_with("The nearest has a bore of 0.00 mm, and the pump needs 5.00.\n")
  }
}

test "a pump that reaches solid glass has no bore" {
  design = """
    volume 5
    tilt 10
    pump 4 center 3 top 12 bore 8 depth 20.01
    wall 1
    base 2
    foot 22
    straight 22 22
    """
  report = """
    History
    trial  holds ml  bore mm  tilt  glass mm³
        1     6.283     0.00     -    2079.73  too tight

    Shapes measured: 1
    Results that came after the search had moved on: 0
    Queued trials withdrawn: 0

    No shape that was tried meets every limit.
    The nearest has a bore of 0.00 mm, and the pump needs 8.00.

    """
  expect_report(design, exit_code: 1, report: report)
}
