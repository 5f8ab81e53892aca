// What a best outline's report says of a narrow opening, or of solid glass above its base.
import server/scenarios
import ../main { expect_report }

with scenarios

test "a best outline whose waist is a pinhole says so" {
  design = """
    volume 30
    tilt 15
    pump 6 center 4 top 14 bore 9 depth 18
    adjust waist 16 from 4 to 30
    wall 2.5
    base 6
    foot 30
    bowl 18 46
    dome 18 waist
    bowl 14 36
    dome 14 15
    straight 12 15
    """
  report = """
    History
    trial  waist  holds ml  bore mm   tilt  glass mm³
        1  16.00    46.393    10.00  25.28   26704.43
        2   9.50    44.442    10.00  25.29   26640.82
        6   6.75    43.749    10.00  25.31   26543.19
        8   5.38    43.434    10.00  25.31   26477.78
       12   5.04    43.359    10.00  25.32   26459.78
       23   5.02    43.355    10.00  25.32   26458.70
       26   5.01    43.353    10.00  25.32   26458.16

    Shapes measured: 27
    Results that came after the search had moved on: 0
    Queued trials withdrawn: 8

    Best outline
    wall 2.50
    base 6.00
    foot 30.00
    bowl 18.00 46.00
    dome 18.00 5.01
    bowl 14.00 36.00
    dome 14.00 15.00
    straight 12.00 15.00

             ██      ██
             ██      ██
             ██      ██
            ▄██      ██▄
         ▄████▀      ▀████▄
        ██▀              ▀██
       ██                  ██
       █▀                  ▀█
       █                    █
       ██                  ██
       ▀██▄              ▄██▀
         ▀███▄▄▄▄  ▄▄▄▄███▀
           ▀████████████▀
        ▄▄█████▀▀▀▀▀▀█████▄▄
      ▄██▀▀              ▀▀██▄
     ██▀                    ▀██
    ██                        ██
    █▀                        ▀█
    █                          █
    █                          █
    ██                        ██
    ██                        ██
     ██████████████████████████
      ▀██████████████████████▀

    It holds 43.353 ml, and stands on a slope of 25.32 degrees.
    It takes 26458.16 mm³ of glass, or 66.1 g.
    Packed, it is 90.00 mm tall and 46.00 mm wide, and weighs 97.6 g.
    Its narrowest opening is only 0.01 mm across.

    """
  expect_report(design, exit_code: 0, report: report)
}

test "a best outline whose waist has closed says how much is solid" {
  design = """
    volume 10
    tilt 28
    pump 6 center 4 top 14 bore 9 depth 18
    adjust waist 16 from 4 to 30
    wall 2.5
    base 6
    foot 30
    bowl 18 46
    dome 18 waist
    bowl 14 36
    dome 14 15
    straight 12 15
    """
  report = """
    History
    trial  waist  holds ml  bore mm   tilt  glass mm³
        1  16.00    46.393    10.00  25.28   26704.43  tips
        2   9.50    44.442    10.00  25.29   26640.82  tips
        4   4.00    14.208    10.00  29.71   55329.87

    Shapes measured: 13
    Results that came after the search had moved on: 0
    Queued trials withdrawn: 3

    Best outline
    wall 2.50
    base 6.00
    foot 30.00
    bowl 18.00 46.00
    dome 18.00 4.00
    bowl 14.00 36.00
    dome 14.00 15.00
    straight 12.00 15.00

             ██      ██
             ██      ██
             ██      ██
            ▄██      ██▄
         ▄████▀      ▀████▄
        ██▀              ▀██
       ██                  ██
       █▀                  ▀█
       █                    █
       ██                  ██
       ▀██▄              ▄██▀
         ▀███▄▄▄▄▄▄▄▄▄▄███▀
           ▀████████████▀
        ▄▄████████████████▄▄
      ▄██████████████████████▄
     ██████████████████████████
    ████████████████████████████
    ████████████████████████████
    ████████████████████████████
    ████████████████████████████
    ████████████████████████████
    ████████████████████████████
     ██████████████████████████
      ▀██████████████████████▀

    It holds 14.208 ml, and stands on a slope of 29.71 degrees.
    It takes 55329.87 mm³ of glass, or 138.3 g.
    Packed, it is 90.00 mm tall and 46.00 mm wide, and weighs 152.8 g.
    Its lowest 37.51 mm are solid glass.

    """
  expect_report(design, exit_code: 0, report: report)
}

test "a tapered bottom is no opening, and a mouth of 3 mm is wide enough" {
  design = """
    volume 2
    tilt 5
    wall 1
    base 1
    foot 4
    straight 8 20
    straight 8 20
    ogee 6 5
    straight 4 5
    """
  report = """
    History
    trial  holds ml  tilt  glass mm³
        1     3.235  9.39    1260.51

    Shapes measured: 1
    Results that came after the search had moved on: 0
    Queued trials withdrawn: 0

    Best outline
    wall 1.00
    base 1.00
    foot 4.00
    straight 8.00 20.00
    straight 8.00 20.00
    ogee 6.00 5.00
    straight 4.00 5.00

                 ██      ██
                 ██      ██
                 ██      ██
                 ██      ██
                ▄██      ██▄
             ▄▄███▀      ▀███▄▄
          ▄▄███▀▀          ▀▀███▄▄
      ▄▄████▀                  ▀████▄▄
    ▄███▀▀                        ▀▀███▄
    ██▀                              ▀██
    ██                                ██
    ██                                ██
    ██                                ██
    ██                                ██
    ██                                ██
    ██                                ██
    ██▄                              ▄██
    ▀███▄                          ▄███▀
      ▀███▄                      ▄███▀
        ▀███▄                  ▄███▀
          ▀███▄              ▄███▀
            ▀███▄          ▄███▀
              ▀███▄      ▄███▀
                ▀██████████▀

    It holds 3.235 ml, and stands on a slope of 9.39 degrees.
    It takes 1260.51 mm³ of glass, or 3.2 g.

    """
  expect_report(design, exit_code: 0, report: report)
}

test "a narrow mouth is said before solid glass, without a pump too" {
  design = """
    volume 2
    tilt 20
    wall 1
    base 2
    foot 20
    straight 6 20
    ogee 3 1.5
    ogee 3 20
    straight 8 20
    ogee 6 4.99
    straight 4 4.99
    """
  report = """
    History
    trial  holds ml   tilt  glass mm³
        1     2.664  45.69    3417.07

    Shapes measured: 1
    Results that came after the search had moved on: 0
    Queued trials withdrawn: 0

    Best outline
    wall 1.00
    base 2.00
    foot 20.00
    straight 6.00 20.00
    ogee 3.00 1.50
    ogee 3.00 20.00
    straight 8.00 20.00
    ogee 6.00 4.99
    straight 4.00 4.99

                ██    ██
                ██    ██
                ██    ██
               ▄██    ██▄
             ▄███      ███▄
         ▄▄███▀▀        ▀▀███▄▄
      ▄████▀                ▀████▄
    ▄██▀▀                      ▀▀██▄
    ██                            ██
    ██                            ██
    ██                            ██
    ██                            ██
    ██                            ██
    ██                            ██
    ████▄▄▄▄▄              ▄▄▄▄▄████
      ▀▀▀▀███████▄▄  ▄▄███████▀▀▀▀
               ▀▀▀████▀▀▀
            ▄▄▄▄████████▄▄▄▄
     ▄▄▄████████████████████████▄▄▄
    ████████████████████████████████
    ████████████████████████████████
    ████████████████████████████████
    ████████████████████████████████
    ████████████████████████████████

    It holds 2.664 ml, and stands on a slope of 45.69 degrees.
    It takes 3417.07 mm³ of glass, or 8.5 g.
    Its narrowest opening is only 2.99 mm across.
    Its lowest 9.73 mm are solid glass.

    """
  expect_report(design, exit_code: 0, report: report)
}
