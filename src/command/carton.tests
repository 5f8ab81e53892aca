// Whether a bottle goes into its carton, and how a search gets one there.
import server/scenarios
import ../main { expect_report, run_bottle }
import ../units { millimeters }

with scenarios

// A slice is measured halfway up, so none of a cone's is as wide as its end.
test "a carton has to take the widest end of a section, even if that's the foot" {
  cone = each("foot 8\nstraight 4 5", "foot 5\nstraight 4 8", "foot 5\nstraight 2 8\nstraight 2 5")
  (carton, ending) = each(
    ("4 8", " g.\nPacked, it is 4.00 mm tall and 8.00 mm wide, and weighs 0.2 g.\n"),
    ("3.99 8", "\nThe nearest is 4.00 mm tall, and the carton takes 3.99.\n"),
    ("4 7.99", "\nThe nearest is 8.00 mm wide, and the carton takes 7.99.\n"),
  )
  design = """
    volume 0.05
    tilt 5
    wall 0.5
    base 0.5
    {cone}
    carton {carton}
    """
  ran = run_bottle("-", design)
  expect ran.stdout.ends_with(ending) and ran.exit_code == if carton == "4 8" { 0 } else { 1 }
}

test "a search nears the carton's height and width together" {
  design = """
    volume 10
    tilt 10
    carton 35 22
    adjust across 18 from 16 to 32
    fit body 30 from 5 to 90
    wall 1.5
    base 3
    foot across
    straight body across
    """
  report = """
    History
    trial  across   body  holds ml  tall mm  wide mm  tilt  glass mm³
        1   18.00  59.59    10.000    59.59    18.00     -    5163.52  too tall
        3   22.00  38.27    10.000    38.27    22.00     -    4547.62  too tall
       11   23.00  34.84    10.002    34.84    23.00     -    4472.33  too wide
       16   22.88  35.22    10.001    35.22    22.88     -    4479.64  too tall
       19   22.94  35.03    10.002    35.03    22.94     -    4476.03  too tall
       25   22.95  35.00    10.002    35.00    22.95     -    4475.59  too wide

    Shapes measured: 26
    Results that came after the search had moved on: 0
    Queued trials withdrawn: 6

    No shape that was tried meets every limit.
    The nearest is 22.95 mm wide, and the carton takes 22.00.

    """
  expect_report(design, exit_code: 1, report: report)
}

test "two diameters that are equally too wide are narrowed one at a time" {
  design = """
    volume 5
    tilt 10
    carton 45 20
    round 1
    adjust sole 22 from 18 to 26
    adjust chest 22 from 18 to 26
    fit body 20 from 5 to 50
    wall 1
    base 2
    foot sole
    straight body chest
    dome 3 9
    """
  report = """
    History
    trial   sole  chest   body  holds ml  tall mm  wide mm   tilt  glass mm³
        1  22.00  22.00  17.00     5.240    20.00    22.00      -    2111.29  too wide
        2  20.00  22.00  18.00     5.119    21.00    22.00      -    2009.12  too wide
        4  20.00  20.00  20.00     5.028    23.00    20.00  43.39    2001.88
        6  18.00  20.00  22.00     5.039    25.00    20.00  36.71    1951.01

    Shapes measured: 11
    Results that came after the search had moved on: 0
    Queued trials withdrawn: 7

    Best outline
    wall 1.00
    base 2.00
    foot 18.00
    straight 22.00 20.00
    dome 3.00 9.00

        ▄▄▄▄████              ████▄▄▄▄
     ▄█████▀▀▀▀▀              ▀▀▀▀▀█████▄
    ▄██▀                              ▀██▄
    ██                                  ██
    ██                                  ██
    ██                                  ██
    ██                                  ██
    ▀█                                  █▀
     █▄                                ▄█
     ██                                ██
     ██                                ██
     ██                                ██
     ██                                ██
     ██                                ██
     ██                                ██
     ██                                ██
     ██                                ██
     ██                                ██
     ▀█                                █▀
      █▄                              ▄█
      ██                              ██
      ██                              ██
      ██████████████████████████████████
      ██████████████████████████████████

    It holds 5.039 ml, and stands on a slope of 36.71 degrees.
    It takes 1951.01 mm³ of glass, or 4.9 g.
    Packed, it is 25.00 mm tall and 20.00 mm wide, and weighs 9.1 g.

    """
  expect_report(design, exit_code: 0, report: report)
}

test "a bottle that was widened to make it shorter gets back into its carton" {
  design = """
    volume 5
    tilt 10
    carton 27 20
    round 1
    adjust sole 19 from 16 to 28
    adjust chest 14 from 12 to 24
    fit body 20 from 5 to 50
    wall 1
    base 2
    foot sole
    straight body chest
    dome 3 9
    """
  report = """
    History
    trial   sole  chest   body  holds ml  tall mm  wide mm   tilt  glass mm³
        1  19.00  14.00  32.00     5.133    35.00    19.00      -    2158.35  too tall
        3  22.00  14.00  27.00     5.164    30.00    22.00      -    2215.64  too tall
        5  22.00  17.00  22.00     5.046    25.00    22.00      -    2117.25  too wide
       10  21.00  17.00  23.00     5.024    26.00    21.00      -    2079.05  too wide
       13  21.00  20.00  20.00     5.261    23.00    21.00      -    2088.75  too wide
       14  18.00  20.00  22.00     5.039    25.00    20.00  36.71    1951.01
       21  17.00  20.00  23.00     5.017    26.00    20.00  33.45    1925.55

    Shapes measured: 23
    Results that came after the search had moved on: 0
    Queued trials withdrawn: 11

    Best outline
    wall 1.00
    base 2.00
    foot 17.00
    straight 23.00 20.00
    dome 3.00 9.00

       ▄▄▄▄█████            █████▄▄▄▄
     ▄████▀▀▀▀▀              ▀▀▀▀▀████▄
    ██▀                              ▀██
    ██                                ██
    ██                                ██
    ██                                ██
    ██                                ██
    ██                                ██
    ▀█                                █▀
     █▄                              ▄█
     ██                              ██
     ██                              ██
     ██                              ██
     ██                              ██
     ██                              ██
     ██                              ██
      █                              █
      ██                            ██
      ██                            ██
      ██                            ██
      ██                            ██
      ██                            ██
      ████████████████████████████████
      ████████████████████████████████

    It holds 5.017 ml, and stands on a slope of 33.45 degrees.
    It takes 1925.55 mm³ of glass, or 4.8 g.
    Packed, it is 26.00 mm tall and 20.00 mm wide, and weighs 9.1 g.

    """
  expect_report(design, exit_code: 0, report: report)
}

test "a bottle that's too tall gains room first, so that it can then be shortened" {
  design = """
    volume 5
    tilt 10
    carton 25 20
    round 1
    adjust body 28 from 20 to 32
    adjust width 18 from 16 to 22
    wall 1
    base 2
    foot width
    straight body width
    """
  report = """
    History
    trial   body  width  holds ml  tall mm  wide mm   tilt  glass mm³
        1  28.00  18.00     5.227    28.00    18.00      -    1897.52  too tall
        5  28.00  19.00     5.901    28.00    19.00      -    2037.32  too tall
        6  27.00  19.00     5.674    27.00    19.00      -    1980.77  too tall
        9  25.00  19.00     5.220    25.00    19.00  39.68    1867.67

    Shapes measured: 16
    Results that came after the search had moved on: 0
    Queued trials withdrawn: 6

    Best outline
    wall 1.00
    base 2.00
    foot 19.00
    straight 25.00 19.00

    ██                                ██
    ██                                ██
    ██                                ██
    ██                                ██
    ██                                ██
    ██                                ██
    ██                                ██
    ██                                ██
    ██                                ██
    ██                                ██
    ██                                ██
    ██                                ██
    ██                                ██
    ██                                ██
    ██                                ██
    ██                                ██
    ██                                ██
    ██                                ██
    ██                                ██
    ██                                ██
    ██                                ██
    ██                                ██
    ████████████████████████████████████
    ████████████████████████████████████

    It holds 5.220 ml, and stands on a slope of 39.68 degrees.
    It takes 1867.67 mm³ of glass, or 4.7 g.
    Packed, it is 25.00 mm tall and 19.00 mm wide, and weighs 8.9 g.

    """
  expect_report(design, exit_code: 0, report: report)
}

test "a search takes on overhang to cure a bottle that's too small" {
  design = """
    volume 5
    tilt 10
    carton 15 30
    round 1
    adjust body 16 from 12 to 28
    wall 1
    base 2
    foot 20
    straight body 20
    """
  report = """
    History
    trial   body  holds ml  tall mm  wide mm  tilt  glass mm³
        1  16.00     3.562    16.00    20.00     -    1463.98  too small
        3  20.00     4.580    20.00    20.00     -    1702.74  too small
        5  28.00     6.616    28.00    20.00     -    2180.26  too tall
        6  24.00     5.598    24.00    20.00     -    1941.50  too tall
        8  22.00     5.089    22.00    20.00     -    1822.12  too tall

    Shapes measured: 11
    Results that came after the search had moved on: 0
    Queued trials withdrawn: 7

    No shape that was tried meets every limit.
    The nearest is 22.00 mm tall, and the carton takes 15.00.

    """
  expect_report(design, exit_code: 1, report: report)
}

type Tenths = Int where 20 <= it <= 50

fn digits(word: Str) -> Int {
  word.replace(".", "").to_int() else panic("{word} is a number")
}

test "from any start, each miss of a carton is nearer than the one before" (
  start: [Tenths; 3],
  carton: (Tenths, Tenths),
) {
  (height, width) = (10 * carton.0, 10 * carton.1)
  design = """
    volume 0.02
    tilt 0
    round 0.1
    cap 0.01 center 0.1 top 0.5
    carton {millimeters(height)} {millimeters(width)}
    adjust sole {millimeters(10 * start[0])} from 2 to 5
    adjust belly {millimeters(10 * start[1])} from 2 to 5
    adjust mouth {millimeters(10 * start[2])} from 2 to 5
    fit body 2 from 0.1 to 12
    wall 0.2
    base 0.2
    foot sole
    bowl 0.5 belly
    straight body mouth
    """
  rows = run_bottle("- -w {each(1, 4)}", design).stdout.cut_text("\n\n").0.lines()[2..]
  var misses = List<(Int, Int, Int)>()
  for row in rows {
    sizes = row.words().list()[1..6].map(word => digits(word))
    tall = 50 + sizes[3] + 50
    overhang = max(tall - height, 0) + sizes[..3].sum(diameter => max(diameter - width, 0))
    expect (row.ends_with("too tall") or row.ends_with("too wide")) == (overhang > 0)
    if overhang > 0 { misses.push((overhang, tall, -sizes[4])) }
  }

  for i in 1..misses.size { expect misses[i] < misses[i - 1] }
}
