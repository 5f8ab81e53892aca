History
trial   sole  chest   body  holds ml  tall mm  wide mm   tilt  glass mm³
    1  22.00  22.00  17.00     5.240    20.00    22.00      -    2111.29  too wide
    2  20.00  22.00  18.00     5.119    21.00    22.00      -    2009.12  too wide
    4  20.00  20.00  20.00     5.028    23.00    20.00  43.39    2001.88
    6  18.00  20.00  22.00     5.039    25.00    20.00  36.71    1951.01

Shapes measured: 11
Results that came after the search had moved on: 0
Queued trials withdrawn: 7

Best outline
wall 1.00
base 2.00
foot 18.00
straight 22.00 20.00
dome 3.00 9.00

    ▄▄▄▄████              ████▄▄▄▄
 ▄█████▀▀▀▀▀              ▀▀▀▀▀█████▄
▄██▀                              ▀██▄
██                                  ██
██                                  ██
██                                  ██
██                                  ██
▀█                                  █▀
 █▄                                ▄█
 ██                                ██
 ██                                ██
 ██                                ██
 ██                                ██
 ██                                ██
 ██                                ██
 ██                                ██
 ██                                ██
 ██                                ██
 ▀█                                █▀
  █▄                              ▄█
  ██                              ██
  ██                              ██
  ██████████████████████████████████
  ██████████████████████████████████

It holds 5.039 ml, and stands on a slope of 36.71 degrees.
It takes 1951.01 mm³ of glass, or 4.9 g.
Packed, it is 25.00 mm tall and 20.00 mm wide, and weighs 9.1 g.
