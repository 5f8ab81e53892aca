History
trial   sole  chest   body  holds ml  tall mm  wide mm   tilt  glass mm³
    1  19.00  14.00  32.00     5.133    35.00    19.00      -    2158.35  too tall
    3  22.00  14.00  27.00     5.164    30.00    22.00      -    2215.64  too tall
    5  22.00  17.00  22.00     5.046    25.00    22.00      -    2117.25  too wide
   10  21.00  17.00  23.00     5.024    26.00    21.00      -    2079.05  too wide
   13  21.00  20.00  20.00     5.261    23.00    21.00      -    2088.75  too wide
   14  18.00  20.00  22.00     5.039    25.00    20.00  36.71    1951.01
   21  17.00  20.00  23.00     5.017    26.00    20.00  33.45    1925.55

Shapes measured: 23
Results that came after the search had moved on: 0
Queued trials withdrawn: 11

Best outline
wall 1.00
base 2.00
foot 17.00
straight 23.00 20.00
dome 3.00 9.00

   ▄▄▄▄█████            █████▄▄▄▄
 ▄████▀▀▀▀▀              ▀▀▀▀▀████▄
██▀                              ▀██
██                                ██
██                                ██
██                                ██
██                                ██
██                                ██
▀█                                █▀
 █▄                              ▄█
 ██                              ██
 ██                              ██
 ██                              ██
 ██                              ██
 ██                              ██
 ██                              ██
  █                              █
  ██                            ██
  ██                            ██
  ██                            ██
  ██                            ██
  ██                            ██
  ████████████████████████████████
  ████████████████████████████████

It holds 5.017 ml, and stands on a slope of 33.45 degrees.
It takes 1925.55 mm³ of glass, or 4.8 g.
Packed, it is 26.00 mm tall and 20.00 mm wide, and weighs 9.1 g.
