History
trial  width   body  holds ml   tilt  glass mm³
    1  24.50  12.50     5.131  58.92    2207.85
    2  20.50  18.50     5.124  45.17    2023.79
    6  17.50  26.00     5.045  32.09    1991.42
    7  19.00  21.50     5.026  39.04    1977.59

Shapes measured: 12
Results that came after the search had moved on: 0
Queued trials withdrawn: 4

Best outline
wall 1.00
base 2.00
foot 19.00
straight 21.50 19.00
dome 4.00 9.00

     ▄▄█████            █████▄▄
  ▄████▀▀▀▀              ▀▀▀▀████▄
 ███▀                          ▀███
▄█▀                              ▀█▄
██                                ██
██                                ██
██                                ██
██                                ██
██                                ██
██                                ██
██                                ██
██                                ██
██                                ██
██                                ██
██                                ██
██                                ██
██                                ██
██                                ██
██                                ██
██                                ██
██                                ██
██                                ██
████████████████████████████████████
████████████████████████████████████

It holds 5.026 ml, and stands on a slope of 39.04 degrees.
It takes 1977.59 mm³ of glass, or 4.9 g.
