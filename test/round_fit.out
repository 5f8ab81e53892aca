History
trial   body  holds ml   tilt  glass mm³
    1  22.50     5.311  35.64    2457.23

Shapes measured: 1
Results that came after the search had moved on: 0
Queued trials withdrawn: 0

Best outline
wall 1.25
base 2.10
foot 18.37
straight 22.50 20.44
dome 4.20 9.90

   ▄▄██████              ██████▄▄
 ▄████▀▀▀▀▀              ▀▀▀▀▀████▄
███▀                            ▀███
██                                ██
██                                ██
██                                ██
██                                ██
██                                ██
██                                ██
██▄                              ▄██
███                              ███
███                              ███
▀██                              ██▀
 ██                              ██
 ██                              ██
 ██                              ██
 ██                              ██
 ██                              ██
 ██                              ██
 ██                              ██
 ███                            ███
 ███                            ███
 ██████████████████████████████████
  ████████████████████████████████

It holds 5.311 ml, and stands on a slope of 35.64 degrees.
It takes 2457.23 mm³ of glass, or 6.1 g.
