History
trial   body  holds ml   tilt  glass mm³
    1  27.47     8.001  44.46    2440.60

Shapes measured: 1
Results that came after the search had moved on: 0
Queued trials withdrawn: 0

Best outline
wall 1.00
base 2.00
foot 22.00
straight 27.47 22.00

██                                  ██
██                                  ██
██                                  ██
██                                  ██
██                                  ██
██                                  ██
██                                  ██
██                                  ██
██                                  ██
██                                  ██
██                                  ██
██                                  ██
██                                  ██
██                                  ██
██                                  ██
██                                  ██
██                                  ██
██                                  ██
██                                  ██
██                                  ██
██                                  ██
██                                  ██
██████████████████████████████████████
██████████████████████████████████████

It holds 8.001 ml, and stands on a slope of 44.46 degrees.
It takes 2440.60 mm³ of glass, or 6.1 g.
