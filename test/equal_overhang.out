History
trial   body  width  holds ml  tall mm  wide mm   tilt  glass mm³
    1  28.00  18.00     5.227    28.00    18.00      -    1897.52  too tall
    5  28.00  19.00     5.901    28.00    19.00      -    2037.32  too tall
    6  27.00  19.00     5.674    27.00    19.00      -    1980.77  too tall
    9  25.00  19.00     5.220    25.00    19.00  39.68    1867.67

Shapes measured: 16
Results that came after the search had moved on: 0
Queued trials withdrawn: 6

Best outline
wall 1.00
base 2.00
foot 19.00
straight 25.00 19.00

██                                ██
██                                ██
██                                ██
██                                ██
██                                ██
██                                ██
██                                ██
██                                ██
██                                ██
██                                ██
██                                ██
██                                ██
██                                ██
██                                ██
██                                ██
██                                ██
██                                ██
██                                ██
██                                ██
██                                ██
██                                ██
██                                ██
████████████████████████████████████
████████████████████████████████████

It holds 5.220 ml, and stands on a slope of 39.68 degrees.
It takes 1867.67 mm³ of glass, or 4.7 g.
Packed, it is 25.00 mm tall and 19.00 mm wide, and weighs 8.9 g.
