History
trial   neck  holds ml  bore mm   tilt  glass mm³
    1  10.00    11.668     7.00      -    5656.36  too tight
    3  12.00    12.073     9.00  30.05    5737.16
    6  11.50    11.964     8.50  30.11    5717.42

Shapes measured: 19
Results that came after the search had moved on: 0
Queued trials withdrawn: 3

Best outline
wall 1.50
base 3.00
foot 26.00
straight 28.00 26.00
ogee 6.00 11.50
straight 10.00 11.50

        █          █
        █          █
        █          █
        █          █
        █          █
       ▄█          █▄
    ▄▄███          ███▄▄
 ▄▄███▀              ▀███▄▄
██▀▀                    ▀▀██
█                          █
█                          █
█                          █
█                          █
█                          █
█                          █
█                          █
█                          █
█                          █
█                          █
█                          █
█                          █
█                          █
████████████████████████████
████████████████████████████

It holds 11.964 ml, and stands on a slope of 30.11 degrees.
It takes 5717.42 mm³ of glass, or 14.3 g.
Packed, it is 56.00 mm tall and 26.00 mm wide, and weighs 26.8 g.
