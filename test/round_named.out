History
trial  round  holds ml   tilt  glass mm³
    1  17.10     2.698  51.10     976.23
    2  15.60     2.201  47.65     856.83
    7  15.00     2.016  46.03     810.76

Shapes measured: 11
Results that came after the search had moved on: 0
Queued trials withdrawn: 2

Best outline
wall 0.80
base 1.70
foot 15.00
straight 16.00 15.00

██                                        ██
██                                        ██
██                                        ██
██                                        ██
██                                        ██
██                                        ██
██                                        ██
██                                        ██
██                                        ██
██                                        ██
██                                        ██
██                                        ██
██                                        ██
██                                        ██
██                                        ██
██                                        ██
██                                        ██
██                                        ██
██                                        ██
██                                        ██
██                                        ██
██▄▄▄▄▄▄▄▄▄▄▄▄▄▄▄▄▄▄▄▄▄▄▄▄▄▄▄▄▄▄▄▄▄▄▄▄▄▄▄▄██
████████████████████████████████████████████
████████████████████████████████████████████

It holds 2.016 ml, and stands on a slope of 46.03 degrees.
It takes 810.76 mm³ of glass, or 2.0 g.
