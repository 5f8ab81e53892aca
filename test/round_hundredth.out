History
trial  width  holds ml   tilt  glass mm³
    1  15.03     2.011  46.27     809.46
    4  15.00     2.002  46.19     807.19

Shapes measured: 7
Results that came after the search had moved on: 0
Queued trials withdrawn: 1

Best outline
wall 0.80
base 1.70
foot 15.00
straight 15.90 15.00

▄▄                                        ▄▄
██                                        ██
██                                        ██
██                                        ██
██                                        ██
██                                        ██
██                                        ██
██                                        ██
██                                        ██
██                                        ██
██                                        ██
██                                        ██
██                                        ██
██                                        ██
██                                        ██
██                                        ██
██                                        ██
██                                        ██
██                                        ██
██                                        ██
██                                        ██
██▄▄▄▄▄▄▄▄▄▄▄▄▄▄▄▄▄▄▄▄▄▄▄▄▄▄▄▄▄▄▄▄▄▄▄▄▄▄▄▄██
████████████████████████████████████████████
████████████████████████████████████████████

It holds 2.002 ml, and stands on a slope of 46.19 degrees.
It takes 807.19 mm³ of glass, or 2.0 g.
