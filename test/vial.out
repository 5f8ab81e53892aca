History
trial  height  holds ml   tilt  glass mm³
    1    4.60     0.101  62.38     129.43
    2    4.55     0.100  62.63     128.33
    8    4.54     0.100  62.68     128.11

Shapes measured: 9
Results that came after the search had moved on: 0
Queued trials withdrawn: 1

Best outline
wall 1.00
base 1.00
foot 8.00
straight 4.54 8.00

▄▄▄▄▄▄                                    ▄▄▄▄▄▄
██████                                    ██████
██████                                    ██████
██████                                    ██████
██████                                    ██████
██████                                    ██████
██████                                    ██████
██████                                    ██████
██████                                    ██████
██████                                    ██████
██████                                    ██████
████████████████████████████████████████████████
████████████████████████████████████████████████
████████████████████████████████████████████████

It holds 0.100 ml, and stands on a slope of 62.68 degrees.
It takes 128.11 mm³ of glass, or 0.3 g.
