History
trial  width   neck   body  holds ml  bore mm  tall mm  wide mm   tilt  glass mm³
    1  20.00   8.00  20.00     5.147     6.00    38.00    20.00      -    2119.03  too tight
    5  20.00   9.00  20.00     5.221     7.00    38.00    20.00      -    2127.20  too tight
    8  20.00  11.00  19.00     5.142     9.00    37.00    20.00  26.30    2080.29
   11  20.00  10.00  19.00     5.050     8.00    37.00    20.00  26.32    2074.46
   12  20.00  13.00  18.00     5.101    11.00    36.00    20.00  26.94    2029.22
   16  19.00  13.00  20.00     5.074    11.00    38.00    19.00  24.06    2003.37

Shapes measured: 18
Results that came after the search had moved on: 0
Queued trials withdrawn: 7

Best outline
wall 1.00
base 2.00
foot 19.00
straight 20.00 19.00
dome 3.00 13.00
straight 5.00 13.00

     ██                  ██
     ██                  ██
     ██                  ██
     ██                  ██
  ▄▄▄██                  ██▄▄▄
▄███▀▀                    ▀▀███▄
██                            ██
██                            ██
██                            ██
██                            ██
██                            ██
██                            ██
██                            ██
██                            ██
██                            ██
██                            ██
██                            ██
██                            ██
██                            ██
██                            ██
██                            ██
██                            ██
████████████████████████████████
████████████████████████████████

It holds 5.074 ml, and stands on a slope of 24.06 degrees.
It takes 2003.37 mm³ of glass, or 5.0 g.
Packed, it is 38.00 mm tall and 19.00 mm wide, and weighs 14.3 g.
