History
trial  waist  holds ml  bore mm   tilt  glass mm³
    1  16.00    46.393    10.00  25.28   26704.43
    2   9.50    44.442    10.00  25.29   26640.82
    6   6.75    43.749    10.00  25.31   26543.19
    8   5.38    43.434    10.00  25.31   26477.78
   12   5.04    43.359    10.00  25.32   26459.78
   23   5.02    43.355    10.00  25.32   26458.70
   26   5.01    43.353    10.00  25.32   26458.16

Shapes measured: 27
Results that came after the search had moved on: 0
Queued trials withdrawn: 8

Best outline
wall 2.50
base 6.00
foot 30.00
bowl 18.00 46.00
dome 18.00 5.01
bowl 14.00 36.00
dome 14.00 15.00
straight 12.00 15.00

         ██      ██
         ██      ██
         ██      ██
        ▄██      ██▄
     ▄████▀      ▀████▄
    ██▀              ▀██
   ██                  ██
   █▀                  ▀█
   █                    █
   ██                  ██
   ▀██▄              ▄██▀
     ▀███▄▄▄▄  ▄▄▄▄███▀
       ▀████████████▀
    ▄▄█████▀▀▀▀▀▀█████▄▄
  ▄██▀▀              ▀▀██▄
 ██▀                    ▀██
██                        ██
█▀                        ▀█
█                          █
█                          █
██                        ██
██                        ██
 ██████████████████████████
  ▀██████████████████████▀

It holds 43.353 ml, and stands on a slope of 25.32 degrees.
It takes 26458.16 mm³ of glass, or 66.1 g.
Packed, it is 90.00 mm tall and 46.00 mm wide, and weighs 97.6 g.
Its narrowest opening is only 0.01 mm across.
