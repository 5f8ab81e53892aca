History
trial  waist  holds ml  bore mm   tilt  glass mm³
    1  16.00    46.393    10.00  25.28   26704.43  tips
    2   9.50    44.442    10.00  25.29   26640.82  tips
    4   4.00    14.208    10.00  29.71   55329.87

Shapes measured: 13
Results that came after the search had moved on: 0
Queued trials withdrawn: 3

Best outline
wall 2.50
base 6.00
foot 30.00
bowl 18.00 46.00
dome 18.00 4.00
bowl 14.00 36.00
dome 14.00 15.00
straight 12.00 15.00

         ██      ██
         ██      ██
         ██      ██
        ▄██      ██▄
     ▄████▀      ▀████▄
    ██▀              ▀██
   ██                  ██
   █▀                  ▀█
   █                    █
   ██                  ██
   ▀██▄              ▄██▀
     ▀███▄▄▄▄▄▄▄▄▄▄███▀
       ▀████████████▀
    ▄▄████████████████▄▄
  ▄██████████████████████▄
 ██████████████████████████
████████████████████████████
████████████████████████████
████████████████████████████
████████████████████████████
████████████████████████████
████████████████████████████
 ██████████████████████████
  ▀██████████████████████▀

It holds 14.208 ml, and stands on a slope of 29.71 degrees.
It takes 55329.87 mm³ of glass, or 138.3 g.
Packed, it is 90.00 mm tall and 46.00 mm wide, and weighs 152.8 g.
Its lowest 37.51 mm are solid glass.
