History
trial   body  holds ml  bore mm  tall mm  wide mm   tilt  glass mm³
    1  16.52    53.000    10.00    86.44    52.43  25.06   22692.75

Shapes measured: 1
Results that came after the search had moved on: 0
Queued trials withdrawn: 0

Best outline
wall 2.50
base 6.00
foot 34.80
bowl 4.00 30.00
straight 16.52 52.43
dome 29.92 15.00
straight 12.00 15.00

              ██        ██
              ██        ██
              ██        ██
              ██        ██
           ▄▄▄██        ██▄▄▄
        ▄██████▀        ▀██████▄
      ▄███▀                  ▀███▄
    ▄██▀                        ▀██▄
   ▄██▀                          ▀██▄
  ▄██                              ██▄
  ██                                ██
 ██▀                                ▀██
 ██                                  ██
██                                    ██
██                                    ██
██                                    ██
███                                  ███
 ▀██▄                              ▄██▀
  ▀██▄                            ▄██▀
    ▀██                          ██▀
     ▀██▄                      ▄██▀
       ███▄▄▄▄▄▄▄▄▄▄▄▄▄▄▄▄▄▄▄▄███
        ████████████████████████
       ▄████████████████████████▄

It holds 53.000 ml, and stands on a slope of 25.06 degrees.
It takes 22692.75 mm³ of glass, or 56.7 g.
Packed, it is 86.44 mm tall and 52.43 mm wide, and weighs 120.2 g.
