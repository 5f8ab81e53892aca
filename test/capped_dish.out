History
trial  holds ml  tilt  glass mm³
    1    54.178  8.11   13471.26

Shapes measured: 1
Results that came after the search had moved on: 0
Queued trials withdrawn: 0

Best outline
wall 1.00
base 1.00
foot 11.08
bowl 12.00 90.00
dome 3.00 15.00
straight 5.00 15.00

                    ▄      ▄
                    █      █
▄▄████▀▀▀▀▀▀▀▀▀▀▀▀▀▀▀      ▀▀▀▀▀▀▀▀▀▀▀▀▀▀▀████▄▄
▀▄▄                                          ▄▄▀
  ▀██▄▄▄                                ▄▄▄██▀
      ▀▀▀▀███▄▄▄▄▄▄▄▄▄▄▄▄▄▄▄▄▄▄▄▄▄▄███▀▀▀▀

It holds 54.178 ml, and stands on a slope of 8.11 degrees.
It takes 13471.26 mm³ of glass, or 33.7 g.
Packed, it is 28.00 mm tall and 90.00 mm wide, and weighs 96.2 g.
