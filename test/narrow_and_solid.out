History
trial  holds ml   tilt  glass mm³
    1     2.664  45.69    3417.07

Shapes measured: 1
Results that came after the search had moved on: 0
Queued trials withdrawn: 0

Best outline
wall 1.00
base 2.00
foot 20.00
straight 6.00 20.00
ogee 3.00 1.50
ogee 3.00 20.00
straight 8.00 20.00
ogee 6.00 4.99
straight 4.00 4.99

            ██    ██
            ██    ██
            ██    ██
           ▄██    ██▄
         ▄███      ███▄
     ▄▄███▀▀        ▀▀███▄▄
  ▄████▀                ▀████▄
▄██▀▀                      ▀▀██▄
██                            ██
██                            ██
██                            ██
██                            ██
██                            ██
██                            ██
████▄▄▄▄▄              ▄▄▄▄▄████
  ▀▀▀▀███████▄▄  ▄▄███████▀▀▀▀
           ▀▀▀████▀▀▀
        ▄▄▄▄████████▄▄▄▄
 ▄▄▄████████████████████████▄▄▄
████████████████████████████████
████████████████████████████████
████████████████████████████████
████████████████████████████████
████████████████████████████████

It holds 2.664 ml, and stands on a slope of 45.69 degrees.
It takes 3417.07 mm³ of glass, or 8.5 g.
Its narrowest opening is only 2.99 mm across.
Its lowest 9.73 mm are solid glass.
