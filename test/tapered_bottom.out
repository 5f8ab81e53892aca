History
trial  holds ml  tilt  glass mm³
    1     3.235  9.39    1260.51

Shapes measured: 1
Results that came after the search had moved on: 0
Queued trials withdrawn: 0

Best outline
wall 1.00
base 1.00
foot 4.00
straight 8.00 20.00
straight 8.00 20.00
ogee 6.00 5.00
straight 4.00 5.00

             ██      ██
             ██      ██
             ██      ██
             ██      ██
            ▄██      ██▄
         ▄▄███▀      ▀███▄▄
      ▄▄███▀▀          ▀▀███▄▄
  ▄▄████▀                  ▀████▄▄
▄███▀▀                        ▀▀███▄
██▀                              ▀██
██                                ██
██                                ██
██                                ██
██                                ██
██                                ██
██                                ██
██▄                              ▄██
▀███▄                          ▄███▀
  ▀███▄                      ▄███▀
    ▀███▄                  ▄███▀
      ▀███▄              ▄███▀
        ▀███▄          ▄███▀
          ▀███▄      ▄███▀
            ▀██████████▀

It holds 3.235 ml, and stands on a slope of 9.39 degrees.
It takes 1260.51 mm³ of glass, or 3.2 g.
