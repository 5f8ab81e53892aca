History
trial  width  holds ml  tall mm  wide mm  tilt  glass mm³
    1  18.00     3.860    21.20    18.00     -    1534.35  too small
    3  20.00     4.885    21.20    20.00     -    1774.37  too small
    5  24.00     7.298    21.20    24.00     -    2292.10  too wide
    6  22.00     6.031    21.20    22.00     -    2026.95  too wide
    8  21.00     5.443    21.20    21.00     -    1899.09  too wide
   11  20.50     5.161    21.20    20.50     -    1836.33  too wide

Shapes measured: 13
Results that came after the search had moved on: 0
Queued trials withdrawn: 7

No shape that was tried meets every limit.
The nearest is 20.50 mm wide, and the carton takes 20.40.
