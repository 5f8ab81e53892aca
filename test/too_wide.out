History
trial  across   body  holds ml  tall mm  wide mm  tilt  glass mm³
    1   18.00  59.59    10.000    59.59    18.00     -    5163.52  too tall
    3   22.00  38.27    10.000    38.27    22.00     -    4547.62  too tall
   11   23.00  34.84    10.002    34.84    23.00     -    4472.33  too wide
   16   22.88  35.22    10.001    35.22    22.88     -    4479.64  too tall
   19   22.94  35.03    10.002    35.03    22.94     -    4476.03  too tall
   25   22.95  35.00    10.002    35.00    22.95     -    4475.59  too wide

Shapes measured: 26
Results that came after the search had moved on: 0
Queued trials withdrawn: 6

No shape that was tried meets every limit.
The nearest is 22.95 mm wide, and the carton takes 22.00.
