History
trial  across   body  holds ml  tall mm  wide mm  tilt  glass mm³
    1   18.00  59.59    10.000    59.59    18.00     -    5163.52  too tall
    3   22.00  38.27    10.000    38.27    22.00     -    4547.62  too tall
    5   30.00  20.47    10.002    20.47    30.00     -    4466.84  too wide
    6   26.00  27.07    10.000    27.07    26.00     -    4371.75  too wide
    8   24.00  31.88    10.002    31.88    24.00     -    4419.27  too wide
   10   23.00  34.84    10.002    34.84    23.00     -    4472.33  too wide
   24   22.95  35.00    10.002    35.00    22.95     -    4475.59  too wide

Shapes measured: 29
Results that came after the search had moved on: 0
Queued trials withdrawn: 11

No shape that was tried meets every limit.
The nearest is 22.95 mm wide, and the carton takes 22.00.
