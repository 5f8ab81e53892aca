History
trial  holds ml  bore mm  tall mm  wide mm  tilt  glass mm³
    1    12.306    10.00    59.00    26.00     -    5775.85  too tall

Shapes measured: 1
Results that came after the search had moved on: 0
Queued trials withdrawn: 0

No shape that was tried meets every limit.
The nearest is 59.00 mm tall, and the carton takes 50.00.
