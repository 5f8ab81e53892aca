History
trial  holds ml  bore mm  tall mm  wide mm  tilt  glass mm³
    1    21.581     8.50    64.00    40.00     -   13845.33  too tight

Shapes measured: 1
Results that came after the search had moved on: 0
Queued trials withdrawn: 0

No shape that was tried meets every limit.
The nearest has a bore of 8.50 mm, and the pump needs 9.00.
