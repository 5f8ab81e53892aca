History
trial  holds ml  bore mm   tilt  glass mm³
    1    53.001    10.00  17.80   22265.95  tips

Shapes measured: 1
Results that came after the search had moved on: 0
Queued trials withdrawn: 0

No shape that was tried meets every limit.
The nearest stands on a slope of 17.80 degrees, and has to stand on 25.00.
