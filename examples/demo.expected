alert driver: passed by 0.5
  closest call: brake > 0.3 was true at 3700 ms
distracted driver: failed at 5000 ms, with a margin of -0.3
  hazard was true at 3000 ms
  brake > 0.3 was false at 3000 to 5000 ms
  speed <= 8 was false at 3000 to 5000 ms
recording cut short: undecided

event  began (ms)  reaction (ms)    verdict  at (ms)  margin
    1        3000            700     passed     3700     0.5
    2       33000           1240     passed    34240     0.5
    3       63000           2400     failed    65000    -0.3  worst
    4       93000           none     failed    95000    -0.3
    5      123000        unknown  undecided
run failed: 2 passed, 2 failed, 1 undecided
