alert driver: passed by 0.5
  closest call: brake > 0.3 was true at 3700 ms
distracted driver: failed at 5000 ms, with a margin of -0.3
  hazard was true at 3000 ms
  brake > 0.3 was false at 3000 to 5000 ms
  speed <= 8 was false at 3000 to 5000 ms
recording cut short: undecided
