# drivescore

A library that compiles timed requirements about driving, and scores recorded runs against them.
