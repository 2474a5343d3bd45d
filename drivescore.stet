// Compiles timed requirements about driving, and scores recorded runs against them.

pub module
