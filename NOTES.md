# Notes

## Open questions about the spec
- **What does a signal do between two samples?** The spec doesn't say. Here it keeps its value until
  the next sample, and a requirement is judged at every whole millisecond. So a window that falls
  between two samples is never empty, and can't pass for lack of data. A gap in a recording is
  bridged in the same way, however long it is.
- **Can `always` pass if it has no window?** Here it can't, since it then depends on time after the
  recording ends. To speak of just the recorded run, write `always[0, end]`.
- **Which moment is "the moment it failed"?** Here it's the first millisecond at which the failure
  was certain. For a missed deadline that's the deadline, and not the hazard that started it.
- **What about an outcome that only algebra could settle?** Each condition is taken as unknown after
  the recording ends, independently of the others. So `always (x > 0 or x <= 0)` is undecided,
  although no future could break it.
- **Should a deadline of `end` be able to fail?** Here it can. So if a recording stops while a
  hazard is on, `speed <= 8 until[0, end] not hazard` fails, although the driver did nothing wrong.
  With no window it's undecided.
- **How short does `samples` have to be?** Here the left side of an `or` is used wherever it holds.
  So for an hour of noisy speed near 30, `always[0, end] (speed <= 30 or exempt)` lists 1.8 million
  ranges even if `exempt` is set throughout. With the sides swapped it lists one.
- **Should a time need a unit?** Here it doesn't, so `[0, 2]` and even `[0, 2.0]` are 2 ms, which is
  unlikely to be what their writer meant. The alternative is to refuse any bare time but 0.
- **May a requirement start with a byte-order mark?** Here it's refused, at line 1, column 1. Some
  Windows editors write one, so a caller that reads such files has to remove it.

## Rules that must always hold
1. A positive margin always goes with a pass, and a negative one with a failure.
2. A run never passes or fails on a guess about what came after its recording. If the outcome
   depends on that, it's undecided.
3. A window includes both of its ends, to the millisecond, and nothing outside them.
4. A failure is reported at the first moment at which it was certain.
5. The samples that are reported are enough for the verdict. Changing any others wouldn't change it.
6. A requirement or a recording that can't be read is refused with a reason, and never scored.

## Other rules that a user would notice
- A recording with no samples is undecided. Its signals are still checked.
- Times may start anywhere, including below zero, and `at_ms` is on the same clock. Two samples
  can't have the same time.
- A value may be infinite, as a time to collision often is. A number in a requirement may not.
- A signal that the requirement doesn't name isn't checked for its length or for NaN.
- A name has ASCII letters, digits, `_` and `.`, starts with a letter or `_`, and isn't an operator.
- A line, and so a comment, ends at any of Unicode's line breaks, including a lone carriage return.
- `always` and `eventually` need parentheses around what they apply to, and so does one `until`
  beside another. `a implies b implies c` is `a implies (b implies c)`.
- `[a, end]` always includes its first moment. If that's after the recording, it's undecided.
- If time after the recording could widen a margin, the margin that's already certain is reported.
- For a failure, `samples` are those of the first violation to become certain, and `margin_sample`
  is from the worst, which may be later. `samples` are enough for the verdict, but needn't be the
  fewest that would be. An undecided run has no margin and no samples.
- A requirement can be nested 100 deep, counting its innermost condition, since scoring uses the
  caller's stack. A window can reach 10^18 ms ahead, so that sums of times can't overflow.
- Text that isn't UTF-8, in a requirement or a signal's name, throws `std::runtime_error`.
