# Notes

## Open questions about the spec
None.

## Rules that must always hold
1. A positive margin always goes with a pass, and a negative one with a failure.
2. A run never passes or fails on a guess about what came after its recording. If the outcome
   depends on that, it's undecided.
3. A window includes both of its ends, to the millisecond, and nothing outside them.
4. A failure is reported at the first moment at which it was certain.
5. The samples that are reported are enough for the verdict. Changing any others wouldn't change it.
6. A requirement, a study or a recording that can't be read is refused with a reason, and never
   scored.
7. Every event is listed once, with the verdict, margin and moment that the requirement gets on the
   recording cut to begin there. Its samples are enough for that verdict, and none comes before the
   event.
8. Recording for longer never moves or removes an event, or changes a reaction that wasn't unknown.
9. No blip is listed as an event. A blip is an unbroken stretch in which the trigger holds for less
   than the study's shortest time.
10. With a shortest time of 0 there are no blips, and every answer is that of a study without one.
11. A study uses exactly the times that it's given, or is refused.
12. Whatever bytes a text holds, it's either compiled or refused as bad text, with a line, a column
    and a reason.

## Other rules that a user would notice
- A requirement is judged at every whole millisecond, so a window that falls between two samples is
  never empty.
- The moment of a missed deadline is the deadline, and not the hazard that started it.
- Each condition is taken as unknown after the recording ends, independently of the others. So
  `always (x > 0 or x <= 0)` is undecided, although no future could break it.
- `samples` uses the left side of an `or` wherever it holds. So for an hour of noisy speed near 30,
  `always[0, end] (speed <= 30 or exempt)` lists 1.8 million ranges even if `exempt` is set
  throughout. With the sides swapped it lists one.
- A text that starts with a byte-order mark is refused at line 1, column 1, and the reason names the
  mark. If it also has a byte that isn't UTF-8, that byte is reported instead.
- A recording with no samples is undecided, or in a study untested. Its signals are still checked.
- Times may start anywhere, including below zero, and `at_ms` is on the same clock. Two samples
  can't have the same time.
- A value may be infinite, as a time to collision often is. A number in a requirement may not.
- A signal that the requirement or the study doesn't name isn't checked for its length or for NaN,
  and its name needn't be UTF-8.
- A name has ASCII letters, digits, `_` and `.`, starts with a letter or `_`, and isn't an operator.
- A line, and so a comment, ends at any of Unicode's line breaks, including a lone carriage return.
- `always` and `eventually` need parentheses around what they apply to, and so does one `until`
  beside another. `a implies b implies c` is `a implies (b implies c)`.
- `[a, end]` always includes its first moment. If that's after the recording, it's undecided.
- If time after the recording could widen a margin, the margin that's already certain is reported.
- For a failure, `samples` are those of the first violation to become certain, and `margin_sample`
  is from the worst, which may be later. `samples` are enough for the verdict, but needn't be the
  fewest that would be. An undecided run has no margin and no samples.
- A requirement can be nested 100 deep, counting its innermost condition, since scoring uses the
  caller's stack. A window can reach 10^18 ms ahead, so that sums of times can't overflow.
- If several things are wrong with a study, the first is reported, in the order of its arguments. A
  recording is checked for the trigger's signals, then the requirement's, then the response's.
- An event that was already under way counts toward the run's verdict like any other.
- A study's run is judged on the events that were recorded, so one that has passed can still fail if
  it's recorded for longer.
- Every blip is counted, even one that the quiet time would have hidden anyway.
- A stretch that holds at the last sample can't stop until a millisecond later. So with a shortest
  time of 200, one that began 199 ms before the end is already known not to be a blip.
- A run with only a possible event is untested, whatever that event's outcome.
- A study's time that doesn't fit in a signed 64-bit integer is refused as if it were negative.
- Moving a requirement or a study copies it, so the one that was moved from goes on working.
