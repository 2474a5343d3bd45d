# Notes

## Open questions about the spec
None.

## Rules that must always hold
1. A positive margin always goes with a pass, and a negative one with a failure.
2. A run never passes or fails on a guess about what came after its recording. If the outcome
   depends on that, it's undecided.
3. A window includes both of its ends, to the millisecond, and nothing outside them.
4. A failure is reported at the first moment at which it was certain. For a missed deadline that's
   the deadline, and not the hazard that started it.
5. The samples that are reported for a run or an event are enough for its verdict. Changing any
   others wouldn't change it.
6. A requirement, a study or a recording that can't be read is refused with a reason, and never
   scored. Whatever bytes a text holds, it's either compiled or refused with a line and a column.
7. Every event is listed once, with the verdict, margin and moment that the requirement gets on the
   recording cut to begin there. None of its samples comes before it.
8. Recording for longer never moves or removes an event, or changes a reaction that wasn't unknown.
9. No blip is listed as an event. A blip is an unbroken stretch in which the trigger holds for less
   than the study's shortest time, so with a shortest time of 0 there are none.
10. A study uses exactly the times that it's given, or is refused. A time that doesn't fit in a
    signed 64-bit integer is refused as if it were negative.

## Other rules that a user would notice
### Texts
- A name has ASCII letters, digits, `_` and `.`, starts with a letter or `_`, and isn't an operator.
- A line, and so a comment, ends at any of Unicode's line breaks, including a lone carriage return.
- `always` and `eventually` need parentheses around what they apply to, and so does one `until`
  beside another. `a implies b implies c` is `a implies (b implies c)`.
- A requirement can be nested 100 deep, counting its innermost condition, since scoring uses the
  caller's stack. A window can reach 10^18 ms ahead, so that sums of times can't overflow.
- A text that starts with a byte-order mark is refused at line 1, column 1, and the reason names the
  mark.

### Recordings
- A recording with no samples is undecided, or in a study untested. Its signals are still checked.
- Times may start anywhere, including below zero, and `at_ms` is on the same clock.
- A value may be infinite, as a time to collision often is. A number in a requirement may not.

### Outcomes
- `[a, end]` always includes its first moment. If that's after the recording, it's undecided.
- If time after the recording could widen a margin, the margin that's already certain is reported.
- For a failure, `samples` are those of the first violation to become certain, and `margin_sample`
  is from the worst, which may be later.
- `samples` needn't be the fewest that would be enough, since they use the left side of an `or`
  wherever it holds. So for an hour of noisy speed near 30, `always[0, end] (speed <= 30 or exempt)`
  lists 1.8 million ranges even if `exempt` is set throughout. With the sides swapped it lists one.

### Studies
- If several things are wrong with a study, the first is reported, in the order of its arguments. A
  recording is checked for its times, and then for the trigger's signals, the requirement's and the
  response's.
- An event that was already under way counts toward the run's verdict like any other.
- Even a blip that the quiet time would have hidden anyway is counted.
- A stretch that holds at the last sample can't stop until a millisecond later. So with a shortest
  time of 200, one that began 199 ms before the end is already known not to be a blip.
- A run with only a possible event is untested, whatever that event's outcome.
