# Notes

## Open questions about the spec
None.

## Rules that must always hold
1. A positive margin always goes with a pass, and a negative one with a failure.
2. A run never passes or fails on a guess about what came after its recording. If the outcome
   depends on that, it's undecided.
3. A window includes both of its ends, to the millisecond, and nothing outside them.
4. A failure is reported at the first moment at which it was certain.
5. The samples that are reported are enough for the verdict. Changing any others wouldn't change it.
6. A requirement, a study or a recording that can't be read is refused with a reason, and never
   scored.
7. Every event is listed once, with the verdict, margin and moment that the requirement gets on the
   recording cut to begin there. Its samples are enough for that verdict, and none comes before the
   event.
8. Recording for longer never moves or removes an event, or changes a reaction that wasn't unknown.

## Other rules that a user would notice
- A signal keeps its value until its next sample, however long the gap, and a requirement is judged
  at every whole millisecond. So a window that falls between two samples is never empty.
- `always` with no window can't pass, since it depends on time after the recording ends.
- The moment of a missed deadline is the deadline, and not the hazard that started it.
- Each condition is taken as unknown after the recording ends, independently of the others. So
  `always (x > 0 or x <= 0)` is undecided, although no future could break it.
- A deadline of `end` can be missed. If a recording stops while a hazard is on,
  `speed <= 8 until[0, end] not hazard` fails. With no window it's undecided.
- `samples` uses the left side of an `or` wherever it holds. So for an hour of noisy speed near 30,
  `always[0, end] (speed <= 30 or exempt)` lists 1.8 million ranges even if `exempt` is set
  throughout. With the sides swapped it lists one.
- A time with no unit is in milliseconds, so `[0, 2]` and `[0, 2.0]` are both 2 ms.
- A text that starts with a byte-order mark is refused, at line 1, column 1.
- A recording with no samples is undecided. Its signals are still checked.
- Times may start anywhere, including below zero, and `at_ms` is on the same clock. Two samples
  can't have the same time.
- A value may be infinite, as a time to collision often is. A number in a requirement may not.
- A signal that the requirement doesn't name isn't checked for its length or for NaN.
- A name has ASCII letters, digits, `_` and `.`, starts with a letter or `_`, and isn't an operator.
- A line, and so a comment, ends at any of Unicode's line breaks, including a lone carriage return.
- `always` and `eventually` need parentheses around what they apply to, and so does one `until`
  beside another. `a implies b implies c` is `a implies (b implies c)`.
- `[a, end]` always includes its first moment. If that's after the recording, it's undecided.
- If time after the recording could widen a margin, the margin that's already certain is reported.
- For a failure, `samples` are those of the first violation to become certain, and `margin_sample`
  is from the worst, which may be later. `samples` are enough for the verdict, but needn't be the
  fewest that would be. An undecided run has no margin and no samples.
- A requirement can be nested 100 deep, counting its innermost condition, since scoring uses the
  caller's stack. A window can reach 10^18 ms ahead, so that sums of times can't overflow.
- Text that isn't UTF-8, in a requirement, a study or a signal's name, throws `std::runtime_error`.
- A study has a trigger, a requirement, a quiet time that's 0 unless given, and perhaps a response
  with a time limit. A trigger or a response can't use `always`, `eventually` or `until`. A refusal
  of bad text says which text it was, with the line and column. A negative time is refused.
- An event begins at the first sample where the trigger holds, and wherever it starts to hold again
  after being off for at least the quiet time, counted from the sample where it last stopped. An
  event at the recording's first sample is marked as already under way.
- An event's windows may reach past later events, and `end` is the recording's end. Its sample
  numbers and moments are those of the whole recording.
- A reaction is the time from an event's beginning to the first moment at which the response holds,
  within the limit, inclusive, and before the next event. With no such moment it's none, or unknown
  if the recording ends too early to tell. It's always unknown for an event already under way.
- A study's run has failed if any event did, is otherwise undecided if any event is, and else has
  passed. With no events it's untested. The worst event is the failure with the lowest margin, or if
  none failed the pass with the lowest, and the earliest on a tie.
- A study checks a recording for the signals of all three texts, even if it has no events.
