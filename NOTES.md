# Notes

## Open questions about the spec
- **What does a signal do between two samples?** The spec doesn't say. Here it keeps its value until
  the next sample, and a requirement is judged at every whole millisecond. So a window that falls
  between two samples is never empty, and can't pass for lack of data. A gap in a recording is
  bridged in the same way, however long it is.
- **Can `always` pass if it has no window?** Here it can't, since it then depends on time after the
  recording ends. To speak of just the recorded run, write `always[0, end]`.
- **Which moment is "the moment it failed"?** Here it's the first millisecond at which the failure
  was certain. For a missed deadline that's the deadline, and not the hazard that started it.
- **What about an outcome that only algebra could settle?** Each condition is taken as unknown after
  the recording ends, independently of the others. So `always (x > 0 or x <= 0)` is undecided,
  although no future could break it.

## Rules that must always hold
1. A positive margin always goes with a pass, and a negative one with a failure.
2. A run never passes or fails on a guess about what came after its recording. If the outcome
   depends on that, it's undecided.
3. A window includes both of its ends, to the millisecond, and nothing outside them.
4. A failure is reported at the first moment at which it was certain.
5. The samples that are reported are enough for the verdict. Changing any others wouldn't change it.
6. A requirement or a recording that can't be read is refused with a reason, and never scored.
