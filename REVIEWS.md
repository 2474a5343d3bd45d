# Reviews

## 2027-01-07, at 26cafa1
**No bug was found.** All of this was tried from C++:
- 108,000 random requirements and as many studies, from their texts onward, against a new model that
  tries every millisecond. It checked verdicts, margins, moments, events, blips, reactions and the
  worst event, with ties, infinities and times near the 64-bit limits. A reaction was expected to be
  `unknown` just when different futures disagree about it.
- About 100 odd texts, 30,000 numbers read back exactly, and a chain of 100,000 terms.
- Eight threads on one study, fibers, calls before and after `main`, floating-point traps and
  rounding modes, and the example in README.md, built as it says.
- Runs of up to two hours at 1 kHz, with noisy signals, wide windows and up to 1.8 million events.

### For the owner to decide
README.md, NOTES.md or a ticket allows each of these, apart from 6, but each could hurt a user.
Unless it says otherwise, the trigger is `hazard`, the requirement is
`eventually[0, 2s] (brake > 0.5)`, the response is `brake > 0.5` with a limit of 5000, the quiet
time is 500 and the shortest time is 200.

1. **One early flicker can turn a late driver's failure into a pass.** The times are 0, 1000, 1180,
   1200, 3100, 9000, `hazard` is 0, 1, 0, 1, 1, 0, and `brake` is 0, 0, 0, 0, 1, 0. With no shortest
   time, the event at 1000 fails with a reaction of 2100. With 200, it begins at 1200 and passes
   with a reaction of 1900, and there's one blip. The ticket's case 5 asks for this, but README.md
   only warns of hazards that are all blips. Should it warn that reactions can look too quick?
2. **A run can pass with a real hazard ignored.** One hazard is handled well. Then, at 50 Hz, another
   lasts five seconds with every ninth sample dropping out, and the driver never brakes. The run
   has passed, with 28 blips.
3. **Events that are settled late make a study take many minutes.** Take an hour at 1 kHz with 1,000
   events, `speed` noisy around 30, and `up` above 1.9 for just the last six minutes. With
   `eventually (up > 1.9 and speed < 30)` or `always[0, end] (speed <= 30 or up < 1.9)`, the study
   was stopped after nine minutes. As a whole run, each took under 3 s, and with `speed < 31` the
   first study took 1.2 s. README.md gives the rule, but its only example is of events that pass
   under `always[0, end]`. The second of these is slow for events that fail.
4. **A study's `samples` can fill the memory.** With that `speed`, `exempt` always set and an event
   every 3.6 s, `always[0, end] (speed <= 30 or exempt)` took 0.5 GB for four minutes of driving, and
   6.6 GB for fifteen. At that rate an hour needs about 100 GB, which wasn't tried.
5. **A run that ends in its only hazard is untested,** even if it has already broken the
   requirement. With the requirement `speed <= 8`, times of 0, 1000, 1100, `hazard` 0, 1, 1 and
   `speed` 20 throughout, the verdict is the same as for a drive with no hazard. Only
   `possible_event` shows the failure. This is the open question in NOTES.md.
6. **With very many events, an `until` with no window takes more than proportional time.** With the
   noisy trigger `speed > 30`, no quiet or shortest time, and `up > 0 until brake > 0.5`, where `up`
   rises slowly, each event is settled within 3 s. Half an hour took 8 s, an hour 20 s and two hours
   93 s. That's 1.8 million events, so it's unlikely in a study that's set up well.
7. **Text that isn't UTF-8 gets no useful reason.** A Latin-1 `°` in a comment, or in the name of a
   signal that isn't even used, throws a plain `std::runtime_error`: "Where at the boundary: the
   host's value isn't of its type". Code that catches `ParseError` or `BadRecording` misses it.
