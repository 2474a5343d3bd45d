# Reviews

## 2027-01-07, at 26cafa1
**No bug was found.** All of this was tried from C++:
- 108,000 random requirements and as many studies, from their texts onward, against a new model that
  tries every millisecond. It checked verdicts, margins, moments, events, blips, reactions and the
  worst event, with ties, infinities and times near the 64-bit limits. A reaction was expected to be
  `unknown` just when different futures disagree about it.
- About 100 odd texts, 30,000 numbers read back exactly, and a chain of 100,000 terms.
- Eight threads on one study, fibers, calls before and after `main`, floating-point traps and
  rounding modes, and the example in README.md, built as it says.
- Runs of up to two hours at 1 kHz, with noisy signals, wide windows and up to 1.8 million events.

### For the owner to decide
README.md, NOTES.md or a ticket allows each of these, apart from 6, but each could hurt a user.
Unless it says otherwise, the trigger is `hazard`, the requirement is
`eventually[0, 2s] (brake > 0.5)`, the response is `brake > 0.5` with a limit of 5000, the quiet
time is 500 and the shortest time is 200.

1. **One early flicker can turn a late driver's failure into a pass.** The times are 0, 1000, 1180,
   1200, 3100, 9000, `hazard` is 0, 1, 0, 1, 1, 0, and `brake` is 0, 0, 0, 0, 1, 0. With no shortest
   time, the event at 1000 fails with a reaction of 2100. With 200, it begins at 1200 and passes
   with a reaction of 1900, and there's one blip. The ticket's case 5 asks for this, but README.md
   only warns of hazards that are all blips. Should it warn that reactions can look too quick?
2. **A run can pass with a real hazard ignored.** One hazard is handled well. Then, at 50 Hz, another
   lasts five seconds with every ninth sample dropping out, and the driver never brakes. The run
   has passed, with 28 blips.
3. **Events that are settled late make a study take many minutes.** Take an hour at 1 kHz with 1,000
   events, `speed` noisy around 30, and `up` above 1.9 for just the last six minutes. With
   `eventually (up > 1.9 and speed < 30)` or `always[0, end] (speed <= 30 or up < 1.9)`, the study
   was stopped after nine minutes. As a whole run, each took under 3 s, and with `speed < 31` the
   first study took 1.2 s. README.md gives the rule, but its only example is of events that pass
   under `always[0, end]`. The second of these is slow for events that fail.
4. **A study's `samples` can fill the memory.** With that `speed`, `exempt` always set and an event
   every 3.6 s, `always[0, end] (speed <= 30 or exempt)` took 0.5 GB for four minutes of driving, and
   6.6 GB for fifteen. At that rate an hour needs about 100 GB, which wasn't tried.
5. **A run that ends in its only hazard is untested,** even if it has already broken the
   requirement. With the requirement `speed <= 8`, times of 0, 1000, 1100, `hazard` 0, 1, 1 and
   `speed` 20 throughout, the verdict is the same as for a drive with no hazard. Only
   `possible_event` shows the failure. This is the open question in NOTES.md.
6. **With very many events, an `until` with no window takes more than proportional time.** With the
   noisy trigger `speed > 30`, no quiet or shortest time, and `up > 0 until brake > 0.5`, where `up`
   rises slowly, each event is settled within 3 s. Half an hour took 8 s, an hour 20 s and two hours
   93 s. That's 1.8 million events, so it's unlikely in a study that's set up well.
7. **Text that isn't UTF-8 gets no useful reason.** A Latin-1 `°` in a comment, or in the name of a
   signal that isn't even used, throws a plain `std::runtime_error`: "Where at the boundary: the
   host's value isn't of its type". Code that catches `ParseError` or `BadRecording` misses it.

## 2027-01-07, at 6d7c765
**No bug was found.** This review looked where the one above didn't, again from C++:
- 100,000 random requirements, on runs of up to 6,000 samples with many ties. Each of 343,000 events
  had the very `samples` and `margin_sample` of the recording cut to begin there. Scrambling the
  samples that weren't listed kept each verdict. Without `end`, cutting a run just after `at_ms` kept
  its verdict and its moment, and cutting it just before left it undecided.
- Up to 20,000 signals with one known culprit, a NaN or a repeated time at every position of short
  runs, arrays in read-only memory that end at a guard page, and 35 more odd texts.
- The library in a plugin that's opened and closed 3,000 times, and hands studies to its host. Also
  C++20 and 23, LTO, static linking, `-ffast-math`, valgrind, and the address, undefined-behavior
  and thread sanitizers. The last of those needed a stack of more than 512 KB.
- Going on after memory or stack has run out, eight threads compiling at once under a timer's
  signals, and 50,000 short-lived threads.
- A run of 100 million samples (12 s, 8.4 GB), and an hour at 1 kHz with windows from 1 ms to half an
  hour, and with routes of up to 40 checkpoints in order.

### For the owner to decide
README.md, NOTES.md or a ticket allows each of these, or doesn't rule it out, but each could hurt a
user. The numbers go on from the list above, and the study is the same unless it says otherwise.

8. **With a quiet time, one dropped sample can hide the rest of a hazard.** The requirement is
   `speed <= 8 until not hazard`, with no response or shortest time. The times are 0, 1000, 2000,
   2020, 3000, 10000, `hazard` is 0, 1, 0, 1, 1, 0, and `speed` is 7, 7, 7, 7, 20, 20. The run passes,
   with no blips, although the driver did 20 for seven seconds of the hazard. The dropout counts as
   clearing it, and the quiet time keeps the rest from being an event. Without the dropout, or without
   the quiet time, the run fails by -12. README.md recommends that requirement, and doesn't warn of this.
9. **A shortest time can split one hazard in two, and fail a good driver.** The times are 0, 1000,
   1500, 3000, 4000, 4020, 4200, 4220, 4400, 4420, 4600, 4620, 9000. `hazard` is 0, 1, 1, 1, 0, 1, 0, 1,
   0, 1, 0, 1, 0, so it drops out four times for 20 ms, and `brake` is 1 only at 1500. With no shortest
   time there's one event, and the run passes. With 200 there are three blips and a second event, at
   4620, which fails the run. The ticket's case 4 asks for this.
10. **A whole-run requirement with no `always` can pass without testing anything.** The times are 0,
    1000, 3500, 9000, `hazard` is 0, 1, 1, 0, and `brake` is 0, 0, 1, 0, so the driver is late.
    `hazard implies eventually[0, 2s] (brake > 0.5)` passes at 0 by an infinite margin. So does
    `always[0, end] (hazard) implies eventually[0, 2s] (brake > 0.5)`, with its parenthesis misplaced.
    Should README.md's warnings for newcomers have this?
11. **With no window, an event can be scored on a much later one.** Under `always (speed <= 30)`, with
    times of 0, 1000, 2000, 60000, 61000, `hazard` 0, 1, 0, 1, 0 and `speed` 20, 31, 20, 50, 20, both
    events fail by -20. So `worst` names the first, where the driver was 1 over. Likewise
    `eventually (brake > 0.5)` passes an ignored hazard if the driver brakes for one a minute later.
12. **A study's times are cut to whole milliseconds without a word.** A caller who thinks in seconds
    and writes `Study("hazard", text, 0.5, Response("brake > 0.5", 2.5), 0.2)` gets 0, 2 and 0 ms, and
    GCC doesn't warn with `-Wall -Wextra`. In the ticket's case 1 the blip then fails the run, and the
    reaction of 400 is none. In a requirement's text, `0.5` is refused.
13. **A hazard that was under way can get a measured reaction.** The times are 0, 100, 120, 300, 9000,
    `hazard` is 1, 0, 1, 1, 0, and `brake` is 0, 0, 0, 1, 0. Its first 100 ms are a blip, so the event
    begins at 120, isn't under way, and has a reaction of 180. With no shortest time that's unknown.
14. **A thread with a stack of 80 KB or less can't compile even a tiny study.** It throws, but
    all that it says is like "Depth at src/parser.stet:114". 96 KB was enough. README.md gives a size
    only for the deepest nesting.
15. **Nesting takes more memory than README.md's 70 MB a comparison.** For an hour at 1 kHz, 40
    checkpoints written as `speed < 30 until (x > 2.48 and speed < 30 until (x > 4.95 and …))` took
    7 GB and 17 s. The same 41 comparisons side by side took 2.9 GB.
