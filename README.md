# drivescore

This library scores runs from a driving simulator against timed requirements, such as braking within
two seconds of a hazard. You write a requirement as text, and call the library from C++ with the
signals that you recorded. It tells you whether the run passed, by what margin, the moment that
settled it and the samples that decided it.

You can [score a run](#scoring-a-run) as a whole, or use a [study](#scoring-a-study) to score each
hazard in it separately and time the driver's reactions. Read the [pitfalls](#pitfalls) before you
rely on either. The last section says [what's proved and what's only tested](#whats-proved).

## Scoring a run
This program checks that the driver brakes within two seconds, whenever there's a hazard.

```cpp
#include <iostream>

#include "drivescore.hpp"

int main() {
  drivescore::Requirement braking(
      "always[0, end] (hazard implies eventually[0, 2s] (brake > 0.5))");

  std::vector<std::int64_t> times_ms{0, 1000, 2500, 3500, 5000};
  std::vector<double> hazard{0, 1, 1, 1, 0};
  std::vector<double> brake{0, 0, 0.25, 0.9, 0};
  auto outcome = braking.evaluate({times_ms, {{"hazard", hazard}, {"brake", brake}}});

  if (outcome.verdict == drivescore::Verdict::failed) {
    std::cout << "failed at " << outcome.decision->at_ms << " ms, margin "
              << outcome.decision->margin << "\n";
  }
}
```

The hazard appears at 1000 ms. By the deadline the brake has only reached 0.25, so it prints:

```text
failed at 3000 ms, margin -0.25
```

Save the program as example.cpp in this folder, and build it with C++17 or later. The one header
that you include is hosts/cpp/drivescore.hpp.

```sh
stet release drivescore.stet --lib c -o dist/c
(cd dist/c && cc -O2 -c drivescore_rt.c drivescore_try.c && ar rs libdrivescore.a *.o)
c++ -std=c++17 -O2 -I dist/c -I hosts/cpp example.cpp dist/c/libdrivescore.a -pthread -o dist/example
dist/example
```

examples/demo.cpp is a longer example, with a toy simulator, and builds in the same way.

Your simulator keeps the recordings, and the library reads them in place. A `Recording` points into
your vectors as they were when it was made, so make a new one after they've grown. A `Requirement`
or a `Study` is compiled once, and any number of threads can use it. Moving one copies it, so the
one that was moved from goes on working.

### Writing a requirement
A requirement is judged from a run's first sample, and the run ends at its last one. Each signal
keeps its value until its next sample, so it has one at every millisecond, even in a window that
falls between two samples.

| Write | It holds if |
|-|-|
| `speed <= 30`, `gap > safe_gap` | the comparison does. There are `<`, `<=`, `==`, `!=`, `>=` and `>` |
| `hazard` | the flag isn't zero |
| `always[a, b] (p)` | p holds at every millisecond from a to b ahead, including both |
| `eventually[a, b] (p)` | p holds at some such millisecond |
| `p until[a, b] q` | q holds at some such millisecond, and p does from now until just before then |
| `not p`, `p and q`, `p or q`, `p implies q` | as usual |

- From the tightest to the loosest, the operators are `not`, `until`, `and`, `or` and `implies`.
  `#` starts a comment.
- A time is written `250ms`, `1.5s` or just `250`, and has to be a whole number of milliseconds.
- `[a, end]` reaches to the end of the recording. **An operator with no window has no deadline,** so
  `always (p)` can fail but never pass. For "throughout the run", write `always[0, end] (p)`.

### Reading an outcome
A run has `passed` or `failed`, or is `undecided` if that depends on time after the recording ends.
Only a pass or a failure has a `decision`, with these fields:

| Field | What it is |
|-|-|
| `margin` | How far the signals were from changing the verdict. Positive goes with a pass and negative with a failure. Zero can be either: at 30, `speed <= 30` passes and `speed < 30` fails |
| `margin_sample` | The condition and the sample that the margin was measured at, such as the closest call or the worst violation |
| `at_ms` | The first millisecond at which the verdict was certain. For a failure, that's the moment it failed |
| `samples` | Ranges of samples, each with a condition that was or wasn't met there, that together force the verdict |

A comparison's margin is the distance between its sides, in their own units. `and` and `always` take
the lowest margin, and `or` and `eventually` the highest, so scale signals alike if you mix them. A
flag's margin is infinite, which leaves the margin to the comparisons. So write `hazard`, and not
`hazard == 1`, which holds by a margin of zero.

Bad text throws `ParseError`, with a line and a column. A text has to be UTF-8, even in its
comments, with no byte-order mark. One that isn't UTF-8 is refused at its first bad byte, whatever
else is wrong with it. `BadRecording` is thrown if the times don't increase, or if a signal that the
requirement names is missing, repeated, of the wrong length or has a NaN. Other signals are ignored,
whatever their names and values.

## Scoring a study
A study finds the *events* in a run, such as its hazards, and scores each one separately. You give
it these things, of which the last three are optional:
- The *trigger* says when an event is happening. An event begins where it starts to hold.
- The *requirement* is judged from the start of each event.
- The *quiet time* is how long the trigger has to be off before it can begin another event. It's
  counted from the sample where the trigger last stopped holding, and is 0 unless you give it.
- The *response* says what counts as reacting to an event, and its *limit* is how long to wait for
  that. Pass `std::nullopt` to leave it out.
- The *shortest time* is how long the trigger has to hold to be believed. A shorter stretch is a
  [blip](#blips), and begins no event. It's 0 unless you give it.

```cpp
#include <iostream>

#include "drivescore.hpp"

int main() {
  drivescore::Study study("hazard",                           // The trigger.
                          "eventually[0, 2s] (brake > 0.5)",  // The requirement.
                          500,                                // The quiet time, in ms.
                          drivescore::Response("brake > 0.5", 5000),
                          200);                               // The shortest time, in ms.

  std::vector<std::int64_t> times_ms{0, 1000, 1400, 3000, 6000, 6020, 9000, 11500, 13000};
  std::vector<double> hazard{0, 1, 1, 0, 1, 0, 1, 1, 0};
  std::vector<double> brake{0, 0, 0.9, 0, 0, 0, 0, 0.9, 0};
  auto card = study.evaluate({times_ms, {{"hazard", hazard}, {"brake", brake}}});

  for (const drivescore::Event &event : card.events) {
    if (event.reaction->ms) {
      std::cout << "The hazard at " << event.time_ms << " ms took " << *event.reaction->ms
                << " ms\n";
    }
  }
  std::cout << card.passed << " passed, " << card.failed << " failed, " << card.blips << " blip\n";
}
```

The driver is in time for the first hazard and late for the last, and the one at 6000 ms is a blip:

```text
The hazard at 1000 ms took 400 ms
The hazard at 9000 ms took 2500 ms
1 passed, 1 failed, 1 blip
```

A trigger or a response is written like a requirement, without `always`, `eventually` or `until`.
**All three times are integers, in milliseconds.** A program that gives one as a floating-point
number, even `5.0`, doesn't build, and the error mentions `drivescore::Milliseconds`.

Bad text or a negative time throws `BadStudy`, which says which `part` it was, and for a text the
line and column. A recording is checked for the signals of all three texts, even if it has no
events.

### Reading a scorecard
The `Scorecard` lists the `events` in order, each with these fields:

| Field | What it is |
|-|-|
| `first_sample`, `time_ms` | Where the event began |
| `is_under_way` | Whether that's the recording's first sample, so that it may really have begun sooner |
| `outcome` | The requirement, judged as if the recording began there. Windows may reach past later events, and `end` is the recording's end. Sample numbers and moments are those of the whole recording |
| `reaction` | If there's a response, the `ms` until it first holds, whatever the verdict. That may be 0, and has to be within the limit, inclusive, and before the next event. Otherwise its `kind` is `none`, or `unknown` if the recording ends too early to tell. It's always `unknown` for an event that was under way |

It also counts the events that `passed`, `failed` and are `undecided`. Its `verdict` is `failed` if
any event failed, otherwise `undecided` if any is or a [possible event](#blips) hasn't passed, and
else `passed`. **A run with no events is `untested`.** `worst` is the position of the failure with
the lowest margin, or if none failed, of the pass with the lowest. It's the earliest on a tie, and
empty if no event passed or failed. Only the events that were recorded count, so a run that has
passed can still fail if it's recorded for longer.

### Blips
A blip is an unbroken stretch in which the trigger holds for less than the shortest time, counted
from the sample where it starts to hold to the sample where it stops. One that holds at the
recording's first sample is measured from there. The scorecard counts them in `blips`.

Events are found as if the trigger hadn't held during blips. So a blip begins no event, doesn't
restart the quiet time, and doesn't cut short the wait for a reaction. An event still begins at its
stretch's first sample. The requirement and the response see the signals as they were recorded,
blips included.

A recording may end while the trigger holds, too soon to tell whether that's a blip. That stretch
isn't in `blips` or `events`. If it would begin an event, it's the scorecard's `possible_event`,
which is scored like one but left out of the counts and `worst`. The reaction to the event before it
is `unknown` if it depends on which it turns out to be. A possible event can't fail the run, but the
run doesn't pass unless it has passed too.

## Pitfalls
These apply to any requirement:
- **A bare time is in milliseconds.** `[0, 2]` and even `[0, 2.0]` are 2 ms. Write `[0, 2s]`.
- **Gaps are bridged.** A signal keeps its value until its next sample, however long that takes. Two
  slow samples ten minutes apart pass `always[0, end] (speed <= 8)`, so check for dropouts yourself.
- **A whole run's `hazard implies ...` tests only the first moment.** If there's no hazard then, the
  run passes whatever the driver does later. Put all of it inside an `always`, as the first example
  does. `always[0, end] (hazard) implies ...` isn't the same, and passes too.

These apply to studies:
- **"Until it clears" has to wait out a dropout.** In a study with a quiet time of 500,
  write `speed <= 8 until always[0, 499ms] (not hazard)`, whose window is a millisecond short of the
  quiet time. A recording can't tell a dropout from a real clearing, so one dropped sample satisfies
  a plain `speed <= 8 until not hazard`. The quiet time then keeps the rest of that hazard from
  being an event, so it's never scored, and **a speeding driver can pass.** The longer wording takes
  any return of `hazard` within the quiet time, even a blip, to mean that it hadn't cleared.
- **That `until` needs no window.** It's undecided if the recording stops before the hazard has
  cleared and the wait is over. With `until[0, end]`, a blameless driver who was cut off during the
  hazard would fail.
- **With no window, an event can be scored on a much later one.** Under `always (speed <= 30)`, an
  event in which the driver did 31 fails by -20 if they do 50 a minute later, and can be named the
  `worst`. Give it a window, as in `always[0, 1s] (speed <= 30)`.
- **With a shortest time, a flicker at a hazard's start can make a reaction look too quick.** What
  comes before the dropout is a blip, so the event begins late. A reaction of 2100 ms can then be
  measured as 1900 ms and pass, and a hazard that was already under way can get a reaction time.
- **With a shortest time, flickers in a hazard's middle can split it in two.** The blips count as
  time off, so they can add up to the quiet time. The rest of the hazard is then a second event,
  which can fail a driver who has already braked.
- **A real hazard that keeps flickering can be all blips,** and is then never scored. Stretches
  aren't added together, however close they are and whatever the quiet time. So look at `blips` even
  when a run has passed.

## Limits
- A thread needs about 96 KB of stack for even a small study, and a deeply nested requirement needs
  more. A call throws `std::runtime_error` if there isn't enough.
- A response's `limit_ms` is a small class, so that it can refuse a floating-point number. It reads
  and changes like an integer, but needs a cast for `printf` or `std::min`, as in
  `std::int64_t(response.limit_ms)`.

The work grows with the number of samples and the size of the requirement, and not with the width
of a window. For an hour at 1 kHz (3.6 million samples), a requirement with a few conditions took
0.3 to 1.3 s. It took 10 to 20 s and up to 1 GB when they flipped at most samples, as a noisy signal
does at its limit. Each comparison of a noisy signal needs about 70 MB, so 40 of them took 2.9 GB.

Events share their work, so a study costs about as much as a whole run, however late they're
settled. For an hour at 1 kHz with 1,000 events, a requirement with a few conditions took 0.2 to
2 s, whether they passed or failed, and at once or most of the hour later. These limits remain:
- **Each event costs time and memory in proportion to the `samples` that it lists.** With a noisy
  `speed`, each event that passes `always[0, end] (speed <= 30 or exempt)` lists a range for every
  flip to the end of the run. Each million of those took 0.2 s and 120 MB, so an hour would need
  about 100 GB. Put the steady side of the `or` first, or give the `always` a deadline.
- A large requirement costs as it does for a whole run. One with 12 noisy comparisons took 5 to
  10 s and 1.4 GB. One with 12 `until`s inside one another took about 50 s and 3.2 GB.
- With very many events, as from a noisy trigger, an `until` with no window can take more than
  proportional time. With 900,000 events in the hour, one took 18 s.

## What's proved
Compiling and evaluating a requirement or a study are proved to end, and never to panic, unless
memory or stack runs out.

Once an operator and its window have been read, the formula that's built for it is proved to mean
what [the table](#writing-a-requirement) says, in both its verdict and its margin.

These are proved of scoring a whole run, for every compiled requirement and recording:
- A pass never has a negative margin, and a failure never has a positive one.
- Each comparison and flag has the verdict and the margin that are described above, at each sample.
- The sliding windows give the same verdict and margin as working through every millisecond, with
  both ends of each window included.
- A run is undecided just when the worst case after the recording would fail it, and the best would
  pass it. Each use of a condition counts separately, so `always (x > 0 or x <= 0)` is undecided.
- If a requirement doesn't use `end`, recording for longer never overturns its verdict or narrows
  its margin. The same goes for a failure of `always[a, end] (p)` and a pass of
  `eventually[a, end] (p)`, if p has no `end`. **A pass of `always[a, end]` can still be
  overturned,** as can a failure of `eventually[a, end]` or `until[a, end]`, or a verdict that rests
  on one of those.
- A verdict was certain at `at_ms`, and at no earlier millisecond, given where the recording ends.
- What `samples` says is true, they're in order, and none is later than `at_ms`. Any run with the
  same times, of which the same is true, has the same verdict.
- `margin_sample` names one sample, what it says is true, and the run's margin came from there.
  Having the same value by chance isn't enough. If two calls are equally close, either is named.
- A recording is refused for the reasons above, or for lasting 10^18 ms or more, and for no others.

These are proved of the code that scores a study, for every compiled study and recording:
- A trigger or a response holds at a sample just when it would as a requirement.
- Every event is listed once and in order, with its time and whether it was under way, and nothing
  else is. They're found as if the trigger hadn't held during blips.
- Every blip is counted, and none is listed as an event. From an event's first sample, the trigger
  holds for at least the shortest time. If the recording ends too soon to tell, it's listed as the
  possible event instead.
- With a shortest time of 0, there are no blips and no possible event, and events are found from the
  trigger as it was recorded.
- An event has the verdict, the margin and the moment that its requirement gets on the recording cut
  to begin there. Its `samples` and `margin_sample` follow the rules for a whole run's, and none of
  them comes before the event.
- The reactions, the counts, the run's verdict and the worst event are as described above.
- Recording for longer never moves or removes an event, or changes a reaction that wasn't unknown.
  The possible event can still turn out to be a blip, and the run's verdict can still change.
- A recording is refused if it would be for one of the three texts, and not otherwise.

These are only tested:
- The tests check how a text is read: which operator, window, number and signal each word stands
  for, how they group, how a condition is labeled, and which texts are refused. Random requirements
  are checked from their text onward, against a separate model that tries every millisecond. Their
  runs have negative and infinite values, and a run with gaps of years is compared with one whose
  gaps are cut short.
- A study uses the texts and the times that it's given, each in its own role, or is refused, and
  `evaluate` hands back the proved scorecard unchanged. Random studies are checked from their texts
  onward, against the same model.
- An event's `samples` and `margin_sample` are the very ones that the cut recording gets.
- Examples check which samples are picked for `samples`. The list can be far longer than it needs to
  be, as NOTES.md explains.
- Long runs are timed. For random requirements, a study of many events is timed against one of a
  few.
- `at_ms` doesn't move when a verdict stands in a longer recording.
- A refusal gives the right reason, line and column, and names the first of several faults. Random
  bytes are tried as each text.
- A small study fits in a stack of 96 KB. The deepest nesting fits in 512 KB, with a few terms at
  each level, though long chains of `and`, `or` and `implies` at every level need more.
- The C++ wrapper works from several threads at once, and throws if memory or stack runs out. It
  frees every block after each kind of result and refusal, and after each of their allocations fails
  in turn.
- The wrapper takes only integers as times and passes them on exactly, ignores signals whose names
  aren't ASCII, and leaves a requirement or a study working after it's moved from.
- The two programs on this page print what's shown.

`stet prove` checks the proofs. `stet test --scripts` runs the tests, including those in test/cpp.
