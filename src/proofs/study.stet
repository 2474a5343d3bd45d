// Why recording for longer leaves the events and their reactions as they were.

part of study

// Whether `late` goes on from `early`, with only samples from `count` onward.
spec fn goes_on(early: [Size], late: [Size], count: Int) -> Bool {
  early.is_prefix_of(late) and (early.size == late.size or late[early.size] >= count)
}

spec fn is_rising(firsts: [Size]) -> Bool {
  every j in 0..firsts.size {
    every i in 0..j { firsts[i] < firsts[j] }
  }
}

// Two rising lists that have the same samples before `count` start in the same way.
proof fn lists_agree(early: [Size], late: [Size], count: Int, done: Int) {
  require is_rising(early), is_rising(late), 0 <= done <= early.size
  require every first in early { first < count and late.has(first) }
  require every first in late { first >= count or early.has(first) }
  require done <= late.size and every i in 0..done { early[i] == late[i] }
  decreases early.size - done
  claim goes_on(early, late, count)

  // Each list's next sample is somewhere in the other, so neither can be the later of the two.
  if done < early.size { lists_agree(early, late, count, done + 1) }
}

proof fn events_stand(plan: Plan, early: Samples, late: Samples, before: [Size], after: [Size]) {
  require early.is_start_of(late)
  require events.are_beginnings(before, early.times, plan.trigger.truths(early), plan.quiet_ms)
  require events.are_beginnings(after, late.times, plan.trigger.truths(late), plan.quiet_ms)
  claim goes_on(before, after, early.times.size)

  plan.trigger.truths_stand(early, late)
  lists_agree(before, after, early.times.size, 0)
}

proof fn reaction_stands(
  stopwatch: Stopwatch,
  early: Samples,
  late: Samples,
  before: [Size],
  after: [Size],
  at: Int,
  first: Reaction,
  second: Reaction,
) {
  require early.is_start_of(late), goes_on(before, after, early.times.size)
  require stopwatch.gives(first, early, before, before.size, at),
    stopwatch.gives(second, late, after, after.size, at)
  claim first is :unknown or first == second

  stopwatch.response.truths_stand(early, late)
}

// Whether each of the early events is still there, with any reaction that was known.
pub spec fn are_kept(early: [Event], late: [Event]) -> Bool {
  early.size <= late.size and every i in 0..early.size {
    late[i].first_sample == early[i].first_sample
      and late[i].time_ms == early[i].time_ms
      and (early[i].reaction is some(:unknown) or late[i].reaction == early[i].reaction)
  }
}

pub proof fn Plan.keeps_events(self, run: Recording, longer: Recording) {
  require run.is_start_of(longer)
  claim if @score(run) returns early and @score(longer) returns late {
    are_kept(early.events, late.events)
  }

  if @score(run) returns early
      and @score(longer) returns late
      and Samples.of(run, @trigger.compiled.signals) returns a
      and Samples.of(longer, @trigger.compiled.signals) returns b {
    (before, after) = (firsts_of(early.events), firsts_of(late.events))
    events_stand(self, a, b, before, after)
    if @stopwatch is some(stopwatch)
        and Samples.of(run, stopwatch.response.compiled.signals) returns c
        and Samples.of(longer, stopwatch.response.compiled.signals) returns d {
      prove every i in 0..before.size {
        early.events[i].reaction is some(:unknown)
          or late.events[i].reaction == early.events[i].reaction
      } by {
        if early.events[i].reaction is some(first) and late.events[i].reaction is some(second) {
          reaction_stands(stopwatch, c, d, before, after, i, first, second)
        }
      }
    }
  }
}
