// Why an event outlasts the shortest time, and why recording for longer leaves the events and their
// reactions as they were.

part of study

spec fn samples_of(onsets: [Onset]) -> [Size] { onsets.map(onset => onset.sample) }

// Whether onsets rise through a recording with this many samples, and only the last may be a blip.
spec fn are_in_order(onsets: [Onset], count: Int) -> Bool {
  is_rising(samples_of(onsets)) and every i in 0..onsets.size {
    onsets[i].sample < count and (i + 1 == onsets.size or not onsets[i].may_be_blip)
  }
}

// How many onsets are known not to be blips, if they're in order.
spec fn count_sure(onsets: [Onset]) -> Int {
  if onsets.last() is some(last) and last.may_be_blip { onsets.size - 1 } else { onsets.size }
}

// Whether a plan's events begin just here, and the trigger holds throughout each one's shortest
// time.
spec fn Plan.are_onsets(self, onsets: [Onset], samples: Samples) -> Bool {
  are_in_order(onsets, samples.times.size)
    and @finds(samples, samples_of(onsets), count_sure(onsets))
    and every onset in onsets {
      every sample in onset.sample..samples.times.size {
        if samples.times[sample] - samples.times[onset.sample] < @shortest_ms {
          @trigger.truths(samples)[sample]
        }
      }
    }
}

spec fn is_event(
  event: Event,
  times: [Int],
  onset: Onset,
  judged: Outcome,
  measured: Reaction?,
) -> Bool {
  event.first_sample == onset.sample < times.size
    and event.time_ms == times[onset.sample]
    and event.is_under_way == (onset.sample == 0)
    and identical(event.outcome, judged)
    and event.reaction == measured
}

// Each event's trigger holds throughout the shortest time, so only the last can be in doubt.
proof fn events_last(
  times: [Int],
  trigger: [Bool],
  shortest_ms: Int,
  quiet_ms: Int,
  firsts: [Size],
) {
  require is_rising(times), trigger.size == times.size
  require events.are_beginnings(firsts, times, blips.erased(times, trigger, shortest_ms), quiet_ms)
  claim every first in firsts {
    every sample in first..times.size {
      if times[sample] - times[first] < shortest_ms { trigger[sample] }
    }
  }

  claim every i in 0..firsts.size - 1 { not blips.is_in_doubt(times, shortest_ms, firsts[i]) }

  prove every first in firsts {
    every sample in first..times.size {
      if times[sample] - times[first] < shortest_ms {
        blips.erased(times, trigger, shortest_ms)[sample]
      }
    }
  } by {
    if times[sample] - times[first] < shortest_ms {
      blips.what_is_left_lasts(times, trigger, shortest_ms, first, sample)
    }
  }
}

// Whether `late` goes on from `early`, with only samples from `count` onward.
spec fn goes_on(early: [Size], late: [Size], count: Int) -> Bool {
  early.is_prefix_of(late) and (early.size == late.size or late[early.size] >= count)
}

// Two rising lists that have the same samples before `count` start in the same way.
proof fn lists_agree(early: [Size], late: [Size], count: Int, done: Int) {
  require is_rising(early), is_rising(late), 0 <= done <= early.size
  require every first in early { first < count and late.has(first) }
  require every first in late { first >= count or early.has(first) }
  require done <= late.size and every i in 0..done { early[i] == late[i] }
  decreases early.size - done
  claim goes_on(early, late, count)

  // Each list's next sample is somewhere in the other, so neither can be the later of the two.
  if done < early.size { lists_agree(early, late, count, done + 1) }
}

// Whether these are the samples at which a plan's events begin. The first `sure` aren't in doubt.
spec fn Plan.finds(self, samples: Samples, firsts: [Size], sure: Int) -> Bool {
  trigger = blips.erased(samples.times, @trigger.truths(samples), @shortest_ms)
  events.are_beginnings(firsts, samples.times, trigger, @quiet_ms)
    and 0 <= sure <= firsts.size
    and every i in 0..firsts.size {
      blips.is_in_doubt(samples.times, @shortest_ms, firsts[i]) == (i >= sure)
    }
}

// The sample at which the possible event begins, or one past the last if there's none.
spec fn doubt_from(samples: Samples, firsts: [Size], sure: Int) -> Int {
  if 0 <= sure < firsts.size { firsts[sure] } else { samples.times.size }
}

proof fn events_stand(
  plan: Plan,
  early: Samples,
  late: Samples,
  before: [Size],
  sure_before: Int,
  after: [Size],
  sure_after: Int,
) {
  require early.is_start_of(late)
  require plan.finds(early, before, sure_before), plan.finds(late, after, sure_after)
  claim goes_on(before[..sure_before], after, doubt_from(early, before, sure_before))
  claim sure_before <= sure_after

  plan.trigger.truths_stand(early, late)
  (short, long) = (plan.trigger.truths(early), plan.trigger.truths(late))
  short_left = blips.erased(early.times, short, plan.shortest_ms)
  long_left = blips.erased(late.times, long, plan.shortest_ms)
  prove every i in 0..sure_before {
    events.begins(late.times, long_left, plan.quiet_ms, before[i])
  } by {
    blips.erasing_stands(early.times, short, late.times, long, plan.shortest_ms, before[i])
  }

  prove every first in after {
    if first < early.times.size { events.begins(early.times, short_left, plan.quiet_ms, first) }
  } by {
    if first < early.times.size {
      blips.erasing_stands(early.times, short, late.times, long, plan.shortest_ms, first)
    }
  }

  lists_agree(before[..sure_before], after, doubt_from(early, before, sure_before), 0)
}

proof fn reaction_stands(
  stopwatch: Stopwatch,
  early: Samples,
  late: Samples,
  before: [Size],
  sure_before: Int,
  after: [Size],
  sure_after: Int,
  at: Int,
  first: Reaction,
  second: Reaction,
) {
  require early.is_start_of(late), 0 <= at < sure_before <= before.size, sure_before <= sure_after
  require goes_on(before[..sure_before], after, doubt_from(early, before, sure_before))
  require stopwatch.gives(first, early, before, sure_before, at)
  require stopwatch.gives(second, late, after, sure_after, at)
  claim first is :unknown or first == second

  stopwatch.response.truths_stand(early, late)
}

// Whether each of the early events is still there, with any reaction that was known.
pub spec fn are_kept(early: [Event], late: [Event]) -> Bool {
  early.size <= late.size and every i in 0..early.size {
    late[i].first_sample == early[i].first_sample
      and late[i].time_ms == early[i].time_ms
      and (early[i].reaction is some(:unknown) or late[i].reaction == early[i].reaction)
  }
}

pub proof fn Plan.keeps_events(self, run: Recording, longer: Recording) {
  require run.is_start_of(longer)
  claim if @score(run) returns early and @score(longer) returns late {
    are_kept(early.events, late.events)
  }

  if @score(run) returns early
      and @score(longer) returns late
      and Samples.of(run, @trigger.compiled.signals) returns a
      and Samples.of(longer, @trigger.compiled.signals) returns b {
    (before, after) = (firsts_of(early.scored()), firsts_of(late.scored()))
    events_stand(self, a, b, before, early.events.size, after, late.events.size)
    if @stopwatch is some(stopwatch)
        and Samples.of(run, stopwatch.response.compiled.signals) returns c
        and Samples.of(longer, stopwatch.response.compiled.signals) returns d {
      prove every i in 0..early.events.size {
        early.events[i].reaction is some(:unknown)
          or late.events[i].reaction == early.events[i].reaction
      } by {
        if early.events[i].reaction is some(first) and late.events[i].reaction is some(second) {
          reaction_stands(
            stopwatch, c, d, before, early.events.size, after, late.events.size, i, first, second,
          )
        }
      }
    }
  }
}
