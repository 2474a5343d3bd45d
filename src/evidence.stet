// Puts the facts behind a verdict in terms of a recording's samples.

part proofs/evidence

import ./facts { Fact, Standard, force_verdict }
import ./formula { Outlook, Ruling, View }
import ./origin { Origin }
import ./parser { Compiled }
import ./recording { Samples }
import ./run { Run }
import ./score { Score }
import ./track { Instant, Millis, Track }

// A condition was met, or wasn't, at each sample from the first to the last, including both.
// Samples are counted from 0.
pub data Evidence {
  // As it's written in the requirement, such as "speed <= 30".
  condition: Text,
  is_met: Bool,
  first_sample: Size,
  last_sample: Size,
}

// Whether what's said is true of a run. Its label has to be one of the requirement's.
pub spec fn is_true(said: Evidence, compiled: Compiled, samples: Samples) -> Bool {
  compiled.labels.has(said.condition)
    and said.first_sample <= said.last_sample < samples.times.size
    and every i in 0..compiled.conditions.size {
      if compiled.labels[i] == said.condition {
        every sample in said.first_sample..=said.last_sample {
          samples.meets(compiled.conditions[i], sample) == said.is_met
        }
      }
    }
}

// Whether each of these is true of a run, and was by the time `known_ms`.
pub spec fn are_true(
  found: [Evidence],
  compiled: Compiled,
  samples: Samples,
  known_ms: Int,
) -> Bool {
  every each in found {
    is_true(each, compiled, samples) and samples.times[each.last_sample] <= known_ms
  }
}

// Whether every run that has these times, and of which all this is true, has this verdict when it's
// judged from `start`.
pub spec fn are_enough(
  found: [Evidence],
  compiled: Compiled,
  times: [Int],
  start: Int,
  is_met: Bool,
) -> Bool {
  every other: Run {
    if other.is_for(compiled)
        and other.samples.times == times
        and other.view.start == start
        and other.view.known == other.view.end
        and (every each in found { is_true(each, compiled, other.samples) }) {
      formula.is_certain(compiled.formula, other.view, is_met)
    }
  }
}

pub spec fn are_sorted(found: [Evidence]) -> Bool {
  every i in 1..found.size { found[i - 1].first_sample <= found[i].first_sample }
}

// Whether none of these begins with a sample that was over by the moment `start`.
pub spec fn are_from(found: [Evidence], times: [Int], start: Int) -> Bool {
  every each in found {
    each.first_sample + 1 >= times.size or times[0] + start < times[each.first_sample + 1]
  }
}

// Returns the samples behind a verdict's facts, in order.
pub fn deciding_samples(
  compiled: Compiled,
  samples: Samples,
  view: View,
  take facts: List<Fact>,
  is_met: Bool,
) -> List<Evidence> {
  proved require Run { samples, view }.is_for(compiled),
    Standard { view, level: 0 }.bears_out(facts)
  proved require force_verdict(facts, compiled.formula, is_met, view.start, view.end)
  claim are_true(result, compiled, samples, samples.times[0] + view.known)
  claim are_enough(result, compiled, samples.times, view.start, is_met)
  claim are_sorted(result) and are_from(result, samples.times, view.start)

  facts.sort_by(fact => (fact.condition, fact.is_met, fact.span.first))
  var found = joined(compiled, samples, view, facts)
  found.sort_by_int(each => each.first_sample)
  proof covering_is_enough(compiled, Run { samples, view }, facts, found, is_met)
  found
}

// Puts facts in terms of samples, and joins the ranges that overlap or touch.
fn joined(compiled: Compiled, samples: Samples, view: View, facts: [Fact]) -> List<Evidence> {
  proved require Run { samples, view }.is_for(compiled),
    Standard { view, level: 0 }.bears_out(facts)
  proved require are_in_order(facts)
  claim are_true(result, compiled, samples, samples.times[0] + view.known)
  claim are_covered(facts, result, compiled, samples.times)
  claim are_from(result, samples.times, view.start)

  var found = List<Evidence>()
  found.reserve(facts.size)
  for at, fact in facts {
    // Joining loses no fact, and takes in no sample that isn't part of one.
    invariant are_covered(facts[..at], found, compiled, samples.times)
      and are_true(found, compiled, samples, samples.times[0] + view.known)
    invariant if at == 0 {
      found.size == 0
    } else {
      found.size > 0 and found[found.size - 1].covers(facts[at - 1], compiled, samples.times)
    }

    condition = compiled.labels[fact.condition]
    first_sample = samples.sample_at(fact.span.first)
    last_sample = samples.sample_at(fact.span.last)
    proof samples_agree(compiled, Run { samples, view }, fact, first_sample, last_sample)
    if edit found.last() is some(previous)
        and previous.condition == condition
        and previous.is_met == fact.is_met
        and first_sample <= previous.last_sample + 1 {
      previous.last_sample = max(previous.last_sample, last_sample)
    } else {
      found.push(Evidence { condition, is_met: fact.is_met, first_sample, last_sample })
    }
  }

  found
}

// Whether this names one sample, at which its condition was this far from changing.
pub spec fn is_measured_at(
  said: Evidence,
  compiled: Compiled,
  samples: Samples,
  margin: F64,
) -> Bool {
  is_true(said, compiled, samples)
    and said.first_sample == said.last_sample
    and every i in 0..compiled.conditions.size {
      if compiled.labels[i] == said.condition {
        samples.score(compiled.conditions[i], said.first_sample) returns _
          and score.margin(samples.score(compiled.conditions[i], said.first_sample)).abs()
            == margin.abs()
      }
    }
}

// Whether a run's score at `start` came from this condition, at a moment when this sample was in
// force.
pub spec fn is_origin(
  said: Evidence,
  compiled: Compiled,
  run: Run,
  start: Int,
  is_met: Bool,
) -> Bool {
  any found: Origin {
    found.gives(compiled.formula, run.view, Outlook.against(is_met), start)
      and found.condition < compiled.labels.size
      and compiled.labels[found.condition] == said.condition
      and run.samples.is_in_force(said.first_sample, found.moment)
  }
}

// Whether this is true of an origin's condition, at just the sample that was then in force.
pub spec fn names(said: Evidence, compiled: Compiled, samples: Samples, found: Origin) -> Bool {
  is_true(said, compiled, samples)
    and said.first_sample == said.last_sample
    and samples.is_in_force(said.first_sample, found.moment)
    and found.condition < compiled.labels.size
    and compiled.labels[found.condition] == said.condition
}

// Names the sample that a score was measured at.
pub fn margin_sample(compiled: Compiled, samples: Samples, found: Origin) -> Evidence {
  proved require samples.columns.size == compiled.signals.size, samples.times.size > 0
  proved require found.condition < compiled.conditions.size
  claim names(result, compiled, samples, found)

  sample = samples.sample_at(found.moment)
  is_met = score.holds(samples.score(compiled.conditions[found.condition], sample))
  condition = compiled.labels[found.condition]
  Evidence { condition, is_met, first_sample: sample, last_sample: sample }
}
