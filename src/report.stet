// Puts the facts behind a verdict in terms of a recording's samples.

import ./evidence { Fact }
import ./parser { Compiled }
import ./recording { Samples }

// A condition was met, or wasn't, at each sample from the first to the last, including both.
// Samples are counted from 0.
pub data Evidence {
  // As it's written in the requirement, such as "speed <= 30".
  condition: Text,
  is_met: Bool,
  first_sample: Size,
  last_sample: Size,
}

// Joins the facts that overlap or touch, and returns them in order of their first samples.
pub fn deciding_samples(facts: [Fact], compiled: Compiled, samples: Samples) -> List<Evidence> {
  var found = List<Evidence>()
  for fact in facts.sorted_by(fact => (fact.condition, fact.is_met, fact.span.first)) {
    condition = compiled.labels[fact.condition]
    first_sample = samples.sample_at(fact.span.first)
    last_sample = samples.sample_at(fact.span.last)
    if edit found.last() is some(previous)
        and previous.condition == condition
        and previous.is_met == fact.is_met
        and first_sample <= previous.last_sample + 1 {
      previous.last_sample = max(previous.last_sample, last_sample)
    } else {
      found.push(Evidence { condition, is_met: fact.is_met, first_sample, last_sample })
    }
  }

  found.sort_by_int(each => each.first_sample)
  found
}
