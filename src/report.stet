// Puts the facts behind a verdict in terms of a recording's samples.

import ./evidence
import ./formula { Outlook, View }
import ./parser { Compiled }
import ./recording { Samples }
import ./score { Score }

// A condition was met, or wasn't, at each sample from the first to the last, including both.
// Samples are counted from 0.
pub data Evidence {
  // As it's written in the requirement, such as "speed <= 30".
  condition: Text,
  is_met: Bool,
  first_sample: Size,
  last_sample: Size,
}

// Returns the samples behind a verdict, in order, with the ranges that overlap or touch joined.
pub fn deciding_samples(
  compiled: Compiled,
  samples: Samples,
  view: View,
  is_met: Bool,
) -> List<Evidence> {
  proved require formula.is_certain(compiled.formula, view, is_met)

  facts = evidence.facts(compiled.formula, is_met, view, level: 0)
  var found = List<Evidence>()
  for fact in facts.sorted_by(fact => (fact.condition, fact.is_met, fact.span.first)) {
    condition = compiled.labels[fact.condition]
    first_sample = samples.sample_at(fact.span.first)
    last_sample = samples.sample_at(fact.span.last)
    if edit found.last() is some(previous)
        and previous.condition == condition
        and previous.is_met == fact.is_met
        and first_sample <= previous.last_sample + 1 {
      previous.last_sample = max(previous.last_sample, last_sample)
    } else {
      found.push(Evidence { condition, is_met: fact.is_met, first_sample, last_sample })
    }
  }

  found.sort_by_int(each => each.first_sample)
  found
}

// Finds the sample that a run's score was measured at. If only the conditions that are at least
// that far from changing are counted, they still force the verdict. And one of those that it then
// takes is exactly that far, or the margin would have been wider.
pub fn margin_sample(
  compiled: Compiled,
  samples: Samples,
  view: View,
  final_score: Score,
) -> Evidence {
  proved require final_score
    == formula.meaning(compiled.formula, view, Outlook.against(score.holds(final_score)), 0)

  is_met = score.holds(final_score)
  level = score.toward(is_met, final_score)
  for fact in evidence.facts(compiled.formula, is_met, view, level) {
    for sample in samples.sample_at(fact.span.first)..=samples.sample_at(fact.span.last) {
      measured = samples.score(compiled.conditions[fact.condition], sample)
      if score.toward(fact.is_met, measured) != level { continue }

      condition = compiled.labels[fact.condition]
      return Evidence { condition, is_met: fact.is_met, first_sample: sample, last_sample: sample }
    }
  }

  panic("a margin is always that of some sample")
}
