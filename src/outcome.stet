// Judges a run from any number of its samples. The requirement is scored once for all of them,
// since a margin can come from anywhere in the rest of the run.

part proofs/outcome

import ./evidence { Evidence }
import ./facts { Fact, Standard, force_verdict }
import ./formula { Formula, Outlook, Ruling, View }
import ./order { never_falls }
import ./origin { Origin }
import ./parser { Compiled }
import ./recording { Samples }
import ./run { Run }
import ./score { Score }
import ./timeline
import ./track { Millis, Track }

// How a run came to pass or fail.
pub data Decision {
  // How far the signals were from changing the verdict, in their own units. It's never negative for
  // a pass, or positive for a failure. It's infinite if only flags could have changed the verdict.
  // If time after the recording could widen it, this is the margin that's already certain.
  margin: F64,
  // The one sample that the margin was measured at, such as the closest call or the worst
  // violation.
  margin_sample: Evidence,
  // The first millisecond at which the verdict was certain, on the recording's own clock.
  at_ms: Int,
  // Samples that are enough to force the verdict, in order. None of them is later than `at_ms`.
  samples: List<Evidence>,
}

// A run is undecided if its verdict depends on time after the recording ends.
pub type Outcome = passed(Decision) | failed(Decision) | undecided

// Whether the verdict, the margin and the moment are those that the formula's meaning gives. The
// view's moments count from `start_ms`.
pub spec fn is_meant(outcome: Outcome, root: Formula, view: View, start_ms: Int) -> Bool {
  match outcome {
    :passed(decision) => formula.is_certain(root, view, true)
      and decision.margin == score.margin(Score(formula.meaning(root, view, :gloomy, view.start)))
      and formula.is_first_certain(root, view, true, decision.at_ms - start_ms)
    :failed(decision) => formula.is_certain(root, view, false)
      and decision.margin == score.margin(Score(formula.meaning(root, view, :hopeful, view.start)))
      and formula.is_first_certain(root, view, false, decision.at_ms - start_ms)
    :undecided =>
      not formula.is_certain(root, view, true) and not formula.is_certain(root, view, false)
  }
}

// A pass never has a negative margin, or a failure a positive one.
pub spec fn has_sign(outcome: Outcome) -> Bool {
  match outcome {
    :passed(decision) => decision.margin >= 0.0
    :failed(decision) => decision.margin <= 0.0
    :undecided => true
  }
}

// Whether this is a run's outcome, when it's judged from the sample `first`.
pub spec fn is_from(outcome: Outcome, compiled: Compiled, run: Run, first: Size) -> Bool {
  opaque

  if not (run.is_whole_for(compiled) and first < run.samples.times.size) { return false }

  (samples, start) = (run.samples, run.samples.moment(first))
  if not is_meant(outcome, compiled.formula, run.view.starting_at(start), samples.times[0]) {
    return false
  }

  :passed(decision) | :failed(decision) = outcome else return true
  evidence.are_true(decision.samples, compiled, samples, decision.at_ms)
    and evidence.are_enough(decision.samples, compiled, samples.times, start, outcome is :passed(_))
    and evidence.are_sorted(decision.samples)
    and (every each in decision.samples { first <= each.first_sample })
    and evidence.is_measured_at(decision.margin_sample, compiled, samples, decision.margin)
    and evidence.is_origin(decision.margin_sample, compiled, run, start, outcome is :passed(_))
    and first <= decision.margin_sample.first_sample
}

// Whether two outcomes have the same verdict, margin and moment.
pub spec fn agree(one: Outcome, other: Outcome) -> Bool {
  match (one, other) {
    (:passed(a), :passed(b)) | (:failed(a), :failed(b)) =>
      a.margin == b.margin and a.at_ms == b.at_ms
    (:undecided, :undecided) => true
    else => false
  }
}

// Returns an outcome for each of these samples, as if the recording began there.
pub fn judge(compiled: Compiled, samples: Samples, firsts: [Size]) -> List<Outcome> {
  proved require samples.columns.size == compiled.signals.size
  proved require every first in firsts { first < samples.times.size }
  proved require never_falls(firsts)

  claim result.size == firsts.size and every each in result { has_sign(each) }
  claim if firsts.size > 0 { samples.tracks(compiled.conditions) returns _ }
  claim if firsts.size > 0 and samples.tracks(compiled.conditions) returns tracks {
    every i in 0..firsts.size {
      is_from(result[i], compiled, Run.whole(samples, tracks), firsts[i])
    }
  }

  if firsts.is_empty() { return [] }

  tracks = samples.tracks(compiled.conditions)
  run = Run.whole(samples, tracks)
  cases = cases_of(compiled.formula, run.view, firsts.map(first => samples.moment(first)))
  prove every i in 0..firsts.size {
    if formula.is_decided(compiled.formula, run.view, samples.moment(firsts[i]), none) {
      is_from(:undecided, compiled, run, firsts[i])
    }
  } by {
    stays_undecided(compiled, run, firsts[i])
  }

  var outcomes = List.filled(firsts.size, Outcome.undecided)
  if cases.passes.is_empty() and cases.failures.is_empty() { return outcomes }

  verdicts = run.view.coarse_tracks(score.verdict_only)
  judging = Judging { compiled, run, verdicts }
  judging.settle(cases.passes, true, edit outcomes)
  judging.settle(cases.failures, false, edit outcomes)
  outcomes
}

// All that's known of a start from which a run passes or fails: its position among those that are
// being judged, its moment and its score, and where that score came from.
data Case { position: Size, ruling: Ruling, origin: Origin }

data Cases { passes: List<Case> = [], failures: List<Case> = [] }

// Returns a case for each start that isn't undecided.
fn cases_of(root: Formula, view: View, starts: [Millis]) -> Cases {
  proved require formula.is_well_formed(root, view.tracks.size), view.start == 0
  claim result.are_of(root, view, starts, starts.size)

  var cases = Cases {}
  rulings = formula.decide(root, view, starts)
  if rulings.all(each => each is none) { return cases }

  for position, found in origin.find(root, view, rulings) {
    invariant cases.are_of(root, view, starts, position)

    if rulings[position] is some(ruling) and found is some(source) {
      case = Case { position, ruling, origin: source }
      if ruling.is_met() { cases.passes.push(case) } else { cases.failures.push(case) }
    }
  }

  cases
}

// A requirement, the whole of a run, and that run's tracks without their margins.
data Judging { compiled: read Compiled, run: Run, verdicts: [Track] }

// Dates and explains cases that all have the same verdict, and puts each outcome in its position.
fn Judging.settle(self, cases: [Case], is_met: Bool, edit outcomes: [Outcome]) {
  proved require @is_ready()
  proved require every j in 0..cases.size {
    cases[j].position < outcomes.size
      and cases[j].is_for(@compiled.formula, @run.view)
      and cases[j].ruling.is_met() == is_met
      and every i in 0..j {
        cases[i].position < cases[j].position and cases[i].ruling.now <= cases[j].ruling.now
      }
  }

  claim are_settled(cases, cases.size, @compiled, @run, old outcomes, outcomes)

  starts = cases.map(case => case.ruling.now)
  prove every i in 0..cases.size {
    timeline.is_certain_by(@compiled.formula, @run.view, is_met, starts[i], @run.view.known)
  } by {
    formula.looks_only_ahead(
      @compiled.formula,
      @run.view.starting_at(starts[i]),
      @run.view,
      0,
      Outlook.against(is_met),
      starts[i],
    )
  }

  var done = 0
  while done < cases.size {
    decreases cases.size - done
    invariant 0 <= done <= cases.size
      and are_settled(cases, done, @compiled, @run, old outcomes, outcomes)

    views = timeline.next_batch(@compiled.formula, @run.view, @verdicts, starts[done..], is_met)
    for i, found in take facts.find(@compiled.formula, is_met, views, @verdicts) {
      invariant are_settled(cases, done + i, @compiled, @run, old outcomes, outcomes)

      case = cases[done + i]
      outcomes[case.position] = @outcome(case, views[i], found)
    }

    done += views.size
  }
}

// Returns a case's outcome, from the run up to the moment that settled it and the facts that did.
fn Judging.outcome(self, case: Case, seen: View, take facts: List<Fact>) -> Outcome {
  proved require @is_ready(), case.is_for(@compiled.formula, @run.view)
  proved require timeline.is_settled(
    seen,
    @compiled.formula,
    @run.view,
    case.ruling.is_met(),
    case.ruling.now,
  )
  proved require Standard { view: seen, level: 0 }.bears_out(facts)
  proved require force_verdict(facts, @compiled.formula, case.ruling.is_met(), seen.start, seen.end)
  claim case.is_settled_by(result, @compiled, @run)

  is_met = case.ruling.is_met()
  proof formula.looks_only_ahead(
    @compiled.formula,
    @run.view.starting_at(seen.start),
    @run.view,
    0,
    Outlook.against(is_met),
    seen.start,
  )
  decision = Decision {
    margin: score.margin(case.ruling.score),
    margin_sample: evidence.margin_sample(@compiled, @run.samples, case.origin),
    at_ms: @run.samples.times[0] + seen.known,
    samples: evidence.deciding_samples(@compiled, @run.samples, seen, facts, is_met),
  }

  proof evidence.origin_gives_margin(
    @compiled, @run, case.ruling, case.origin, decision.margin_sample,
  )
  if is_met { :passed(decision) } else { :failed(decision) }
}
