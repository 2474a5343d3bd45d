// A cue is a study's trigger or its response. It's written like a requirement, but can't look
// ahead, so it holds or doesn't at each sample.

part proofs/cue

import scan
import ./formula { Formula, Outlook }
import ./parser { Compiled }
import ./recording { Samples }
import ./run { Run }
import ./score

pub type Cue { pub readonly compiled: Compiled }
  claim formula.is_timeless(@compiled.formula)

pub fn Cue.parse(text: [u8]) -> Cue fails scan.ParseError {
  Cue { compiled: parser.parse(text, is_timeless: true) }
}

// Returns whether the cue holds at each sample.
pub fn Cue.states(self, samples: Samples) -> List<Bool> {
  proved require samples.columns.size == @compiled.signals.size
  claim result == @truths(samples)

  List.filled_by(samples.times.size, sample => holds(@compiled.formula, @compiled, samples, sample))
}

pub spec fn Cue.truths(self, samples: Samples) -> [Bool] {
  claim result.size == samples.times.size

  range_list(0, samples.times.size)
    .map(sample => is_met(@compiled.formula, @compiled, samples, sample))
}

spec fn is_met(part: Formula, compiled: Compiled, samples: Samples, sample: Int) -> Bool {
  match part {
    :condition(i) => i < compiled.conditions.size and samples.meets(compiled.conditions[i], sample)
    :negation(inner) => not is_met(inner, compiled, samples, sample)
    :either(left, right) =>
      is_met(left, compiled, samples, sample) or is_met(right, compiled, samples, sample)
    :truth | :until(_, _, _) => false
  }
}

fn holds(part: Formula, compiled: Compiled, samples: Samples, sample: Size) -> Bool {
  proved require formula.is_timeless(part), formula.is_well_formed(part, compiled.conditions.size)
  proved require samples.columns.size == compiled.signals.size, sample < samples.times.size
  claim result == is_met(part, compiled, samples, sample)

  match part {
    :condition(i) => score.holds(samples.score(compiled.conditions[i], sample))
    :negation(inner) => not holds(inner, compiled, samples, sample)
    :either(left, right) =>
      holds(left, compiled, samples, sample) or holds(right, compiled, samples, sample)
    :truth | :until(_, _, _) => panic("a cue doesn't look ahead")
  }
}

// A cue holds just when its text would as a requirement.
pub proof fn Cue.means_the_same(self, run: Run, outlook: Outlook, sample: Size, now: Int) {
  require run.is_whole_for(@compiled),
    0 <= now <= run.view.end,
    run.samples.is_in_force(sample, now)
  claim @truths(run.samples)[sample]
    == (formula.meaning(@compiled.formula, run.view, outlook, now) >= 0)

  is_met_as_meant(@compiled.formula, @compiled, run, outlook, sample, now)
}
