// Lemmas about cues.

part of cue

// Recording for longer doesn't change whether a cue held.
pub proof fn Cue.truths_stand(self, early: Samples, late: Samples) {
  require early.is_start_of(late)
  claim @truths(early).is_prefix_of(@truths(late))

  prove every sample in 0..early.times.size { @truths(early)[sample] == @truths(late)[sample] } by {
    is_met_stands(@compiled.formula, @compiled, early, late, sample)
  }
}

proof fn is_met_stands(
  part: Formula,
  compiled: Compiled,
  early: Samples,
  late: Samples,
  sample: Int,
) {
  require early.is_start_of(late), 0 <= sample < early.times.size
  claim is_met(part, compiled, early, sample) == is_met(part, compiled, late, sample)

  match part {
    :negation(inner) => is_met_stands(inner, compiled, early, late, sample)
    :either(left, right) => {
      is_met_stands(left, compiled, early, late, sample)
      is_met_stands(right, compiled, early, late, sample)
    }
    else => {}
  }
}

proof fn is_met_as_meant(
  part: Formula,
  compiled: Compiled,
  run: Run,
  outlook: Outlook,
  sample: Size,
  now: Int,
) {
  require formula.is_timeless(part), formula.is_well_formed(part, compiled.conditions.size)
  require run.is_whole_for(compiled), 0 <= now <= run.view.end, run.samples.is_in_force(sample, now)
  claim is_met(part, compiled, run.samples, sample)
    == (formula.meaning(part, run.view, outlook, now) >= 0)

  match part {
    :negation(inner) => is_met_as_meant(inner, compiled, run, outlook.opposite(), sample, now)
    :either(left, right) => {
      is_met_as_meant(left, compiled, run, outlook, sample, now)
      is_met_as_meant(right, compiled, run, outlook, sample, now)
    }
    else => {}
  }
}
