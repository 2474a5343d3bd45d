// Why judging a run from one of its samples is the same as cutting off what came before.

part of outcome

spec fn Judging.is_ready(self) -> Bool {
  @run.is_whole_for(@compiled) and @run.view.has_verdicts(@verdicts)
}

spec fn Case.is_for(self, root: Formula, view: View) -> Bool {
  @ruling.is_of(root, view) and @origin.explains(root, view, @ruling)
}

// Whether these are cases with this verdict, in order, for some of the first `count` starts.
spec fn are_cases(
  cases: [Case],
  is_met: Bool,
  root: Formula,
  view: View,
  starts: [Millis],
  count: Int,
) -> Bool {
  count <= starts.size and every j in 0..cases.size {
    cases[j].position < count
      and cases[j].ruling.now == starts[cases[j].position]
      and cases[j].ruling.is_met() == is_met
      and cases[j].is_for(root, view)
      and every i in 0..j { cases[i].position < cases[j].position }
  }
}

// Whether there's a case for each of the first `count` starts that isn't undecided.
spec fn Cases.are_of(self, root: Formula, view: View, starts: [Millis], count: Int) -> Bool {
  are_cases(@passes, true, root, view, starts, count)
    and are_cases(@failures, false, root, view, starts, count)
    and every position in 0..count {
      formula.is_decided(root, view, starts[position], none)
        or (any j in 0..@passes.size { @passes[j].position == position })
        or any j in 0..@failures.size { @failures[j].position == position }
    }
}

// Whether this is the run's outcome from the sample at which the case starts.
spec fn Case.is_settled_by(self, outcome: Outcome, compiled: Compiled, run: Run) -> Bool {
  has_sign(outcome) and every first in 0..run.samples.times.size {
    if run.samples.moment(first) == @ruling.now { is_from(outcome, compiled, run, first) }
  }
}

// Whether the first `count` cases have their outcomes, and no other position has changed.
spec fn are_settled(
  cases: [Case],
  count: Int,
  compiled: Compiled,
  run: Run,
  before: [Outcome],
  after: [Outcome],
) -> Bool {
  count <= cases.size
    and after.size == before.size
    and (every j in 0..count {
      cases[j].position < after.size
        and cases[j].is_settled_by(after[cases[j].position], compiled, run)
    })
    and every position in 0..after.size {
      identical(after[position], before[position])
        or any j in 0..count { cases[j].position == position }
    }
}

proof fn stays_undecided(compiled: Compiled, run: Run, first: Size) {
  require run.is_whole_for(compiled), first < run.samples.times.size
  claim if formula.is_decided(compiled.formula, run.view, run.samples.moment(first), none) {
    is_from(:undecided, compiled, run, first)
  }

  spec rest = run.view.starting_at(run.samples.moment(first))
  formula.looks_only_ahead(compiled.formula, rest, run.view, 0, :gloomy, rest.start)
  formula.looks_only_ahead(compiled.formula, rest, run.view, 0, :hopeful, rest.start)
}

// `late` is the outcome of a run from its sample `first`, and `cut` that of the run cut to begin
// there.
pub proof fn cutting_changes_nothing(
  compiled: Compiled,
  whole: Run,
  rest: Run,
  first: Size,
  late: Outcome,
  cut: Outcome,
) {
  require whole.is_whole_for(compiled), rest.is_whole_for(compiled)
  require rest.samples.is_rest_of(whole.samples, first), is_from(late, compiled, whole, first)
  require is_meant(cut, compiled.formula, rest.view, rest.samples.times[0])
  claim agree(late, cut)

  spec shift = whole.samples.moment(first)
  prove every i in 0..rest.view.tracks.size {
    every now in 0..rest.view.known + 1 {
      rest.view.tracks[i].at(now) == whole.view.tracks[i].at(now + shift)
    }
  } by {
    recording.cut_tracks_agree(
      rest.samples,
      whole.samples,
      first,
      compiled.conditions[i],
      rest.view.tracks[i],
      whole.view.tracks[i],
      now,
    )
  }

  shifting_changes_nothing(
    compiled.formula,
    rest.view,
    whole.view.starting_at(shift),
    whole.samples.times[0],
    late,
    cut,
  )
}

proof fn shifting_changes_nothing(
  root: Formula,
  rest: View,
  whole: View,
  start_ms: Int,
  late: Outcome,
  cut: Outcome,
) {
  require rest.start == 0, rest.is_rest_of(whole, whole.start)
  require is_meant(late, root, whole, start_ms), is_meant(cut, root, rest, start_ms + whole.start)
  claim agree(late, cut)

  formula.outlooks_are_in_order(root, rest, 0)
  formula.looks_only_ahead(root, rest, whole, whole.start, :gloomy, 0)
  formula.looks_only_ahead(root, rest, whole, whole.start, :hopeful, 0)
  if late is :passed(a) | :failed(a) and cut is :passed(b) | :failed(b) {
    // Whichever was certain sooner, the other was by then too.
    spec sooner = Millis(min(a.at_ms, b.at_ms) - start_ms - whole.start)
    formula.looks_only_ahead(
      root,
      rest.up_to(sooner),
      whole.up_to(whole.start + sooner),
      whole.start,
      Outlook.against(late is :passed(_)),
      0,
    )
  }
}
