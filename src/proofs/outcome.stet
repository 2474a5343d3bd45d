// Why judging a run from one of its samples is the same as cutting off what came before.

part of outcome

spec fn Judging.is_ready(self) -> Bool {
  @run.is_whole_for(@compiled) and @run.view.has_verdicts(@verdicts)
}

spec fn Case.is_for(self, compiled: Compiled, run: Run) -> Bool {
  @first < run.samples.times.size
    and formula.is_decided(compiled.formula, run.view, run.samples.moment(@first), @score)
    and @source.explains(compiled.formula, run.view, run.samples.moment(@first), @score)
}

// Whether there's a case, in order, for each of the first `count` positions that has this verdict.
spec fn are_cases(
  cases: [Case],
  firsts: [Size],
  scores: [Score?],
  origins: [Origin?],
  is_met: Bool,
  count: Int,
) -> Bool {
  firsts.size == scores.size == origins.size
    and count <= firsts.size
    and (every j in 0..cases.size {
      cases[j].position < count
        and cases[j].first == firsts[cases[j].position]
        and scores[cases[j].position] == cases[j].score
        and origins[cases[j].position] == cases[j].source
        and score.holds(cases[j].score) == is_met
        and every i in 0..j { cases[i].position < cases[j].position }
    })
    and every position in 0..count {
      if scores[position] is some(certain)
          and score.holds(certain) == is_met
          and origins[position] is not none {
        any j in 0..cases.size { cases[j].position == position }
      }
    }
}

// Whether the first `count` cases have their outcomes, and no other position has changed.
spec fn are_settled(
  cases: [Case],
  count: Int,
  compiled: Compiled,
  run: Run,
  before: [Outcome],
  after: [Outcome],
) -> Bool {
  count <= cases.size
    and after.size == before.size
    and (every j in 0..count {
      cases[j].position < after.size
        and is_from(after[cases[j].position], compiled, run, cases[j].first)
        and has_sign(after[cases[j].position])
    })
    and every position in 0..after.size {
      identical(after[position], before[position])
        or any j in 0..count { cases[j].position == position }
    }
}

proof fn stays_undecided(compiled: Compiled, run: Run, first: Size) {
  require run.is_whole_for(compiled), first < run.samples.times.size
  require formula.is_decided(compiled.formula, run.view, run.samples.moment(first), none)
  claim is_from(:undecided, compiled, run, first)

  spec rest = run.view.starting_at(run.samples.moment(first))
  formula.looks_only_ahead(compiled.formula, rest, run.view, 0, :gloomy, rest.start)
  formula.looks_only_ahead(compiled.formula, rest, run.view, 0, :hopeful, rest.start)
}

// `late` is the outcome of a run from its sample `first`, and `cut` that of the run cut to begin
// there.
pub proof fn cutting_changes_nothing(
  compiled: Compiled,
  whole: Run,
  rest: Run,
  first: Size,
  late: Outcome,
  cut: Outcome,
) {
  require whole.is_whole_for(compiled), rest.is_whole_for(compiled)
  require rest.samples.is_rest_of(whole.samples, first), is_from(late, compiled, whole, first)
  require is_meant(cut, compiled.formula, rest.view, rest.samples.times[0])
  claim agree(late, cut)

  spec shift = whole.samples.moment(first)
  prove every i in 0..rest.view.tracks.size {
    every now in 0..rest.view.known + 1 {
      rest.view.tracks[i].at(now) == whole.view.tracks[i].at(now + shift)
    }
  } by {
    recording.cut_tracks_agree(
      rest.samples,
      whole.samples,
      first,
      compiled.conditions[i],
      rest.view.tracks[i],
      whole.view.tracks[i],
      now,
    )
  }

  shifting_changes_nothing(
    compiled.formula,
    rest.view,
    whole.view.starting_at(shift),
    whole.samples.times[0],
    late,
    cut,
  )
}

proof fn shifting_changes_nothing(
  root: Formula,
  rest: View,
  whole: View,
  start_ms: Int,
  late: Outcome,
  cut: Outcome,
) {
  require rest.start == 0, rest.is_rest_of(whole, whole.start)
  require is_meant(late, root, whole, start_ms), is_meant(cut, root, rest, start_ms + whole.start)
  claim agree(late, cut)

  formula.outlooks_are_in_order(root, rest, 0)
  formula.looks_only_ahead(root, rest, whole, whole.start, :gloomy, 0)
  formula.looks_only_ahead(root, rest, whole, whole.start, :hopeful, 0)
  if late is :passed(a) | :failed(a) and cut is :passed(b) | :failed(b) {
    // Whichever was certain sooner, the other was by then too.
    spec sooner = Millis(min(a.at_ms, b.at_ms) - start_ms - whole.start)
    formula.looks_only_ahead(
      root,
      rest.up_to(sooner),
      whole.up_to(whole.start + sooner),
      whole.start,
      Outlook.against(late is :passed(_)),
      0,
    )
  }
}
