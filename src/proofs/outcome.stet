// Why judging a run from one of its samples is the same as cutting off what came before.

part of outcome

proof fn stays_undecided(compiled: Compiled, run: Run, first: Size) {
  require run.is_whole_for(compiled), first < run.samples.times.size
  require formula.is_decided(compiled.formula, run.view, run.samples.moment(first), none)
  claim is_from(:undecided, compiled, run, first)

  spec rest = run.view.starting_at(run.samples.moment(first))
  formula.looks_only_ahead(compiled.formula, rest, run.view, 0, :gloomy, rest.start)
  formula.looks_only_ahead(compiled.formula, rest, run.view, 0, :hopeful, rest.start)
}

// `late` is the outcome of a run from its sample `first`, and `cut` that of the run cut to begin
// there.
pub proof fn cutting_changes_nothing(
  compiled: Compiled,
  whole: Run,
  rest: Run,
  first: Size,
  late: Outcome,
  cut: Outcome,
) {
  require whole.is_whole_for(compiled), rest.is_whole_for(compiled)
  require rest.samples.is_rest_of(whole.samples, first), is_from(late, compiled, whole, first)
  require is_meant(cut, compiled.formula, rest.view, rest.samples.times[0])
  claim agree(late, cut)

  spec shift = whole.samples.moment(first)
  prove every i in 0..rest.view.tracks.size {
    every now in 0..rest.view.known + 1 {
      rest.view.tracks[i].at(now) == whole.view.tracks[i].at(now + shift)
    }
  } by {
    recording.cut_tracks_agree(
      rest.samples,
      whole.samples,
      first,
      compiled.conditions[i],
      rest.view.tracks[i],
      whole.view.tracks[i],
      now,
    )
  }

  shifting_changes_nothing(
    compiled.formula,
    rest.view,
    whole.view.starting_at(shift),
    whole.samples.times[0],
    late,
    cut,
  )
}

proof fn shifting_changes_nothing(
  root: Formula,
  rest: View,
  whole: View,
  start_ms: Int,
  late: Outcome,
  cut: Outcome,
) {
  require rest.start == 0, rest.is_rest_of(whole, whole.start)
  require is_meant(late, root, whole, start_ms), is_meant(cut, root, rest, start_ms + whole.start)
  claim agree(late, cut)

  formula.outlooks_are_in_order(root, rest, 0)
  formula.looks_only_ahead(root, rest, whole, whole.start, :gloomy, 0)
  formula.looks_only_ahead(root, rest, whole, whole.start, :hopeful, 0)
  if late is :passed(a) | :failed(a) and cut is :passed(b) | :failed(b) {
    // Whichever was certain sooner, the other was by then too.
    spec sooner = Millis(min(a.at_ms, b.at_ms) - start_ms - whole.start)
    formula.looks_only_ahead(
      root,
      rest.up_to(sooner),
      whole.up_to(whole.start + sooner),
      whole.start,
      Outlook.against(late is :passed(_)),
      0,
    )
  }
}
