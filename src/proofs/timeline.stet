// Why dates say what was certain at each checkpoint.

part of timeline

pub spec fn Timeline.is_ready(self) -> Bool {
  never_falls(@checkpoints) and every each in @checkpoints { @start <= each < track.forever }
}

// Whether this is a view of the same run, from the start or later, up to one of the checkpoints.
pub spec fn Timeline.covers(self, seen: View) -> Bool {
  seen.has_verdicts(@verdicts)
    and @start <= seen.start
    and seen.end == @end
    and @checkpoints.has(seen.known)
}

// Whether the date at a moment says that this verdict was certain by a checkpoint.
spec fn is_dated_by(dates: Track, is_met: Bool, now: Int, checkpoint: Millis) -> Bool {
  (if is_met { dates.at(now) } else { -1 - dates.at(now) }) >= date_at(checkpoint)
}

// Whether dates say just where a verdict is certain in a view.
spec fn shows(dates: Track, part: Formula, is_met: Bool, seen: View) -> Bool {
  every now: Instant {
    if now.ms >= seen.start {
      is_dated_by(dates, is_met, now.ms, seen.known)
        == (formula.support(part, seen, is_met, now.ms) >= 0)
    }
  }
}

// Whether a condition's date at a moment is right for every checkpoint.
spec fn Timeline.is_date_of(self, dates: Track, verdict: Track, is_met: Bool, now: Int) -> Bool {
  every i in 0..@checkpoints.size {
    is_dated_by(dates, is_met, now, @checkpoints[i])
      == (now <= @checkpoints[i] and (verdict.at(now) >= 0) == is_met)
  }
}

proof fn until_is_shown(
  hold: Formula,
  window: Window,
  goal: Formula,
  is_met: Bool,
  seen: View,
  holds: Track,
  goals: Track,
  dates: Track,
) {
  require shows(holds, hold, is_met, seen), shows(goals, goal, is_met, seen)
  require every now: Instant {
    dates.at(now.ms) == sliding.until_at(
      holds,
      goals,
      now.ms,
      now.ms + window.from,
      window.closes(now.ms, seen.end),
    )
  }

  claim shows(dates, :until(hold, window, goal), is_met, seen)

  prove every now: Instant {
    if now.ms >= seen.start {
      is_dated_by(dates, is_met, now.ms, seen.known)
        == (formula.support(:until(hold, window, goal), seen, is_met, now.ms) >= 0)
    }
  } by {
    formula.thresholds_suffice(
      hold,
      goal,
      seen,
      Outlook.against(is_met),
      holds,
      goals,
      if is_met { date_at(seen.known) } else { -date_at(seen.known) },
      now.ms,
      now.ms + window.from,
      window.closes(now.ms, seen.end),
    )
  }
}

// Whether a verdict at `start` is certain once a run is known up to this moment.
pub spec fn is_certain_by(
  root: Formula,
  view: View,
  is_met: Bool,
  start: Millis,
  moment: Int,
) -> Bool {
  start <= moment < track.forever
    and formula.is_certain(root, View { ..view, start, known: moment }, is_met)
}

// Whether the first moment at which it's certain is in this span.
spec fn is_within(root: Formula, view: View, is_met: Bool, start: Millis, span: Span) -> Bool {
  start <= span.first
    and span.last <= view.known
    and is_certain_by(root, view, is_met, start, span.last)
    and every earlier in start..span.first { not is_certain_by(root, view, is_met, start, earlier) }
}

proof fn stays_certain(root: Formula, view: View, is_met: Bool, start: Millis, moment: Millis) {
  require start <= moment < track.forever
  claim every earlier in start..=moment {
    if is_certain_by(root, view, is_met, start, earlier) {
      is_certain_by(root, view, is_met, start, moment)
    }
  } by {
    formula.support_only_grows(
      root,
      View { ..view, start, known: earlier },
      View { ..view, start, known: moment },
      is_met,
      start,
    )
  }
}

// Whether a date says which checkpoints a verdict at `start` was certain by.
spec fn is_date(
  date: Int,
  root: Formula,
  view: View,
  is_met: Bool,
  start: Millis,
  checkpoints: [Millis],
) -> Bool {
  every each in checkpoints {
    if start <= each {
      (date >= date_at(each)) == is_certain_by(root, view, is_met, start, each)
    }
  }
}

// Whether one of the checkpoints cuts a span in two, if it has more than one moment.
spec fn is_divided(span: Span, checkpoints: [Millis]) -> Bool {
  span.first == span.last or any each in checkpoints { span.first <= each < span.last }
}

proof fn dates_are_right(
  timeline: Timeline,
  dates: Track,
  root: Formula,
  view: View,
  is_met: Bool,
  start: Millis,
) {
  require timeline.is_ready(),
    view.has_verdicts(timeline.verdicts),
    timeline.end == view.end,
    timeline.start <= start
  require every seen: View {
    if timeline.covers(seen) { shows(dates, root, is_met, seen) }
  }

  claim is_date(
    score.toward(is_met, Score(dates.at(start))),
    root,
    view,
    is_met,
    start,
    timeline.checkpoints,
  )
}
