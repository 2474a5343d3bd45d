// Lemmas about what formulas mean.

part of formula

spec fn height(formula: Formula) -> Int {
  claim result >= 0

  match formula {
    :truth | :condition(_) => 0
    :negation(inner) => 1 + height(inner)
    :either(left, right) | :until(left, _, right) => 1 + max(height(left), height(right))
  }
}

// `until` on the tracks of two formulas is `until` on the formulas.
proof fn tracks_suffice(
  hold: Formula,
  goal: Formula,
  view: View,
  outlook: Outlook,
  holds: Track,
  goals: Track,
  now: Int,
  first: Int,
  last: Int,
) {
  require now >= 0
  require every at: Instant { holds.at(at.ms) == meaning(hold, view, outlook, at.ms) }
  require every at: Instant { goals.at(at.ms) == meaning(goal, view, outlook, at.ms) }
  decreases max(last + 1 - now, 0)
  claim sliding.until_at(holds, goals, now, first, last)
    == until_meaning(hold, goal, view, outlook, now, first, last)

  if now <= last {
    tracks_suffice(hold, goal, view, outlook, holds, goals, now + 1, first, last)
  }
}

// The same, if the tracks only say where the formulas hold, by reaching a threshold.
pub proof fn thresholds_suffice(
  hold: Formula,
  goal: Formula,
  view: View,
  outlook: Outlook,
  holds: Track,
  goals: Track,
  threshold: Int,
  now: Int,
  first: Int,
  last: Int,
) {
  require now >= view.start, threshold > score.worst
  require every at: Instant {
    if at.ms >= view.start {
      (holds.at(at.ms) >= threshold) == (meaning(hold, view, outlook, at.ms) >= 0)
        and (goals.at(at.ms) >= threshold) == (meaning(goal, view, outlook, at.ms) >= 0)
    }
  }

  decreases max(last + 1 - now, 0)
  claim (sliding.until_at(holds, goals, now, first, last) >= threshold)
    == (until_meaning(hold, goal, view, outlook, now, first, last) >= 0)

  if now <= last {
    thresholds_suffice(hold, goal, view, outlook, holds, goals, threshold, now + 1, first, last)
  }
}

proof fn until_unrolls(
  asked: Question,
  hold: Formula,
  goal: Formula,
  now: Int,
  first: Int,
  last: Int,
) {
  decreases max(last + 1 - now, 0)
  claim (until_meaning(hold, goal, asked.view, asked.outlook, now, first, last) >= asked.level)
    == asked.arrives(hold, goal, now, max(now, first), last)

  if now <= last { until_unrolls(asked, hold, goal, now + 1, first, last) }
}

// The window closes at `last` in the part, and at `later_last` in the whole.
proof fn support_grows_in_until(
  hold: Formula,
  goal: Formula,
  part: View,
  whole: View,
  is_met: Bool,
  now: Int,
  first: Int,
  last: Int,
  later_last: Int,
) {
  require part.is_part_of(whole), now >= 0, last == later_last or (is_met and last < later_last)
  require part.end == whole.end or not (rests_on_end(hold, is_met) or rests_on_end(goal, is_met))
  decreases (max(height(hold), height(goal)), max(last + 1 - now, 0) + 1)
  claim if is_met {
    until_meaning(hold, goal, part, :gloomy, now, first, last)
      <= until_meaning(hold, goal, whole, :gloomy, now, first, later_last)
  } else {
    until_meaning(hold, goal, part, :hopeful, now, first, last)
      >= until_meaning(hold, goal, whole, :hopeful, now, first, later_last)
  }

  if now <= last {
    support_only_grows(hold, part, whole, is_met, now)
    support_only_grows(goal, part, whole, is_met, now)
    support_grows_in_until(hold, goal, part, whole, is_met, now + 1, first, last, later_last)
  }
}

proof fn until_looks_only_ahead(
  hold: Formula,
  goal: Formula,
  rest: View,
  whole: View,
  shift: Int,
  outlook: Outlook,
  now: Int,
  first: Int,
  last: Int,
) {
  require rest.is_rest_of(whole, shift), now >= rest.start
  decreases (max(height(hold), height(goal)), max(last + 1 - now, 0) + 1)
  claim until_meaning(hold, goal, rest, outlook, now, first, last)
    == until_meaning(hold, goal, whole, outlook, now + shift, first + shift, last + shift)

  if now <= last {
    // It's true of both sides now, and of the rest of the window.
    looks_only_ahead(hold, rest, whole, shift, outlook, now)
    looks_only_ahead(goal, rest, whole, shift, outlook, now)
    until_looks_only_ahead(hold, goal, rest, whole, shift, outlook, now + 1, first, last)
  }
}

proof fn outlooks_are_in_order_in_until(
  hold: Formula,
  goal: Formula,
  view: View,
  now: Int,
  first: Int,
  last: Int,
) {
  decreases (max(height(hold), height(goal)), max(last + 1 - now, 0) + 1)
  claim until_meaning(hold, goal, view, :gloomy, now, first, last)
    <= until_meaning(hold, goal, view, :hopeful, now, first, last)

  if now <= last {
    // It's true of both sides now, and of the rest of the window.
    outlooks_are_in_order(hold, view, now)
    outlooks_are_in_order(goal, view, now)
    outlooks_are_in_order_in_until(hold, goal, view, now + 1, first, last)
  }
}

// Whether this view's tracks are another's, rounded by `score.coarse`.
pub spec fn View.is_coarse(self, fine: View, level: Score) -> Bool {
  @start == fine.start
    and @known == fine.known
    and @end == fine.end
    and @tracks.size == fine.tracks.size
    and every i in 0..@tracks.size {
      every now: Instant {
        @tracks[i].at(now.ms) == score.coarse(Score(fine.tracks[i].at(now.ms)), level)
      }
    }
}

// Rounding each condition's score just rounds the formula's. So margins play no part in a verdict.
pub proof fn coarse_tracks_suffice(
  formula: Formula,
  coarse: View,
  fine: View,
  level: Score,
  outlook: Outlook,
  now: Int,
) {
  require coarse.is_coarse(fine, level), now >= 0
  decreases (height(formula), 0)
  claim meaning(formula, coarse, outlook, now)
    == score.coarse(Score(meaning(formula, fine, outlook, now)), level)

  match formula {
    :truth => {}
    :condition(i) => if i < coarse.tracks.size {
      spec instant = Instant { ms: now }
      prove coarse.tracks[i].at(instant.ms)
        == score.coarse(Score(fine.tracks[i].at(instant.ms)), level)
    }
    :negation(inner) => coarse_tracks_suffice(inner, coarse, fine, level, outlook.opposite(), now)
    :either(left, right) => {
      coarse_tracks_suffice(left, coarse, fine, level, outlook, now)
      coarse_tracks_suffice(right, coarse, fine, level, outlook, now)
    }
    :until(hold, window, goal) => coarse_tracks_suffice_in_until(
      hold,
      goal,
      coarse,
      fine,
      level,
      outlook,
      now,
      now + window.from,
      window.closes(now, fine.end),
    )
  }
}

proof fn coarse_tracks_suffice_in_until(
  hold: Formula,
  goal: Formula,
  coarse: View,
  fine: View,
  level: Score,
  outlook: Outlook,
  now: Int,
  first: Int,
  last: Int,
) {
  require coarse.is_coarse(fine, level), now >= 0
  decreases (max(height(hold), height(goal)), max(last + 1 - now, 0) + 1)
  claim until_meaning(hold, goal, coarse, outlook, now, first, last)
    == score.coarse(Score(until_meaning(hold, goal, fine, outlook, now, first, last)), level)

  if now <= last {
    // It's true of both sides now, and of the rest of the window.
    coarse_tracks_suffice(hold, coarse, fine, level, outlook, now)
    coarse_tracks_suffice(goal, coarse, fine, level, outlook, now)
    coarse_tracks_suffice_in_until(hold, goal, coarse, fine, level, outlook, now + 1, first, last)
  }
}

// Nothing is certain of a moment after what's known.
pub proof fn takes_knowledge(formula: Formula, view: View, outlook: Outlook, now: Int) {
  require is_grounded(formula), now > view.known
  decreases (height(formula), 0)
  claim meaning(formula, view, outlook, now) == outlook.assumed_score()

  match formula {
    :truth | :condition(_) => {}
    :negation(inner) => takes_knowledge(inner, view, outlook.opposite(), now)
    :either(left, right) => {
      takes_knowledge(left, view, outlook, now)
      takes_knowledge(right, view, outlook, now)
    }
    :until(hold, window, goal) => until_takes_knowledge(
      hold,
      goal,
      view,
      outlook,
      now,
      now + window.from,
      window.closes(now, view.end),
    )
  }
}

proof fn until_takes_knowledge(
  hold: Formula,
  goal: Formula,
  view: View,
  outlook: Outlook,
  now: Int,
  first: Int,
  last: Int,
) {
  require hold is :truth or is_grounded(hold), is_grounded(goal)
  require now > view.known, now <= last, first <= last
  decreases (max(height(hold), height(goal)), max(last + 1 - now, 0) + 1)
  claim until_meaning(hold, goal, view, outlook, now, first, last) == outlook.assumed_score()

  // Neither side is certain now, or in the rest of the window.
  takes_knowledge(goal, view, outlook, now)
  if hold is not :truth { takes_knowledge(hold, view, outlook, now) }
  if now < last {
    until_takes_knowledge(hold, goal, view, outlook, now + 1, first, last)
  }
}
