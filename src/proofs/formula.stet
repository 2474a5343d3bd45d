// Lemmas about what formulas mean.

part of formula

spec fn height(formula: Formula) -> Int {
  claim result >= 0

  match formula {
    :truth | :condition(_) => 0
    :negation(inner) => 1 + height(inner)
    :either(left, right) | :until(left, _, right) => 1 + max(height(left), height(right))
  }
}

// `until` on the tracks of two formulas is `until` on the formulas.
proof fn tracks_suffice(
  hold: Formula,
  goal: Formula,
  view: View,
  outlook: Outlook,
  holds: Track,
  goals: Track,
  now: Int,
  first: Int,
  last: Int,
) {
  require now >= 0
  require every at: Instant { holds.at(at.ms) == meaning(hold, view, outlook, at.ms) }
  require every at: Instant { goals.at(at.ms) == meaning(goal, view, outlook, at.ms) }
  decreases max(last + 1 - now, 0)
  claim sliding.until_at(holds, goals, now, first, last)
    == until_meaning(hold, goal, view, outlook, now, first, last)

  if now <= last {
    tracks_suffice(hold, goal, view, outlook, holds, goals, now + 1, first, last)
  }
}

proof fn until_unrolls(
  asked: Question,
  hold: Formula,
  goal: Formula,
  now: Int,
  first: Int,
  last: Int,
) {
  decreases max(last + 1 - now, 0)
  claim (until_meaning(hold, goal, asked.view, asked.outlook, now, first, last) >= asked.level)
    == asked.arrives(hold, goal, now, max(now, first), last)

  if now <= last { until_unrolls(asked, hold, goal, now + 1, first, last) }
}

// The window closes at `last` in the part, and at `later_last` in the whole.
proof fn support_grows_in_until(
  hold: Formula,
  goal: Formula,
  part: View,
  whole: View,
  is_met: Bool,
  now: Int,
  first: Int,
  last: Int,
  later_last: Int,
) {
  require part.is_part_of(whole), now >= 0, last == later_last or (is_met and last < later_last)
  require part.end == whole.end or not (rests_on_end(hold, is_met) or rests_on_end(goal, is_met))
  decreases (max(height(hold), height(goal)), max(last + 1 - now, 0) + 1)
  claim if is_met {
    until_meaning(hold, goal, part, :gloomy, now, first, last)
      <= until_meaning(hold, goal, whole, :gloomy, now, first, later_last)
  } else {
    until_meaning(hold, goal, part, :hopeful, now, first, last)
      >= until_meaning(hold, goal, whole, :hopeful, now, first, later_last)
  }

  if now <= last {
    support_only_grows(hold, part, whole, is_met, now)
    support_only_grows(goal, part, whole, is_met, now)
    support_grows_in_until(hold, goal, part, whole, is_met, now + 1, first, last, later_last)
  }
}

proof fn outlooks_are_in_order_in_until(
  hold: Formula,
  goal: Formula,
  view: View,
  now: Int,
  first: Int,
  last: Int,
) {
  decreases (max(height(hold), height(goal)), max(last + 1 - now, 0) + 1)
  claim until_meaning(hold, goal, view, :gloomy, now, first, last)
    <= until_meaning(hold, goal, view, :hopeful, now, first, last)

  if now <= last {
    outlooks_are_in_order(hold, view, now)
    outlooks_are_in_order(goal, view, now)
    outlooks_are_in_order_in_until(hold, goal, view, now + 1, first, last)
  }
}

spec fn View.has_verdicts_of(self, other: View) -> Bool {
  @known == other.known
    and @end == other.end
    and @tracks.size == other.tracks.size
    and every i in 0..@tracks.size {
      every now: Instant {
        (@tracks[i].at(now.ms) >= 0) == (other.tracks[i].at(now.ms) >= 0)
      }
    }
}

// A formula's verdict depends only on those of its conditions.
proof fn margins_play_no_part(formula: Formula, a: View, b: View, outlook: Outlook, now: Int) {
  require a.has_verdicts_of(b), now >= 0
  decreases (height(formula), 0)
  claim (meaning(formula, a, outlook, now) >= 0) == (meaning(formula, b, outlook, now) >= 0)

  match formula {
    :truth => {}
    :condition(i) => if i < a.tracks.size {
      spec instant = Instant { ms: now }
      prove (a.tracks[i].at(instant.ms) >= 0) == (b.tracks[i].at(instant.ms) >= 0)
    }
    :negation(inner) => margins_play_no_part(inner, a, b, outlook.opposite(), now)
    :either(left, right) => {
      margins_play_no_part(left, a, b, outlook, now)
      margins_play_no_part(right, a, b, outlook, now)
    }
    :until(hold, window, goal) => margins_play_no_part_in_until(
      hold,
      goal,
      a,
      b,
      outlook,
      now,
      now + window.from,
      window.closes(now, a.end),
    )
  }
}

proof fn margins_play_no_part_in_until(
  hold: Formula,
  goal: Formula,
  a: View,
  b: View,
  outlook: Outlook,
  now: Int,
  first: Int,
  last: Int,
) {
  require a.has_verdicts_of(b), now >= 0
  decreases (max(height(hold), height(goal)), max(last + 1 - now, 0) + 1)
  claim (until_meaning(hold, goal, a, outlook, now, first, last) >= 0)
    == (until_meaning(hold, goal, b, outlook, now, first, last) >= 0)

  if now <= last {
    // It's true of both sides now, and of the rest of the window.
    margins_play_no_part(hold, a, b, outlook, now)
    margins_play_no_part(goal, a, b, outlook, now)
    margins_play_no_part_in_until(hold, goal, a, b, outlook, now + 1, first, last)
  }
}
