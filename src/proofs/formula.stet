// Lemmas about what formulas mean.

part of formula

spec fn height(formula: Formula) -> Int {
  claim result >= 0

  match formula {
    :truth | :condition(_) => 0
    :negation(inner) => 1 + height(inner)
    :either(left, right) | :until(left, _, right) => 1 + max(height(left), height(right))
  }
}

// `until` on the tracks of two formulas is `until` on the formulas.
proof fn tracks_suffice(
  hold: Formula,
  goal: Formula,
  view: View,
  outlook: Outlook,
  holds: Track,
  goals: Track,
  now: Int,
  first: Int,
  last: Int,
) {
  require now >= 0
  require every at: Instant { holds.at(at.ms) == meaning(hold, view, outlook, at.ms) }
  require every at: Instant { goals.at(at.ms) == meaning(goal, view, outlook, at.ms) }
  decreases max(last + 1 - now, 0)
  claim sliding.until_at(holds, goals, now, first, last)
    == until_meaning(hold, goal, view, outlook, now, first, last)

  spec instant = Instant { ms: now }
  prove holds.at(instant.ms) == meaning(hold, view, outlook, instant.ms)
  prove goals.at(instant.ms) == meaning(goal, view, outlook, instant.ms)
  if now <= last {
    tracks_suffice(hold, goal, view, outlook, holds, goals, now + 1, first, last)
  }
}

proof fn outlooks_bound_until(
  hold: Formula,
  goal: Formula,
  part: View,
  whole: View,
  outlook: Outlook,
  now: Int,
  first: Int,
  last: Int,
) {
  require part.is_part_of(whole), now >= 0
  require part.end == whole.end or not (mentions_end(hold) or mentions_end(goal))
  decreases (max(height(hold), height(goal)), max(last + 1 - now, 0) + 1)
  claim until_meaning(hold, goal, part, :gloomy, now, first, last)
    <= until_meaning(hold, goal, whole, outlook, now, first, last)
  claim until_meaning(hold, goal, whole, outlook, now, first, last)
    <= until_meaning(hold, goal, part, :hopeful, now, first, last)

  if now <= last {
    outlooks_bound_the_future(hold, part, whole, outlook, now)
    outlooks_bound_the_future(goal, part, whole, outlook, now)
    outlooks_bound_until(hold, goal, part, whole, outlook, now + 1, first, last)
  }
}
