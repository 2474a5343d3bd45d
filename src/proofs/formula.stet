// Lemmas about what formulas mean.

part of formula

spec fn height(formula: Formula) -> Int {
  claim result >= 0

  match formula {
    :truth | :condition(_) => 0
    :negation(inner) => 1 + height(inner)
    :either(left, right) | :until(left, _, right) => 1 + max(height(left), height(right))
  }
}

// `until` on the tracks of two formulas is `until` on the formulas.
proof fn tracks_suffice(
  hold: Formula,
  goal: Formula,
  view: View,
  outlook: Outlook,
  holds: Track,
  goals: Track,
  now: Int,
  first: Int,
  last: Int,
) {
  require now >= 0
  require every at: Instant { holds.at(at.ms) == meaning(hold, view, outlook, at.ms) }
  require every at: Instant { goals.at(at.ms) == meaning(goal, view, outlook, at.ms) }
  decreases max(last + 1 - now, 0)
  claim sliding.until_at(holds, goals, now, first, last)
    == until_meaning(hold, goal, view, outlook, now, first, last)

  spec instant = Instant { ms: now }
  prove holds.at(instant.ms) == meaning(hold, view, outlook, instant.ms)
  prove goals.at(instant.ms) == meaning(goal, view, outlook, instant.ms)
  if now <= last {
    tracks_suffice(hold, goal, view, outlook, holds, goals, now + 1, first, last)
  }
}
