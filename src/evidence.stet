// Works back from a verdict to the conditions that forced it, and the moments at which they did.

import ./formula { Formula, Outlook, View }
import ./moments { Moments, Span }
import ./score { Score }
import ./sliding { Window }
import ./track

// A condition was met, or wasn't, all through a span.
pub data Fact { condition: Size, is_met: Bool, span: Span }

// Returns facts that are enough to force a formula's verdict at the start of the run. It counts
// only the conditions that score at least `level` for their own verdicts, and those have to make it
// certain. Where there's a choice, it takes the left side of an `either`, and the earliest moment
// in a window.
pub fn facts(root: Formula, is_met: Bool, view: View, level: Score) -> List<Fact> {
  tracks = view.coarse_tracks(level)
  var found = List<Fact>()
  var start = Moments.new()
  start.add(0, 0)
  explain(root, is_met, start, View { ..view, tracks }, edit found)
  found
}

// The view's tracks are coarse, so only the best and the worst score count as a verdict.
fn explain(part: Formula, is_met: Bool, moments: Moments, view: View, edit found: List<Fact>) {
  if moments.spans.is_empty() { return }

  match part {
    :truth => {}
    :condition(condition) => for span in moments.spans {
      found.push(Fact { condition, is_met, span })
    }
    :negation(inner) => explain(inner, not is_met, moments, view, edit found)
    :either(left, right) => {
      shares = if is_met {
        split(moments, certain_moments(left, true, view))
      } else {
        Shares.both(moments)
      }

      explain(left, is_met, shares.left, view, edit found)
      explain(right, is_met, shares.right, view, edit found)
    }
    :until(hold, window, goal) => {
      shares = if is_met {
        why_reached(moments, window, certain_moments(goal, true, view))
      } else {
        why_missed(moments, window, certain_moments(hold, false, view), view)
      }

      explain(hold, is_met, shares.left, view, edit found)
      explain(goal, is_met, shares.right, view, edit found)
    }
  }
}

// The moments that each side of an operator has to explain in its turn.
data Shares { left: Moments = Moments.new(), right: Moments = Moments.new() }

fn Shares.both(moments: Moments) -> Shares { Shares { left: moments, right: moments } }

// Gives the left side whatever it covers, and the right side the rest.
fn split(moments: Moments, covered: Moments) -> Shares {
  var shares = Shares {}
  for at, span in moments.spans {
    invariant shares.left.last_start() <= moments.start_of(at)
      and shares.right.last_start() <= moments.start_of(at)

    var now = span.first
    while now <= span.last and covered.next_span(now) is some(next) and next.first <= span.last {
      invariant span.first <= now
      invariant max(shares.left.last_start(), shares.right.last_start()) <= min(now, span.last)

      shares.right.add(now, next.first - 1)
      shares.left.add(next.first, min(next.last, span.last))
      now = next.last + 1
    }

    shares.right.add(now, span.last)
  }

  shares
}

// An `until` is met by the first goal in its window, and by what held on the way there.
fn why_reached(moments: Moments, window: Window, goals: Moments) -> Shares {
  var shares = Shares {}
  for at, span in moments.spans {
    invariant shares.left.last_start() <= moments.start_of(at)
      and shares.right.has_room_for(goals, moments.start_of(at) + window.from)

    var now = span.first
    while now <= span.last {
      invariant span.first <= now <= span.last + 1
      invariant shares.left.last_start() <= now
        and shares.right.has_room_for(goals, now + window.from)

      goal = goals.next_span(now + window.from) else panic("an until that's met has a goal")
      last = min(span.last, goal.last - window.from)  // The last moment that this goal serves.
      last_arrival = max(goal.first, last + window.from)

      // If the window opens at once, then a moment inside the goal has no way to go.
      held_until = if window.from == 0 { goal.first } else { last_arrival }
      shares.left.add(now, held_until - 1)
      shares.right.add(goal.first, last_arrival)
      now = last + 1
    }
  }

  shares
}

// An `until` is missed because there was no goal before its window closed, or its hold was broken.
fn why_missed(moments: Moments, window: Window, breaks: Moments, view: View) -> Shares {
  var shares = Shares {}
  for at, span in moments.spans {
    invariant shares.left.has_room_for(breaks, moments.start_of(at))
      and shares.right.last_start() <= moments.start_of(at) + window.from

    var now = span.first
    while now <= span.last and breaks.next_span(now) is some(broken) {
      invariant span.first <= now <= span.last + 1
      invariant shares.left.has_room_for(breaks, now)
        and shares.right.last_start() <= now + window.from

      last = min(span.last, broken.last)  // The last moment that this break is the next one for.
      last_break = max(broken.first, last)
      closes = window.last(last, view.end)

      // A goal that comes at the very moment of a break is still in time.
      last_chance = if window.from == 0 { last_break } else { broken.first }
      shares.left.add(broken.first, min(last_break, closes - 1))
      shares.right.add(now + window.from, min(last_chance, closes))
      now = last + 1
    }

    if now <= span.last {
      shares.right.add(now + window.from, window.last(span.last, view.end))
    }
  }

  shares
}

// Returns the moments at which a formula has this verdict, whatever the unknown time holds.
fn certain_moments(part: Formula, is_met: Bool, view: View) -> Moments {
  steps = formula.evaluate(part, view, Outlook.against(is_met)).steps
  var moments = Moments.new()
  for at, step in steps {
    last = if at + 1 < steps.size { steps[at + 1].start - 1 } else { track.forever }
    if step.score == if is_met { score.best } else { score.worst } { moments.add(step.start, last) }
  }

  moments
}
