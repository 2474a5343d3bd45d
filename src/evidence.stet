// Works back from a verdict to the conditions that forced it, and the moments at which they did.

import ./formula { Formula, Outlook, View }
import ./score { Score }
import ./sliding { Window }
import ./track

// The moments from `first` to `last`, including both. A list of spans is in order, with gaps
// between them.
pub data Span { first: Int, last: Int }

// A condition was met, or wasn't, all through a span.
pub data Fact { condition: Size, is_met: Bool, span: Span }

// Returns facts that are enough to force a formula's verdict at the start of the run. It counts
// only the conditions that score at least `level` for their own verdicts, and those have to make it
// certain. Where there's a choice, it takes the left side of an `either`, and the earliest moment
// in a window.
pub fn facts(root: Formula, is_met: Bool, view: View, level: Score) -> List<Fact> {
  tracks = view.coarse_tracks(level)
  var found = List<Fact>()
  explain(root, is_met, [Span { first: 0, last: 0 }], View { ..view, tracks }, edit found)
  found
}

// The view's tracks are coarse, so only the best and the worst score count as a verdict.
fn explain(part: Formula, is_met: Bool, spans: [Span], view: View, edit found: List<Fact>) {
  if spans.is_empty() { return }

  match part {
    :truth => {}
    :condition(condition) => for span in spans { found.push(Fact { condition, is_met, span }) }
    :negation(inner) => explain(inner, not is_met, spans, view, edit found)
    :either(left, right) => {
      shares = if is_met {
        split(spans, certain_spans(left, true, view))
      } else {
        Shares.both(spans)
      }

      explain(left, is_met, shares.left, view, edit found)
      explain(right, is_met, shares.right, view, edit found)
    }
    :until(hold, window, goal) => {
      shares = if is_met {
        why_reached(spans, window, certain_spans(goal, true, view))
      } else {
        why_missed(spans, window, certain_spans(hold, false, view), view)
      }

      explain(hold, is_met, shares.left, view, edit found)
      explain(goal, is_met, shares.right, view, edit found)
    }
  }
}

// The spans that each side of an operator has to explain in its turn.
data Shares { left: List<Span> = [], right: List<Span> = [] }

fn Shares.both(spans: [Span]) -> Shares { Shares { left: spans, right: spans } }

// Gives the left side whatever it covers, and the right side the rest.
fn split(spans: [Span], covered: [Span]) -> Shares {
  var shares = Shares {}
  for span in spans {
    var now = span.first
    while now <= span.last and next_span(covered, now) is some(next) and next.first <= span.last {
      add(edit shares.right, now, next.first - 1)
      add(edit shares.left, next.first, min(next.last, span.last))
      now = next.last + 1
    }

    add(edit shares.right, now, span.last)
  }

  shares
}

// An `until` is met by the first goal in its window, and by what held on the way there.
fn why_reached(spans: [Span], window: Window, goals: [Span]) -> Shares {
  var shares = Shares {}
  for span in spans {
    var now = span.first
    while now <= span.last {
      goal = next_span(goals, now + window.from) else panic("an until that's met has a goal")
      last = min(span.last, goal.last - window.from)  // The last moment that this goal serves.
      last_arrival = max(goal.first, last + window.from)

      // If the window opens at once, then a moment inside the goal has no way to go.
      held_until = if window.from == 0 { goal.first } else { last_arrival }
      add(edit shares.left, now, held_until - 1)
      add(edit shares.right, goal.first, last_arrival)
      now = last + 1
    }
  }

  shares
}

// An `until` is missed because there was no goal before its window closed, or its hold was broken.
fn why_missed(spans: [Span], window: Window, breaks: [Span], view: View) -> Shares {
  var shares = Shares {}
  for span in spans {
    var now = span.first
    while now <= span.last and next_span(breaks, now) is some(broken) {
      last = min(span.last, broken.last)  // The last moment that this break is the next one for.
      last_break = max(broken.first, last)
      closes = window.last(last, view.end)

      // A goal that comes at the very moment of a break is still in time.
      last_chance = if window.from == 0 { last_break } else { broken.first }
      add(edit shares.left, broken.first, min(last_break, closes - 1))
      add(edit shares.right, now + window.from, min(last_chance, closes))
      now = last + 1
    }

    if now <= span.last {
      add(edit shares.right, now + window.from, window.last(span.last, view.end))
    }
  }

  shares
}

// Returns the spans in which a formula has this verdict, whatever the unknown time holds.
fn certain_spans(part: Formula, is_met: Bool, view: View) -> List<Span> {
  steps = formula.evaluate(part, view, Outlook.against(is_met)).steps
  var spans = List<Span>()
  for at, step in steps {
    last = if at + 1 < steps.size { steps[at + 1].start - 1 } else { track.forever }
    if step.score == if is_met { score.best } else { score.worst } {
      add(edit spans, step.start, last)
    }
  }

  spans
}

// Returns the first span that isn't over by `now`, without any part of it that is.
fn next_span(spans: [Span], now: Int) -> Span? {
  span = try spans.get(spans.partition_point(span => span.last < now))
  Span { first: max(span.first, now), last: span.last }
}

// Adds a span, unless it's empty. It mustn't start before the last one does.
fn add(edit spans: List<Span>, first: Int, last: Int) {
  if last < first { return }

  if edit spans.last() is some(previous) and first <= previous.last + 1 {
    previous.last = max(previous.last, last)
  } else {
    spans.push(Span { first, last })
  }
}
