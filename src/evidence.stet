// Works back from a verdict to the conditions that forced it, and the moments at which they did.

part proofs/evidence

import ./formula { Formula, Outlook, Question, View }
import ./moments { Moments, Span }
import ./score
import ./sliding { Window }
import ./track { Track }

// A condition was met, or wasn't, all through a span.
pub data Fact { condition: Size, is_met: Bool, span: Span }

// A standard of proof: a verdict counts if it's certain in this view, by at least this level.
pub spec data Standard { view: View, level: Int } where 0 <= level <= score.best

pub spec fn Standard.accepts(self, part: Formula, is_met: Bool, now: Int) -> Bool {
  formula.support(part, @view, is_met, now) >= @level
}

spec fn Standard.accepts_span(self, part: Formula, is_met: Bool, first: Int, last: Int) -> Bool {
  every now in first..=last { @accepts(part, is_met, now) }
}

spec fn Standard.accepts_all(self, part: Formula, is_met: Bool, moments: Moments) -> Bool {
  every now: Int {
    if moments.has(now) { @accepts(part, is_met, now) }
  }
}

pub spec fn Standard.accepts_fact(self, fact: Fact) -> Bool {
  @accepts_span(:condition(fact.condition), fact.is_met, fact.span.first, fact.span.last)
}

pub spec fn Standard.bears_out(self, found: [Fact]) -> Bool {
  every fact in found { @accepts_fact(fact) }
}

// Whether these facts force a verdict at `start`, by as wide a margin as they hold by, in any run
// that has this end.
pub spec fn are_enough(found: [Fact], root: Formula, is_met: Bool, start: Int, end: Int) -> Bool {
  every standard: Standard {
    if standard.view.end == end and standard.bears_out(found) {
      standard.accepts(root, is_met, start)
    }
  }
}

// Returns facts that are enough to force a formula's verdict at the start of the run. Where there's
// a choice, it takes the left side of an `either`, and the earliest moment in a window.
pub fn facts(root: Formula, is_met: Bool, view: View, verdicts: [Track]) -> List<Fact> {
  proved require formula.is_well_formed(root, view.tracks.size), view.has_verdicts(verdicts)
  proved require formula.is_certain(root, view, is_met)
  claim Standard { view, level: 0 }.bears_out(result)
  claim are_enough(result, root, is_met, view.start, view.end)

  var found = List<Fact>()
  var start = Moments.new()
  start.add(view.start, view.start)
  coarse = View { ..view, tracks: verdicts }
  proof formula.coarse_tracks_suffice(
    root,
    coarse,
    view,
    score.verdict_only,
    Outlook.against(is_met),
    view.start,
  )
  explain(root, is_met, start, coarse, edit found)
  found
}

// The view's tracks are coarse, so only the best and the worst score count as a verdict.
spec fn outright(view: View) -> Standard { Standard { view, level: score.best } }

fn explain(part: Formula, is_met: Bool, moments: Moments, view: View, edit found: List<Fact>) {
  proved require part is :truth or formula.is_well_formed(part, view.tracks.size)
  proved require outright(view).accepts_all(part, is_met, moments), outright(view).bears_out(found)
  claim outright(view).bears_out(found)
  claim every standard: Standard {
    if standard.view.end == view.end and standard.bears_out(found) {
      standard.bears_out(old found) and standard.accepts_all(part, is_met, moments)
    }
  }

  if moments.spans.is_empty() { return }

  match part {
    :truth => {}
    :condition(condition) => for span in moments.spans {
      found.push(Fact { condition, is_met, span })
    }
    :negation(inner) => explain(inner, not is_met, moments, view, edit found)
    :either(left, right) => {
      shares = if is_met {
        split(moments, certain_moments(left, true, view))
      } else {
        Shares.both(moments)
      }

      explain(left, is_met, shares.left, view, edit found)
      explain(right, is_met, shares.right, view, edit found)
    }
    :until(hold, window, goal) => {
      shares = if is_met {
        why_reached(moments, hold, window, goal, view)
      } else {
        why_missed(moments, hold, window, goal, view)
      }

      explain(hold, is_met, shares.left, view, edit found)
      explain(goal, is_met, shares.right, view, edit found)
    }
  }
}

// The moments that each side of an operator has to explain in its turn.
data Shares { left: Moments = Moments.new(), right: Moments = Moments.new() }

fn Shares.both(moments: Moments) -> Shares { Shares { left: moments, right: moments } }

// Gives the left side whatever it covers, and the right side the rest.
fn split(moments: Moments, covered: Moments) -> Shares {
  claim shares_split(result, moments, covered, track.forever + 1)

  var shares = Shares {}
  for at, span in moments.spans {
    invariant max(shares.left.last_start(), shares.right.last_start()) <= moments.start_of(at)
    invariant shares_split(shares, moments, covered, moments.start_of(at))

    proof moments.has_span(at)
    var now = span.first
    while now <= span.last and covered.next_span(now) is some(next) and next.first <= span.last {
      invariant max(shares.left.last_start(), shares.right.last_start()) <= min(now, span.last)
      invariant shares_split(shares, moments, covered, min(now, span.last + 1))

      shares.right.add(now, next.first - 1)
      shares.left.add(next.first, min(next.last, span.last))
      now = next.last + 1
    }

    shares.right.add(now, span.last)
  }

  shares
}

// An `until` is met by the first goal in its window, and by what held on the way there.
fn why_reached(
  moments: Moments,
  hold: Formula,
  window: Window,
  goal: Formula,
  view: View,
) -> Shares {
  spec verdict = UntilVerdict { hold, window, goal, is_met: true, view }
  proved require verdict.is_certain_at(moments)
  claim verdict.is_explained(result, moments, track.forever + 1)

  goals = certain_moments(goal, true, view)
  var shares = Shares {}
  for at, span in moments.spans {
    invariant shares.left.last_start() <= moments.start_of(at)
      and shares.right.has_room_for(goals, moments.start_of(at) + window.from)
    invariant verdict.is_explained(shares, moments, moments.start_of(at))

    proof moments.has_span(at)
    var now = span.first
    while now <= span.last {
      invariant shares.left.last_start() <= now
        and shares.right.has_room_for(goals, now + window.from)
      invariant verdict.is_explained(shares, moments, now)

      proof is_reached(outright(view), hold, window, goal, now)
      next = goals.next_span(now + window.from) else panic("an until that's met has a goal")
      last = min(span.last, next.last - window.from)  // The last moment that this goal serves.
      last_arrival = max(next.first, last + window.from)

      // If the window opens at once, then a moment inside the goal has no way to go.
      held_until = if window.from == 0 { next.first } else { last_arrival }
      proof goal_serves(verdict, now, last, next.first, last_arrival, held_until)
      shares.left.add(now, held_until - 1)
      shares.right.add(next.first, last_arrival)
      now = last + 1
    }
  }

  shares
}

// An `until` is missed because there was no goal before its window closed, or its hold was broken.
fn why_missed(
  moments: Moments,
  hold: Formula,
  window: Window,
  goal: Formula,
  view: View,
) -> Shares {
  spec verdict = UntilVerdict { hold, window, goal, is_met: false, view }
  proved require verdict.is_certain_at(moments)
  claim verdict.is_explained(result, moments, track.forever + 1)

  breaks = certain_moments(hold, false, view)
  var shares = Shares {}
  for at, span in moments.spans {
    invariant shares.left.has_room_for(breaks, moments.start_of(at))
      and shares.right.last_start() <= moments.start_of(at) + window.from
    invariant verdict.is_explained(shares, moments, moments.start_of(at))

    proof moments.has_span(at)  // Finishing this span explains all that's before the next.
    var now = span.first
    while now <= span.last and breaks.next_span(now) is some(broken) {
      invariant shares.left.has_room_for(breaks, now)
        and shares.right.last_start() <= now + window.from
      invariant verdict.is_explained(shares, moments, now)

      last = min(span.last, broken.last)  // The last moment that this break is the next one for.
      last_break = max(broken.first, last)
      closes = window.last(last, view.end)

      // A goal that comes at the very moment of a break is still in time.
      last_chance = if window.from == 0 { last_break } else { broken.first }
      proof break_serves(
        verdict,
        now,
        last,
        broken.first,
        min(last_break, closes - 1),
        min(last_chance, closes),
      )
      shares.left.add(broken.first, min(last_break, closes - 1))
      shares.right.add(now + window.from, min(last_chance, closes))
      now = last + 1
    }

    if now <= span.last {
      closes = window.last(span.last, view.end)
      proof window_is_empty(verdict, now, span.last)
      prove closes <= view.known by {
        if closes > view.known { formula.takes_knowledge(goal, view, :hopeful, closes) }
      }

      shares.right.add(now + window.from, closes)
    }
  }

  shares
}

// Returns the moments at which a formula has this verdict, whatever the unknown time holds.
fn certain_moments(part: Formula, is_met: Bool, view: View) -> Moments {
  proved require formula.is_well_formed(part, view.tracks.size) or (part is :truth and not is_met)
  claim every now: Int {
    result.has(now) == (now >= 0 and outright(view).accepts(part, is_met, now))
  } by {
    if now > view.known and part is not :truth {
      formula.takes_knowledge(part, view, Outlook.against(is_met), now)
    }
  }

  scores = formula.evaluate(part, view, Outlook.against(is_met))
  Moments.scoring(scores, if is_met { score.best } else { score.worst })
}
