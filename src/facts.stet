// Works back from a verdict to the conditions that forced it, and the moments at which they did.

part proofs/facts

import ./formula { Formula, Outlook, Question, View }
import ./moments { Moments, Span }
import ./score
import ./sliding { Window }
import ./timeline { Certainty, Timeline }
import ./track { Track }

// A condition was met, or wasn't, all through a span.
pub data Fact { condition: Size, is_met: Bool, span: Span }

// A standard of proof: a verdict counts if it's certain in this view, by at least this level.
pub spec data Standard { view: View, level: Int } where 0 <= level <= score.best

pub spec fn Standard.accepts(self, part: Formula, is_met: Bool, now: Int) -> Bool {
  formula.support(part, @view, is_met, now) >= @level
}

spec fn Standard.accepts_span(self, part: Formula, is_met: Bool, first: Int, last: Int) -> Bool {
  every now in first..=last { @accepts(part, is_met, now) }
}

spec fn Standard.accepts_all(self, part: Formula, is_met: Bool, moments: Moments) -> Bool {
  every now: Int {
    if moments.has(now) { @accepts(part, is_met, now) }
  }
}

pub spec fn Standard.accepts_fact(self, fact: Fact) -> Bool {
  @accepts_span(:condition(fact.condition), fact.is_met, fact.span.first, fact.span.last)
}

pub spec fn Standard.bears_out(self, found: [Fact]) -> Bool {
  every fact in found { @accepts_fact(fact) }
}

// Whether these facts force a verdict at `start`, by as wide a margin as they hold by, in any run
// that has this end.
pub spec fn force_verdict(
  found: [Fact],
  root: Formula,
  is_met: Bool,
  start: Int,
  end: Int,
) -> Bool {
  every standard: Standard {
    if standard.view.end == end and standard.bears_out(found) {
      standard.accepts(root, is_met, start)
    }
  }
}

// Returns facts that are enough to force a formula's verdict at the start of each view. Where
// there's a choice, it takes the left side of an `either`, and the earliest moment in a window.
pub fn find(root: Formula, is_met: Bool, views: [View], verdicts: [Track]) -> List<List<Fact>> {
  proved require views.size > 0, formula.is_well_formed(root, verdicts.size)
  proved require every view in views {
    view.has_verdicts(verdicts)
      and views[0].start <= view.start
      and view.end == views[0].end
      and formula.is_certain(root, view, is_met)
  }

  claim result.size == views.size
  claim every i in 0..views.size {
    Standard { view: views[i], level: 0 }.bears_out(result[i])
      and force_verdict(result[i], root, is_met, views[i].start, views[i].end)
  }

  var checkpoints = views.map(view => view.known)
  checkpoints.sort()
  batch = Batch {
    views,
    timeline: Timeline { verdicts, start: views[0].start, end: views[0].end, checkpoints },
  }

  var found = List.filled(views.size, List<Fact>())
  batch.explain(root, is_met, views.map(view => Moments.just(view.start)), edit found)
  found
}

// Views of one run, which go down a formula together so that its parts aren't scored again for
// each. Each has its own place in a list of moments or of facts.
data Batch { views: [View], timeline: Timeline }

fn Batch.explain(self, part: Formula, is_met: Bool, moments: [Moments], edit found: [List<Fact>]) {
  proved require @is_ready(),
    part is :truth or formula.is_well_formed(part, @timeline.verdicts.size)
  proved require @are_certain(part, is_met, moments), @are_true(found)
  claim @are_true(found)
  claim every i in 0..@views.size {
    is_added(old found[i], found[i], part, is_met, moments[i], @views[i].end)
  }

  if moments.all(each => each.spans.is_empty()) { return }

  match part {
    :truth => {}
    :condition(condition) => for i, each in moments {
      invariant @are_true(found)
      invariant every j in 0..@views.size {
        if j < i {
          is_added(old found[j], found[j], part, is_met, moments[j], @views[j].end)
        } else {
          found[j] == old found[j]
        }
      }

      add_facts(condition, is_met, each, @views[i], edit found[i])
    }
    :negation(inner) => @explain(inner, not is_met, moments, edit found)
    :either(left, right) if not is_met => {
      @explain(left, is_met, moments, edit found)
      @explain(right, is_met, moments, edit found)
    }
    :either(left, right) => {
      shares = @share_either(left, right, moments)
      @explain(left, is_met, shares.left, edit found)
      @explain(right, is_met, shares.right, edit found)
    }
    :until(hold, window, goal) => {
      shares = @share_until(hold, window, goal, is_met, moments)
      @explain(hold, is_met, shares.left, edit found)
      @explain(goal, is_met, shares.right, edit found)
    }
  }
}

fn add_facts(condition: Size, is_met: Bool, moments: Moments, view: View, edit found: List<Fact>) {
  proved require is_certain_at(view, :condition(condition), is_met, moments),
    certain(view).bears_out(found)
  claim certain(view).bears_out(found)
  claim is_added(old found, found, :condition(condition), is_met, moments, view.end)

  for span in moments.spans { found.push(Fact { condition, is_met, span }) }
}

// Each view's shares.
data BatchShares { left: List<Moments> = [], right: List<Moments> = [] }

fn BatchShares.push(edit self, take shares: Shares) {
  @left.push(take shares.left)
  @right.push(take shares.right)
}

fn Batch.share_either(self, left: Formula, right: Formula, moments: [Moments]) -> BatchShares {
  spec part = Formula.either(left, right)

  proved require @is_ready(),
    formula.is_well_formed(part, @timeline.verdicts.size),
    @are_certain(part, true, moments)
  claim @are_shared(result, part, left, right, true, moments, @views.size)

  covered = @timeline.certainty(left, true)
  var shares = BatchShares {}
  for i, view in @views {
    own = split(moments[i], covered, view)
    prove are_shares(view, part, left, right, true, moments[i], own.left, own.right)
    shares.push(own)
  }

  shares
}

// As a function for each verdict, this was inlined into `explain`, which recurses. The deepest
// requirement then needed 200 KB more stack.
fn Batch.share_until(
  self,
  hold: Formula,
  window: Window,
  goal: Formula,
  is_met: Bool,
  moments: [Moments],
) -> BatchShares {
  spec part = Formula.until(hold, window, goal)

  proved require @is_ready(),
    formula.is_well_formed(part, @timeline.verdicts.size),
    @are_certain(part, is_met, moments)
  claim @are_shared(result, part, hold, goal, is_met, moments, @views.size)

  var shares = BatchShares {}
  if is_met {
    goals = @timeline.certainty(goal, true)
    for i, view in @views {
      invariant @are_shared(shares, part, hold, goal, is_met, moments, i)

      shares.push(why_reached(moments[i], hold, window, goal, goals, view))
    }
  } else {
    breaks = @timeline.certainty(hold, false)
    for i, view in @views {
      invariant @are_shared(shares, part, hold, goal, is_met, moments, i)

      shares.push(why_missed(moments[i], hold, window, goal, breaks, view))
    }
  }

  shares
}

// The moments that each side of an operator has to explain in its turn.
data Shares { left: Moments = Moments.new(), right: Moments = Moments.new() }

// Gives the left side whatever it covers, and the right side the rest.
fn split(moments: Moments, covered: Certainty, view: View) -> Shares {
  proved require covered.ends_with(view), moments.are_from(view.start)
  claim shares_split(result, moments, covered, view, track.forever + 1)

  var shares = Shares {}
  for at, span in moments.spans {
    invariant max(shares.left.last_start(), shares.right.last_start()) <= moments.start_of(at)
    invariant shares_split(shares, moments, covered, view, moments.start_of(at))

    proof moments.has_span(at)
    var now = span.first
    while now <= span.last
        and covered.next_span(view, now) is some(next)
        and next.first <= span.last {
      invariant max(shares.left.last_start(), shares.right.last_start()) <= min(now, span.last)
      invariant shares_split(shares, moments, covered, view, min(now, span.last + 1))

      shares.right.add(now, next.first - 1)
      shares.left.add(next.first, min(next.last, span.last))
      now = next.last + 1
    }

    shares.right.add(now, span.last)
  }

  shares
}

// An `until` is met by the first goal in its window, and by what held on the way there.
fn why_reached(
  moments: Moments,
  hold: Formula,
  window: Window,
  goal: Formula,
  goals: Certainty,
  view: View,
) -> Shares {
  spec verdict = UntilVerdict { hold, window, goal, is_met: true, view }
  proved require verdict.is_certain_at(moments), goals.is_of(goal, true, view)
  claim verdict.is_explained(result, moments, track.forever + 1)

  var shares = Shares {}
  for at, span in moments.spans {
    invariant shares.left.last_start() <= moments.start_of(at)
      and goals.leaves_room(view, shares.right, moments.start_of(at) + window.from)

    // Each span before this one has been explained.
    invariant verdict.is_explained(shares, moments, moments.start_of(at))

    proof moments.has_span(at)
    var now = span.first
    while now <= span.last {
      invariant shares.left.last_start() <= now
        and goals.leaves_room(view, shares.right, now + window.from)
      invariant verdict.is_explained(shares, moments, now)

      proof is_reached(certain(view), hold, window, goal, now)
      next = goals.next_span(view, now + window.from) else panic("an until that's met has a goal")
      last = min(span.last, next.last - window.from)  // The last moment that this goal serves.
      last_arrival = max(next.first, last + window.from)

      // If the window opens at once, then a moment inside the goal has no way to go.
      held_until = if window.from == 0 { next.first } else { last_arrival }
      proof goal_serves(verdict, now, last, next.first, last_arrival, held_until)
      shares.left.add(now, held_until - 1)
      shares.right.add(next.first, last_arrival)
      now = last + 1
    }
  }

  shares
}

// An `until` is missed because there was no goal before its window closed, or its hold was broken.
fn why_missed(
  moments: Moments,
  hold: Formula,
  window: Window,
  goal: Formula,
  breaks: Certainty,
  view: View,
) -> Shares {
  spec verdict = UntilVerdict { hold, window, goal, is_met: false, view }
  proved require verdict.is_certain_at(moments), breaks.is_of(hold, false, view)
  claim verdict.is_explained(result, moments, track.forever + 1)

  var shares = Shares {}
  for at, span in moments.spans {
    invariant breaks.leaves_room(view, shares.left, moments.start_of(at))
      and shares.right.last_start() <= moments.start_of(at) + window.from
    invariant verdict.is_explained(shares, moments, moments.start_of(at))

    proof moments.has_span(at)  // Finishing this span explains all that's before the next.
    var now = span.first
    while now <= span.last and breaks.next_span(view, now) is some(broken) {
      invariant breaks.leaves_room(view, shares.left, now)
        and shares.right.last_start() <= now + window.from
      invariant verdict.is_explained(shares, moments, now)

      last = min(span.last, broken.last)  // The last moment that this break is the next one for.
      last_break = max(broken.first, last)
      closes = window.last(last, view.end)

      // A goal that comes at the very moment of a break is still in time.
      last_chance = if window.from == 0 { last_break } else { broken.first }
      proof break_serves(
        verdict,
        now,
        last,
        broken.first,
        min(last_break, closes - 1),
        min(last_chance, closes),
      )
      shares.left.add(broken.first, min(last_break, closes - 1))
      shares.right.add(now + window.from, min(last_chance, closes))
      now = last + 1
    }

    if now <= span.last {
      closes = window.last(span.last, view.end)
      proof window_is_empty(verdict, now, span.last)
      prove closes <= view.known by {
        if closes > view.known { formula.takes_knowledge(goal, view, :hopeful, closes) }
      }

      shares.right.add(now + window.from, closes)
    }
  }

  shares
}
