// Why the moments that are picked for each side of an `until` are enough, and are true.

part of facts

spec fn certain(view: View) -> Standard { Standard { view, level: 0 } }

// Whether these moments are in a view, and a part is certain of this verdict at each.
spec fn is_certain_at(view: View, part: Formula, is_met: Bool, moments: Moments) -> Bool {
  moments.are_from(view.start) and certain(view).accepts_all(part, is_met, moments)
}

// Whether a list of facts has lost nothing, and now forces a part's verdict at these moments, in
// any run that has this end.
spec fn is_added(
  before: [Fact],
  after: [Fact],
  part: Formula,
  is_met: Bool,
  moments: Moments,
  end: Int,
) -> Bool {
  every standard: Standard {
    if standard.view.end == end and standard.bears_out(after) {
      standard.bears_out(before) and standard.accepts_all(part, is_met, moments)
    }
  }
}

// Whether each side of a part is certain at its share of the moments, and that's enough for the
// part's own verdict, in any run that's as long.
spec fn are_shares(
  view: View,
  part: Formula,
  left: Formula,
  right: Formula,
  is_met: Bool,
  moments: Moments,
  left_share: Moments,
  right_share: Moments,
) -> Bool {
  is_certain_at(view, left, is_met, left_share)
    and is_certain_at(view, right, is_met, right_share)
    and every standard: Standard {
      if standard.view.end == view.end
          and standard.accepts_all(left, is_met, left_share)
          and standard.accepts_all(right, is_met, right_share) {
        standard.accepts_all(part, is_met, moments)
      }
    }
}

spec fn Batch.is_ready(self) -> Bool {
  @timeline.is_ready() and every view in @views { @timeline.covers(view) }
}

spec fn Batch.are_certain(self, part: Formula, is_met: Bool, moments: [Moments]) -> Bool {
  moments.size == @views.size
    and every i in 0..@views.size { is_certain_at(@views[i], part, is_met, moments[i]) }
}

spec fn Batch.are_true(self, found: [List<Fact>]) -> Bool {
  found.size == @views.size and every i in 0..@views.size { certain(@views[i]).bears_out(found[i]) }
}

// Whether these are the shares of the first `count` views.
spec fn Batch.are_shared(
  self,
  shares: BatchShares,
  part: Formula,
  left: Formula,
  right: Formula,
  is_met: Bool,
  moments: [Moments],
  count: Int,
) -> Bool {
  shares.left.size == shares.right.size == count
    and count <= @views.size == moments.size
    and every i in 0..count {
      are_shares(@views[i], part, left, right, is_met, moments[i], shares.left[i], shares.right[i])
    }
}

spec fn Standard.question(self, now: Int) -> Question {
  Question { view: @view, outlook: :gloomy, now, level: @level }
}

// An `until` is met if there's a goal in its window, and the hold lasts until then.
proof fn is_reached(standard: Standard, hold: Formula, window: Window, goal: Formula, now: Int) {
  claim standard.accepts(:until(hold, window, goal), true, now)
    == any arrival in now + window.from..=window.closes(now, standard.view.end) {
      standard.accepts(goal, true, arrival) and standard.accepts_span(hold, true, now, arrival - 1)
    }

  formula.until_means_arriving(standard.question(now), hold, window, goal)
}

// An `until` is missed if each moment in its window has no goal, or comes after a break.
proof fn is_missed(standard: Standard, hold: Formula, window: Window, goal: Formula, now: Int) {
  claim standard.accepts(:until(hold, window, goal), false, now)
    == every arrival in now + window.from..=window.closes(now, standard.view.end) {
      standard.accepts(goal, false, arrival)
        or any moment in now..arrival { standard.accepts(hold, false, moment) }
    }

  formula.until_means_arriving(standard.question(now).opposite(), hold, window, goal)
}

// Whether the moments before `now` have been shared out, by whether they're covered.
spec fn shares_split(
  shares: Shares,
  moments: Moments,
  covered: Certainty,
  view: View,
  now: Int,
) -> Bool {
  every earlier: Int {
    shares.left.has(earlier)
        == (earlier < now and moments.has(earlier) and covered.has(view, earlier))
      and shares.right.has(earlier)
        == (earlier < now and moments.has(earlier) and not covered.has(view, earlier))
  }
}

// A verdict on an `until` that has to be explained.
spec data UntilVerdict { hold: Formula, window: Window, goal: Formula, is_met: Bool, view: View }

spec fn UntilVerdict.part(self) -> Formula { :until(@hold, @window, @goal) }

spec fn UntilVerdict.is_certain_at(self, moments: Moments) -> Bool {
  formula.is_well_formed(@part(), @view.tracks.size)
    and is_certain_at(@view, @part(), @is_met, moments)
}

spec fn UntilVerdict.accepts_shares(self, standard: Standard, shares: Shares) -> Bool {
  standard.accepts_all(@hold, @is_met, shares.left)
    and standard.accepts_all(@goal, @is_met, shares.right)
}

// Whether each side is certain at its share of the moments, and that's enough for the verdict at
// the moments before `now`, in any run that's as long.
spec fn UntilVerdict.is_explained(self, shares: Shares, moments: Moments, now: Int) -> Bool {
  shares.left.are_from(@view.start)
    and shares.right.are_from(@view.start)
    and @accepts_shares(certain(@view), shares)
    and every standard: Standard {
      if standard.view.end == @view.end and @accepts_shares(standard, shares) {
        every earlier: Int {
          if earlier < now and moments.has(earlier) { standard.accepts(@part(), @is_met, earlier) }
        }
      }
    }
}

// The same, for one span of moments, and one span for each side.
spec fn UntilVerdict.is_served(
  self,
  first: Int,
  last: Int,
  hold_first: Int,
  hold_last: Int,
  goal_first: Int,
  goal_last: Int,
) -> Bool {
  certain(@view).accepts_span(@hold, @is_met, hold_first, hold_last)
    and certain(@view).accepts_span(@goal, @is_met, goal_first, goal_last)
    and every standard: Standard {
      if standard.view.end == @view.end
          and standard.accepts_span(@hold, @is_met, hold_first, hold_last)
          and standard.accepts_span(@goal, @is_met, goal_first, goal_last) {
        standard.accepts_span(@part(), @is_met, first, last)
      }
    }
}

// The first goal from `first` on serves each moment up to `last`.
proof fn goal_serves(
  verdict: UntilVerdict,
  first: Int,
  last: Int,
  arrival: Int,
  last_arrival: Int,
  held_until: Int,
) {
  spec (hold, window, goal) = (verdict.hold, verdict.window, verdict.goal)
  spec own = certain(verdict.view)

  require verdict.is_met, first <= last, own.accepts_span(verdict.part(), true, first, last)
  require first + window.from <= arrival, last_arrival == max(arrival, last + window.from)
  require held_until == if window.from == 0 { arrival } else { last_arrival }
  require every now in first + window.from..=last_arrival {
    own.accepts(goal, true, now) == (now >= arrival)
  }

  claim verdict.is_served(first, last, first, held_until - 1, arrival, last_arrival)

  prove arrival <= window.closes(first, own.view.end) by {
    is_reached(own, hold, window, goal, first)
  }

  prove every now in first..held_until { own.accepts(hold, true, now) } by {
    is_reached(own, hold, window, goal, min(now, last))
  }

  prove every standard: Standard {
    every now in first..=last {
      if standard.view.end == own.view.end
          and standard.accepts_span(hold, true, first, held_until - 1)
          and standard.accepts_span(goal, true, arrival, last_arrival) {
        standard.accepts(verdict.part(), true, now)
      }
    }
  } by {
    // This is when the goal is reached, as seen from `now`.
    spec reached = max(arrival, now + window.from)
    prove standard.accepts(goal, true, reached)
    is_reached(standard, hold, window, goal, now)
  }
}

// The first break from `first` on serves each moment up to `last`.
proof fn break_serves(
  verdict: UntilVerdict,
  first: Int,
  last: Int,
  broken: Int,
  last_break: Int,
  last_chance: Int,
) {
  spec (hold, window, goal) = (verdict.hold, verdict.window, verdict.goal)
  spec own = certain(verdict.view)
  spec closes = window.closes(last, own.view.end)

  require not verdict.is_met, first <= last, own.accepts_span(verdict.part(), false, first, last)
  require first <= broken, last_break == min(max(broken, last), closes - 1)
  require last_chance == min(if window.from == 0 { max(broken, last) } else { broken }, closes)
  require every now in first..=max(broken, last) {
    own.accepts(hold, false, now) == (now >= broken)
  }

  claim verdict.is_served(first, last, broken, last_break, first + window.from, last_chance)

  prove every now in first + window.from..=last_chance { own.accepts(goal, false, now) } by {
    spec start = min(now - window.from, last)
    prove own.accepts(verdict.part(), false, start)
    is_missed(own, hold, window, goal, start)
  }

  prove every standard: Standard {
    every now in first..=last {
      if standard.view.end == own.view.end
          and standard.accepts_span(hold, false, broken, last_break)
          and standard.accepts_span(goal, false, first + window.from, last_chance) {
        standard.accepts(verdict.part(), false, now)
      }
    }
  } by {
    is_missed(standard, hold, window, goal, now)
  }
}

// With no break to come, there's no goal in any of the windows from `first` to `last`.
proof fn window_is_empty(verdict: UntilVerdict, first: Int, last: Int) {
  spec (hold, window, goal) = (verdict.hold, verdict.window, verdict.goal)
  spec own = certain(verdict.view)
  spec closes = window.closes(last, own.view.end)

  require not verdict.is_met, first <= last, own.accepts_span(verdict.part(), false, first, last)
  require every now in first..closes { not own.accepts(hold, false, now) }

  claim verdict.is_served(first, last, 0, -1, first + window.from, closes)

  prove every now in first + window.from..=closes { own.accepts(goal, false, now) } by {
    spec start = min(now - window.from, last)
    prove own.accepts(verdict.part(), false, start)
    is_missed(own, hold, window, goal, start)
  }

  prove every standard: Standard {
    every now in first..=last {
      if standard.view.end == own.view.end
          and standard.accepts_span(goal, false, first + window.from, closes) {
        standard.accepts(verdict.part(), false, now)
      }
    }
  } by {
    is_missed(standard, hold, window, goal, now)
  }
}
