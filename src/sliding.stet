// Evaluates `until` at every moment of a run, by sliding its window along the tracks. The work
// depends on how many steps the tracks have, and not on how wide the window is.

part proofs/sliding

import ./score { Score }
import ./track { Instant, Millis, Pair, Track }

// The moments from `from` to `to` milliseconds ahead, including both. A window that `reaches_end`
// also goes on to the end of the recording, if that's later.
pub data Window { from: Millis, to: Millis, reaches_end: Bool = false } where from <= to

// Returns the last moment in the window, as seen from `now`, in a recording that stops at `end`.
pub fn Window.last(self, now: Millis, end: Millis) -> Int {
  if @reaches_end { max(now + @to, end) } else { now + @to }
}

// The same moment, for proofs. They look further ahead than `last` can.
pub spec fn Window.closes(self, now: Int, end: Int) -> Int {
  if @reaches_end and now + @to < end { end } else { now + @to }
}

// The score of `until` at a moment, for a window from `first` to `last`. Either the goal is reached
// now, or the hold lasts for now and the same is asked a millisecond later.
pub spec fn until_at(hold: Track, goal: Track, now: Int, first: Int, last: Int) -> Int {
  decreases max(last + 1 - now, 0)
  claim score.worst <= result <= score.best

  if now > last { return score.worst }
  later = min(hold.at(now), until_at(hold, goal, now + 1, first, last))
  if now < first { later } else { max(goal.at(now), later) }
}

// Scores, for each moment, that `goal` holds somewhere in the window, and that `hold` holds from
// that moment until just before then.
pub fn until(hold: Track, window: Window, goal: Track, end: Millis) -> Track {
  claim every now: Instant {
    result.at(now.ms)
      == until_at(hold, goal, now.ms, now.ms + window.from, window.closes(now.ms, end))
  }

  inside = slide(hold, window, goal, end)
  if window.from == 0 { return inside }

  // It also takes that `hold` isn't broken before the window opens.
  (truth, breaks) = (Track.constant(score.best), track.opposite(hold))
  broken_early = slide(truth, Window { from: 0, to: window.from - 1 }, breaks, end)
  prove every now: Instant {
    until_at(hold, goal, now.ms, now.ms + window.from, window.closes(now.ms, end))
      == min(-1 - broken_early.at(now.ms), inside.at(now.ms))
  } by {
    splits_at_opening(
      hold,
      goal,
      truth,
      breaks,
      now.ms,
      now.ms,
      now.ms + window.from,
      window.closes(now.ms, end),
    )
  }

  track.opposite(track.higher(broken_early, track.opposite(inside)))
}

// What matters to `until` about a stretch of time: how well `hold` held all through it, and the
// score of `hold until goal` from its first moment, if the goal has to be reached inside it.
data Stretch { held: Score, reached: Score }

const empty = Stretch { held: score.best, reached: score.worst }

fn Stretch.of(pair: Pair) -> Stretch { Stretch { held: pair.left, reached: pair.right } }

fn Stretch.then(self, next: Stretch) -> Stretch {
  Stretch { held: min(@held, next.held), reached: max(@reached, min(@held, next.reached)) }
}

// Scores `until` from the window's first moment. The pairs in the window are first..next, and they
// form a queue that's kept as two stacks, so that each pair is handled at most twice.
fn slide(hold: Track, window: Window, goal: Track, end: Millis) -> Track {
  claim every at: Instant {
    result.at(at.ms) == inside_at(hold, window, goal, end, at.ms)
  }

  pairs = track.pair_up(hold, goal)
  var out = Track.constant(score.worst), now: Millis = 0, first = 0, middle = 0, next = 0
  var older = List<Stretch>()  // Item k covers the k + 1 pairs that come before `middle`.
  var newer = empty            // This covers middle..next.
  loop {
    decreases track.forever - now
    invariant 0 <= first < pairs.size and 0 <= middle <= next <= pairs.size
    invariant pairs[first].start <= now + window.from

    // No pair has come in before the window reached it.
    invariant next == 0 or pairs[next - 1].start <= window.closes(now, end)
    invariant newer.sums_up(pairs, middle, next)
    invariant middle - first <= older.size and is_stack(older, pairs, middle)
    invariant out.last_start() <= now  // The track is built from left to right.
    invariant every at: Instant {
      if at.ms < now { out.at(at.ms) == inside_at(hold, window, goal, end, at.ms) }
    }

    while first + 1 < pairs.size and pairs[first + 1].start <= now + window.from { first += 1 }
    while next < pairs.size and pairs[next].start <= window.last(now, end) {
      // `newer` keeps up with the pairs that come in.
      invariant 0 <= middle <= next <= pairs.size and newer.sums_up(pairs, middle, next)
      invariant next == 0 or pairs[next - 1].start <= window.closes(now, end)

      proof stretches_join(pairs, middle, next, next + 1)
      newer = newer.then(Stretch.of(pairs[next]))
      next += 1
    }

    prove first < next
    if first >= middle {
      restack(edit older, pairs, first, next)
      (middle, newer) = (next, empty)
    }

    proof stretches_join(pairs, first, middle, next)
    reached = older[middle - 1 - first].then(newer).reached
    prove reached == reached_in(pairs, first, next)  // The two stacks cover the window.
    prove every at: Instant {
      if track.covers(pairs, first, at.ms + window.from)
          and track.covers(pairs, next - 1, window.closes(at.ms, end)) {
        inside_at(hold, window, goal, end, at.ms) == reached
      }
    } by {
      pairs_suffice(
        pairs,
        hold,
        goal,
        first,
        next,
        at.ms + window.from,
        at.ms + window.from,
        window.closes(at.ms, end),
      )
    }

    out.set_from(now, reached)
    if first + 1 == pairs.size { return out }

    // Nothing changes until a pair leaves the window, or another one enters it.
    now = pairs[first + 1].start - window.from
    if next < pairs.size { now = min(now, pairs[next].start - window.to) }
  }
}

fn restack(edit stack: List<Stretch>, pairs: [Pair], first: Size, next: Size) {
  require first <= next <= pairs.size
  claim stack.size == next - first and is_stack(stack, pairs, next)

  stack.clear()
  var stretch = empty
  for at in reverse first..next {
    stretch = Stretch.of(pairs[at]).then(stretch)
    stack.push(stretch)
  }
}
