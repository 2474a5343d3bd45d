// Evaluates `until` at every moment of a run, by sliding its window along the tracks. The work
// depends on how many steps the tracks have, and not on how wide the window is.

import ./score { Score }
import ./track { Millis, Pair, Track }

// The moments from `from` to `to` milliseconds ahead, including both. A window that `reaches_end`
// also goes on to the end of the recording, if that's later.
pub data Window { from: Millis, to: Millis, reaches_end: Bool = false } where from <= to

// Returns the last moment in the window, as seen from `now`, in a recording that stops at `end`.
pub fn Window.last(self, now: Millis, end: Millis) -> Int {
  if @reaches_end { max(now + @to, end) } else { now + @to }
}

// Scores, for each moment, that `goal` holds somewhere in the window, and that `hold` holds from
// that moment until just before then.
pub fn until(hold: Track, window: Window, goal: Track, end: Millis) -> Track {
  inside = slide(track.pair_up(hold, goal), window, end)
  if window.from == 0 { return inside }

  // It also takes that `hold` isn't broken before the window opens.
  breaks = track.pair_up(Track.constant(score.best), track.opposite(hold))
  broken_early = slide(breaks, Window { from: 0, to: window.from - 1 }, end)
  track.opposite(track.higher(broken_early, track.opposite(inside)))
}

// What matters to `until` about a stretch of time: how well `hold` held all through it, and the
// score of `hold until goal` from its first moment, if the goal has to be reached inside it.
data Stretch { held: Score, reached: Score }

const empty = Stretch { held: score.best, reached: score.worst }

fn Stretch.of(pair: Pair) -> Stretch { Stretch { held: pair.left, reached: pair.right } }

fn Stretch.then(self, next: Stretch) -> Stretch {
  Stretch { held: min(@held, next.held), reached: max(@reached, min(@held, next.reached)) }
}

// Scores `until` from the window's first moment. The pairs in the window are first..next, and they
// form a queue that's kept as two stacks, so that each pair is handled at most twice.
fn slide(pairs: [Pair], window: Window, end: Millis) -> Track {
  var result = Track.constant(score.worst), now: Millis = 0, first = 0, middle = 0, next = 0
  var older = List<Stretch>()  // Item k covers the k + 1 pairs that come before `middle`.
  var newer = empty            // This covers middle..next.
  loop {
    while first + 1 < pairs.size and pairs[first + 1].start <= now + window.from { first += 1 }
    while next < pairs.size and pairs[next].start <= window.last(now, end) {
      newer = newer.then(Stretch.of(pairs[next]))
      next += 1
    }

    if first >= middle {
      restack(edit older, pairs, first, next)
      (middle, newer) = (next, empty)
    }

    result.set_from(now, older[middle - 1 - first].then(newer).reached)
    if first + 1 == pairs.size { return result }

    // Nothing changes until a pair leaves the window, or another one enters it.
    now = pairs[first + 1].start - window.from
    if next < pairs.size { now = min(now, pairs[next].start - window.to) }
  }
}

fn restack(edit stack: List<Stretch>, pairs: [Pair], first: Size, next: Size) {
  stack.clear()
  var stretch = empty
  for at in reverse first..next {
    stretch = Stretch.of(pairs[at]).then(stretch)
    stack.push(stretch)
  }
}
