// Why sliding over pairs gives the same score as trying each millisecond.

part of sliding

// The score of `until` from the first moment of the window that's seen from `now`.
spec fn inside_at(hold: Track, window: Window, goal: Track, end: Int, now: Int) -> Int {
  until_at(hold, goal, now + window.from, now + window.from, window.closes(now, end))
}

// These two are the fields of the Stretch for the pairs first..next.
spec fn held_in(pairs: [Pair], first: Int, next: Int) -> Int {
  decreases max(next - first, 0)
  claim score.worst <= result <= score.best

  if not 0 <= first < next <= pairs.size { return score.best }
  min(pairs[first].left, held_in(pairs, first + 1, next))
}

spec fn reached_in(pairs: [Pair], first: Int, next: Int) -> Int {
  decreases max(next - first, 0)
  claim score.worst <= result <= score.best

  if not 0 <= first < next <= pairs.size { return score.worst }
  max(pairs[first].right, min(pairs[first].left, reached_in(pairs, first + 1, next)))
}

spec fn Stretch.sums_up(self, pairs: [Pair], first: Int, next: Int) -> Bool {
  @held == held_in(pairs, first, next) and @reached == reached_in(pairs, first, next)
}

spec fn is_stack(stack: [Stretch], pairs: [Pair], next: Int) -> Bool {
  every k in 0..stack.size { stack[k].sums_up(pairs, next - 1 - k, next) }
}

// `Stretch.then` joins two stretches, wherever the cut between them is.
proof fn stretches_join(pairs: [Pair], first: Int, middle: Int, next: Int) {
  require 0 <= first <= middle <= next <= pairs.size
  decreases middle - first
  claim held_in(pairs, first, next)
    == min(held_in(pairs, first, middle), held_in(pairs, middle, next))
  claim reached_in(pairs, first, next) == max(
    reached_in(pairs, first, middle),
    min(held_in(pairs, first, middle), reached_in(pairs, middle, next)),
  )

  if first < middle { stretches_join(pairs, first + 1, middle, next) }
}

// A pair counts the same however many of its milliseconds are in the window.
proof fn pairs_suffice(
  pairs: [Pair],
  hold: Track,
  goal: Track,
  first: Int,
  next: Int,
  now: Int,
  opens: Int,
  closes: Int,
) {
  require track.are_pairs_of(pairs, hold, goal), 0 <= opens <= now <= closes
  require track.covers(pairs, first, now), track.covers(pairs, next - 1, closes)
  decreases closes - now
  claim until_at(hold, goal, now, opens, closes) == reached_in(pairs, first, next)

  if now < closes {
    following = if track.covers(pairs, first, now + 1) { first } else { first + 1 }
    pairs_suffice(pairs, hold, goal, following, next, now + 1, opens, closes)
  }
}

// Before the window opens, all that matters is that the hold isn't broken.
proof fn splits_at_opening(
  hold: Track,
  goal: Track,
  truth: Track,
  breaks: Track,
  start: Int,
  now: Int,
  opens: Int,
  closes: Int,
) {
  require 0 <= start <= now <= opens <= closes
  require every at: Instant {
    truth.at(at.ms) == score.best and breaks.at(at.ms) == -1 - hold.at(at.ms)
  }

  decreases opens - now
  claim until_at(hold, goal, now, opens, closes) == min(
    -1 - until_at(truth, breaks, now, start, opens - 1),
    until_at(hold, goal, opens, opens, closes),
  )

  if now < opens {
    splits_at_opening(hold, goal, truth, breaks, start, now + 1, opens, closes)
  }
}
