// A track is a score at every millisecond from the start of a run onward. It stores only the
// moments at which the score changes, so its size doesn't depend on how long the run took.

part proofs/track

import ./score { Score }

// A number of milliseconds that's longer than any run, at some 30 million years. The limit keeps
// sums of times from overflowing.
pub const forever = 1_000_000_000_000_000_000

// A length of time, or a moment counted from a run's first sample.
pub type Millis = Int where 0 <= it <= forever

// A step lasts until the next one starts, and the last one never ends.
pub data Step { start: Millis, score: Score }

pub type Track { pub readonly steps: List<Step> } where steps.size > 0
  claim @steps[0].start == 0
  claim every j in 0..@steps.size {
    every i in 0..j { @steps[i].start < @steps[j].start }
  }

// Any moment from the start of a run onward. Nested windows can look further ahead than an Int
// goes.
pub spec data Instant { ms: Int } where ms >= 0

pub spec fn Track.at(self, now: Int) -> Int { score_in(@steps, now) }

spec fn score_in(steps: [Step], now: Int) -> Int {
  claim score.worst <= result <= score.best

  last = steps.last() else return score.worst
  if last.start <= now { last.score } else { score_in(steps[..steps.size - 1], now) }
}

pub spec fn Track.last_start(self) -> Int { @steps[@steps.size - 1].start }

pub fn Track.constant(score: Score) -> Track {
  claim result.last_start() == 0
  claim every now: Instant { result.at(now.ms) == score }

  Track { steps: [Step { start: 0, score }] }
}

// Returns the score at a moment.
pub fn Track.score_at(self, now: Millis) -> Score {
  claim result == @at(now)

  @steps[@step_at(now)].score
}

// Returns the position of the step that's in force at a moment.
pub fn Track.step_at(self, now: Int) -> Size {
  require now >= 0
  claim result < @steps.size and @steps[result].start <= now
  claim result + 1 == @steps.size or now < @steps[result + 1].start

  @steps.partition_point(step => step.start <= now) - 1
}

// Sets the score from `start` onward. Tracks are built from left to right.
pub inline fn Track.set_from(edit self, start: Millis, score: Score) {
  require @steps[@steps.size - 1].start <= start
  claim @last_start() <= start
  claim every now: Instant {
    @at(now.ms) == if now.ms < start { (old self).at(now.ms) } else { score }
  }

  last = @steps.size - 1
  if @steps[last].start == start {
    @steps[last].score = score
  } else if @steps[last].score != score {
    @steps.push(Step { start, score })
  }
}

// Returns a copy of the moments from `first` to `last`, whose score is `outside` at any other. The
// work depends only on how many steps it keeps.
pub fn Track.between(self, first: Millis, last: Millis, outside: Score) -> Track {
  require first <= last < forever
  claim every now: Instant {
    result.at(now.ms) == if first <= now.ms <= last { @at(now.ms) } else { outside }
  }

  var out = Track.constant(outside)
  for i in @step_at(first)..@steps.size {
    invariant out.last_start() <= last
      and (i == @steps.size or out.last_start() <= max(@steps[i].start, first))
    invariant every now: Instant {
      if now.ms < first or i == @steps.size or now.ms < @steps[i].start {
        out.at(now.ms) == if now.ms < first { outside } else { @at(now.ms) }
      }
    }

    step = @steps[i]
    if step.start > last { break }
    proof step_lasts(self, i)
    out.set_from(max(step.start, first), step.score)
  }

  out.set_from(last + 1, outside)
  out
}

// Rounds each score as `score.coarse` does, which usually leaves far fewer steps.
pub fn Track.coarse(self, level: Score) -> Track {
  claim every now: Instant { result.at(now.ms) == score.coarse(Score(@at(now.ms)), level) }

  var out = Track.constant(score.worst)
  for i, step in @steps {
    invariant every now: Instant {
      if i == @steps.size or now.ms < @steps[i].start {
        out.at(now.ms) == score.coarse(Score(@at(now.ms)), level)
      }
    }

    proof step_lasts(self, i)
    out.set_from(step.start, score.coarse(step.score, level))
  }

  out
}

pub fn opposite(take track: Track) -> Track {
  claim every now: Instant { result.at(now.ms) == -1 - (old track).at(now.ms) }

  for edit step in track.steps { step.score = score.opposite(step.score) }
  prove every now: Instant { track.at(now.ms) == -1 - (old track).at(now.ms) } by {
    mirrors(track.steps, (old track).steps, now.ms)
  }

  track
}

// Returns the higher of two tracks at each moment.
pub fn higher(left: Track, right: Track) -> Track {
  claim every now: Instant { result.at(now.ms) == max(left.at(now.ms), right.at(now.ms)) }

  pairs = pair_up(left, right)
  var out = Track.constant(score.worst)
  for i, pair in pairs {
    invariant every now: Instant {
      if i == pairs.size or now.ms < pairs[i].start {
        out.at(now.ms) == max(left.at(now.ms), right.at(now.ms))
      }
    }

    out.set_from(pair.start, max(pair.left, pair.right))
  }

  out
}

// A step of two tracks at once.
pub data Pair { start: Millis, left: Score, right: Score }

// Whether this is the pair that's in force at a moment.
pub spec fn covers(pairs: [Pair], at: Int, now: Int) -> Bool {
  0 <= at < pairs.size
    and pairs[at].start <= now
    and (at + 1 == pairs.size or now < pairs[at + 1].start)
}

pub spec fn are_pairs_of(pairs: [Pair], left: Track, right: Track) -> Bool {
  pairs.size > 0
    and pairs[0].start == 0
    and (every j in 0..pairs.size {
      every i in 0..j { pairs[i].start < pairs[j].start }
    })
    and every at in 0..pairs.size {
      every now: Instant {
        if covers(pairs, at, now.ms) {
          pairs[at].left == left.at(now.ms) and pairs[at].right == right.at(now.ms)
        }
      }
    }
}

// Returns a pair for each moment at which either track has a step.
pub fn pair_up(left: Track, right: Track) -> List<Pair> {
  claim are_pairs_of(result, left, right)

  var pairs = List<Pair>(), i = 0, j = 0, start: Millis = 0
  loop {
    invariant 0 <= i < left.steps.size and left.steps[i].start <= start < left.next_start(i)
    invariant 0 <= j < right.steps.size and right.steps[j].start <= start < right.next_start(j)
    invariant every b in 0..pairs.size {
      pairs[b].start < start and every a in 0..b { pairs[a].start < pairs[b].start }
    }

    invariant every at in 0..pairs.size {
      every now: Instant {
        if now.ms < start and covers(pairs, at, now.ms) {
          pairs[at].left == left.at(now.ms) and pairs[at].right == right.at(now.ms)
        }
      }
    }

    pairs.push(Pair { start, left: left.steps[i].score, right: right.steps[j].score })
    (left_change, right_change) = (left.next_start(i), right.next_start(j))
    next = min(left_change, right_change)
    if next > forever { return pairs }

    start = next
    if left_change == next { i += 1 }
    if right_change == next { j += 1 }
  }
}

// Returns when the step after this one starts, which is later than `forever` if there's none.
pub fn Track.next_start(self, step: Size) -> Int {
  if step + 1 < @steps.size { @steps[step + 1].start } else { forever + 1 }
}
