// A track is a score at every millisecond from the start of a run onward. It stores only the
// moments at which the score changes, so its size doesn't depend on how long the run took.

import ./score { Score }

// A number of milliseconds that's longer than any run, at some 30 million years. The limit keeps
// sums of times from overflowing.
pub const forever = 1_000_000_000_000_000_000

// A length of time, or a moment counted from a run's first sample.
pub type Millis = Int where 0 <= it <= forever

// A step lasts until the next one starts, and the last one never ends.
pub data Step { start: Millis, score: Score }

pub type Track { pub readonly steps: List<Step> } where steps.size > 0

pub fn Track.constant(score: Score) -> Track { Track { steps: [Step { start: 0, score }] } }

// Sets the score from `start` onward. Tracks are built from left to right.
pub inline fn Track.set_from(edit self, start: Millis, score: Score) {
  require @steps[@steps.size - 1].start <= start

  last = @steps.size - 1
  if @steps[last].start == start {
    @steps[last].score = score
  } else if @steps[last].score != score {
    @steps.push(Step { start, score })
  }
}

// Returns a copy whose score is `score` from `start` onward.
pub fn Track.replaced_from(self, start: Millis, score: Score) -> Track {
  var result = Track.constant(score)
  for step in @steps {
    if step.start >= start { break }
    result.set_from(step.start, step.score)
  }

  result.set_from(start, score)
  result
}

// Rounds each score as `score.coarse` does, which usually leaves far fewer steps.
pub fn Track.coarse(self, level: Score) -> Track {
  var result = Track.constant(score.worst)
  for step in @steps { result.set_from(step.start, score.coarse(step.score, level)) }
  result
}

pub fn opposite(take track: Track) -> Track {
  for edit step in track.steps { step.score = score.opposite(step.score) }
  track
}

// Returns the higher of two tracks at each moment.
pub fn higher(left: Track, right: Track) -> Track {
  var result = Track.constant(score.worst)
  for pair in pair_up(left, right) { result.set_from(pair.start, max(pair.left, pair.right)) }
  result
}

// A step of two tracks at once.
pub data Pair { start: Millis, left: Score, right: Score }

// Returns a pair for each moment at which either track has a step.
pub fn pair_up(left: Track, right: Track) -> List<Pair> {
  var pairs = List<Pair>(), i = 0, j = 0, start: Millis = 0
  loop {
    pairs.push(Pair { start, left: left.steps[i].score, right: right.steps[j].score })
    (left_change, right_change) = (left.next_start(i), right.next_start(j))
    next = min(left_change, right_change)
    if next > forever { return pairs }

    start = next
    if left_change == next { i += 1 }
    if right_change == next { j += 1 }
  }
}

// Returns when the step after this one starts, which is later than `forever` if there's none.
fn Track.next_start(self, step: Size) -> Int {
  if step + 1 < @steps.size { @steps[step + 1].start } else { forever + 1 }
}
