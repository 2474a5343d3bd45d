// Searches a track for the next moment that scores high enough. The answer may be an hour away for
// each of a thousand events, so the search skips any block of steps whose highest score is too low.

import ./score { Score }
import ./track { Instant, Track }

const block_size = 1024

pub type Peaks { pub readonly scores: Track, highest: List<Score> }
  claim every i in 0..@scores.steps.size {
    i / block_size < @highest.size and @scores.steps[i].score <= @highest[i / block_size]
  }

pub fn Peaks.of(take scores: Track) -> Peaks {
  claim identical(result.scores, old scores)

  var highest: List<Score> = List.filled(scores.steps.size / block_size + 1, score.worst)
  for at, step in scores.steps {
    highest[at / block_size] = max(highest[at / block_size], step.score)
  }

  Peaks { scores, highest }
}

// Returns the first moment from `start` onward at which the score is at least `level`.
pub fn Peaks.first_reaching(self, level: Score, start: Int) -> Int? {
  proved require start >= 0
  claim if result is some(first) { start <= first and @scores.at(first) >= level }
  claim every now: Instant {
    if start <= now.ms and @scores.at(now.ms) >= level { result is some(first) and first <= now.ms }
  }

  step = try @first_step(level, @scores.step_at(start))
  max(@scores.steps[step].start, start)
}

fn Peaks.first_step(self, level: Score, from: Size) -> Size? {
  claim if result is some(first) {
    from <= first < @scores.steps.size and @scores.steps[first].score >= level
  }

  claim every i in from..(result else @scores.steps.size) { @scores.steps[i].score < level }

  steps = @scores.steps
  var at: Int = from
  while at < steps.size {
    decreases steps.size - at
    invariant from <= at and every i in from..min(at, steps.size) { steps[i].score < level }

    if steps[at].score >= level { return at }
    block = at / block_size
    at = if @highest[block] < level { (block + 1) * block_size } else { at + 1 }
  }

  none
}
