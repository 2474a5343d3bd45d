// Small tracks for tests.

import ./score { Score }
import ./track { Track }

pub type SmallScore = Int where -3 <= it <= 2
pub type Length = Int where 1 <= it <= 4

// How long each step lasts, and its score.
pub type Sketch = List<(Length, SmallScore)> where it.size <= 8

// Every sketch has settled on its last score by this moment.
pub const settled = 32

pub fn draw(sketch: Sketch) -> Track {
  var result = Track.constant(0), start = 0
  for (length, score) in sketch {
    result.set_from(start, score)
    start += length
  }

  result
}

// Scores 2, then 1 from 3 ms, and then -2 from 6 ms. So it's met until 6 ms.
pub fn falling_track() -> Track { draw([(3, 2), (3, 1), (1, -2)]) }

pub fn score_at(track: Track, moment: Int) -> Score {
  step = track.steps.last_where(step => step.start <= moment) else panic("a track starts at 0")
  step.score
}
