import ./sketches { Sketch, draw, score_at, settled }

type Short = Int where 0 <= it <= 12

// Tries every moment from `first` to `last` as the one at which the goal is reached.
fn plain_until(hold: Track, goal: Track, now: Int, first: Int, last: Int) -> Score {
  var best: Score = score.worst
  for arrival in first..=last {
    var attempt = score_at(goal, arrival)
    for moment in now..arrival { attempt = min(attempt, score_at(hold, moment)) }
    best = max(best, attempt)
  }

  best
}

test "sliding agrees with trying every moment" (
  a: Sketch,
  b: Sketch,
  from: Short,
  width: Short,
  reaches_end: Bool,
  end: Short,
) {
  (hold, goal) = (draw(a), draw(b))
  result = until(hold, Window { from, to: from + width, reaches_end }, goal, end)
  for now in 0..settled {
    last = max(now + from + width, if reaches_end { end } else { 0 })
    expect score_at(result, now) == plain_until(hold, goal, now, now + from, last)
  }
}

test "a window includes both of its ends, and nothing outside them" {
  spike_at_4 = draw([(4, -1), (1, 2), (1, -1)])
  result = until(Track.constant(score.best), Window { from: 1, to: 3 }, spike_at_4, 9)
  expect List.filled_by(6, now => score_at(result, now)) == [-1, 2, 2, 2, -1, -1]
}

test "the widest windows don't overflow" {
  var goal = Track.constant(-1)
  goal.set_from(track.forever, 2)
  window = Window { from: each(0, track.forever), to: track.forever }
  expect score_at(until(Track.constant(1), window, goal, track.forever), 0) == 1
}
