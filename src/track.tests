import ./sketches { Sketch, draw, score_at, settled }

test "a track stores only its changes" {
  track = draw([(2, 1), (3, 1), (1, -2), (1, -2)])
  expect track.steps == [Step { start: 0, score: 1 }, Step { start: 5, score: -2 }]
}

test "tracks are combined moment by moment" (a: Sketch, b: Sketch) {
  (left, right) = (draw(a), draw(b))
  for moment in 0..settled {
    expect score_at(opposite(left), moment) == -1 - score_at(left, moment)
    expect score_at(higher(left, right), moment)
      == max(score_at(left, moment), score_at(right, moment))
  }
}

test "replacing the ends of a track keeps what's between them" (sketch: Sketch) {
  track = draw(sketch)
  for last in 0..settled {
    for first in 0..=last {
      kept = track.between(first, last, 9)
      for moment in 0..=settled {
        expect score_at(kept, moment)
          == if first <= moment <= last { score_at(track, moment) } else { 9 }
      }
    }
  }
}

test "a coarse track changes only where its verdict does" {
  expect draw([(1, 2), (1, 0), (1, -1), (1, -3)]).coarse(score.verdict_only).steps
    == [Step { start: 0, score: score.best }, Step { start: 2, score: score.worst }]
}

test "a coarse track keeps one margin exactly, and treats the two verdicts alike" {
  expect draw([(1, 2), (1, 1), (1, 0), (1, -1), (1, -2), (1, -3)])
      .coarse(1).steps
      .map(step => step.score)
    == [score.best, 1, 0, -1, -2, score.worst]
}
