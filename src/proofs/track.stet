// Lemmas about tracks.

part of track

// A step gives the score until the next one starts.
proof fn step_lasts(track: Track, at: Int) {
  require 0 <= at < track.steps.size
  claim every now: Instant {
    if track.steps[at].start <= now.ms
        and (at + 1 == track.steps.size or now.ms < track.steps[at + 1].start) {
      track.at(now.ms) == track.steps[at].score
    }
  } by {
    last_started(track.steps, at, now.ms)
  }
}

proof fn last_started(steps: [Step], at: Int, now: Int) {
  require 0 <= at < steps.size, steps[at].start <= now
  require every later in at + 1..steps.size { now < steps[later].start }
  claim score_in(steps, now) == steps[at].score

  if at + 1 < steps.size { last_started(steps[..steps.size - 1], at, now) }
}

proof fn mirrors(a: [Step], b: [Step], now: Int) {
  require a.size == b.size, a.size > 0, a[0].start <= now
  require every i in 0..a.size { a[i].start == b[i].start and a[i].score == -1 - b[i].score }
  claim score_in(a, now) == -1 - score_in(b, now)

  if a.size > 1 { mirrors(a[..a.size - 1], b[..b.size - 1], now) }
}
