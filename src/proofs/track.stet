// Lemmas about tracks.

part of track

// A step gives the score until the next one starts.
pub proof fn step_lasts(track: Track, at: Int) {
  require 0 <= at < track.steps.size
  claim every now: Instant {
    if track.steps[at].start <= now.ms
        and (at + 1 == track.steps.size or now.ms < track.steps[at + 1].start) {
      track.at(now.ms) == track.steps[at].score
    }
  }
}

proof fn mirrors(a: [Step], b: [Step], now: Int) {
  require a.size == b.size, a.size > 0, a[0].start <= now
  require every i in 0..a.size { a[i].start == b[i].start and a[i].score == -1 - b[i].score }
  claim score_in(a, now) == -1 - score_in(b, now)

  if a.size > 1 { mirrors(a[..a.size - 1], b[..b.size - 1], now) }
}
