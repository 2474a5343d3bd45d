// A set of milliseconds, kept as a list of spans.

import ./score { Score }
import ./track { Millis, Track }

// The moments from `first` to `last`, including both.
pub data Span { first: Millis, last: Millis } where first <= last

pub type Moments { pub readonly spans: List<Span> = [] }
  claim every j in 0..@spans.size {
    every i in 0..j { @spans[i].last < @spans[j].first }
  }

pub spec fn Moments.has(self, now: Int) -> Bool {
  opaque

  claim if result { 0 <= @start_of(0) <= now <= track.forever }

  any span in @spans { span.first <= now <= span.last }
}

pub spec fn Moments.last_start(self) -> Int {
  if @spans.size == 0 { 0 } else { @spans[@spans.size - 1].first }
}

// When a span starts. The one after the last starts after them all.
pub spec fn Moments.start_of(self, at: Int) -> Int {
  if 0 <= at < @spans.size { @spans[at].first } else { track.forever + 1 }
}

// From the start of one span to that of the next, the set has just the moments of the first.
pub proof fn Moments.has_span(self, at: Int) {
  require 0 <= at < @spans.size
  claim @spans[at].last < @start_of(at + 1)
  claim every now in @start_of(at)..@start_of(at + 1) { @has(now) == (now <= @spans[at].last) }
}

// Whether any moment of another set, from `now` on, could still be added to this one.
pub spec fn Moments.has_room_for(self, other: Moments, now: Int) -> Bool {
  every later in now..=track.forever {
    if other.has(later) { @last_start() <= later }
  }
}

pub fn Moments.new() -> Moments {
  claim result.last_start() == 0
  claim every now: Int { not result.has(now) }

  Moments {}
}

// Returns the moments at which a track has this score.
pub fn Moments.scoring(scores: Track, wanted: Score) -> Moments {
  claim every now in 0..=track.forever { result.has(now) == (scores.at(now) == wanted) }

  steps = scores.steps
  var moments = Moments.new()
  for at, step in steps {
    spec next = if at < steps.size { steps[at].start } else { track.forever + 1 }

    invariant moments.last_start() <= next
    invariant every now in 0..=track.forever {
      moments.has(now) == (now < next and scores.at(now) == wanted)
    }

    last = if at + 1 < steps.size { steps[at + 1].start - 1 } else { track.forever }
    if step.score == wanted { moments.add(step.start, last) }
  }

  moments
}

// Adds the moments from `first` to `last`, if there are any. A set is built from left to right.
pub fn Moments.add(edit self, first: Int, last: Int) {
  require last < first or (0 <= first and last <= track.forever)
  proved require last < first or @last_start() <= first
  claim @last_start() == (old self).last_start() or @last_start() == first <= last
  claim every now: Int { @has(now) == ((old self).has(now) or first <= now <= last) }

  if last < first { return }

  if edit @spans.last() is some(previous) and first <= previous.last + 1 {
    previous.last = max(previous.last, last)
  } else {
    @spans.push(Span { first, last })
  }
}

// Returns the first span that isn't over by `now`, without any part of it that is.
pub fn Moments.next_span(self, now: Int) -> Span? {
  claim if result is none {
    every later: Int { later < now or not @has(later) }
  }

  claim if result is some(span) {
    now <= span.first and every later in now..=span.last { @has(later) == (later >= span.first) }
  }

  span = try @spans.get(@spans.partition_point(span => span.last < now))
  Span { first: max(span.first, now), last: span.last }
}
