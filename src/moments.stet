// A set of milliseconds, kept as a list of spans.

import ./track { Millis }

// The moments from `first` to `last`, including both.
pub data Span { first: Millis, last: Millis } where first <= last

pub type Moments { pub readonly spans: List<Span> = [] }
  claim every j in 0..@spans.size {
    every i in 0..j { @spans[i].last < @spans[j].first }
  }

pub spec fn Moments.has(self, now: Int) -> Bool {
  opaque

  claim if result { 0 <= @start_of(0) <= now <= track.forever }

  any span in @spans { span.first <= now <= span.last }
}

pub spec fn Moments.are_from(self, start: Int) -> Bool {
  every now: Int { start <= now or not @has(now) }
}

pub spec fn Moments.last_start(self) -> Int {
  if @spans.size == 0 { 0 } else { @spans[@spans.size - 1].first }
}

// When a span starts. The one after the last starts after them all.
pub spec fn Moments.start_of(self, at: Int) -> Int {
  if 0 <= at < @spans.size { @spans[at].first } else { track.forever + 1 }
}

// From the start of one span to that of the next, the set has just the moments of the first.
pub proof fn Moments.has_span(self, at: Int) {
  require 0 <= at < @spans.size
  claim @spans[at].last < @start_of(at + 1)
  claim every now in @start_of(at)..@start_of(at + 1) { @has(now) == (now <= @spans[at].last) }
}

pub fn Moments.new() -> Moments {
  claim result.last_start() == 0
  claim every now: Int { not result.has(now) }

  Moments {}
}

pub fn Moments.just(moment: Millis) -> Moments {
  claim every now: Int { result.has(now) == (now == moment) }

  var moments = Moments.new()
  moments.add(moment, moment)
  moments
}

// Adds the moments from `first` to `last`, if there are any. A set is built from left to right.
pub fn Moments.add(edit self, first: Int, last: Int) {
  require last < first or (0 <= first and last <= track.forever)
  proved require last < first or @last_start() <= first
  claim @last_start() == (old self).last_start() or @last_start() == first <= last
  claim every now: Int { @has(now) == ((old self).has(now) or first <= now <= last) }

  if last < first { return }

  if edit @spans.last() is some(previous) and first <= previous.last + 1 {
    previous.last = max(previous.last, last)
  } else {
    @spans.push(Span { first, last })
  }
}
