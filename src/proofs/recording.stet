// Why a longer recording has the same tracks as a shorter one, wherever both have them.

part of recording

pub spec fn Samples.is_start_of(self, longer: Samples) -> Bool {
  @times.is_prefix_of(longer.times)
    and @columns.size == longer.columns.size
    and every i in 0..@columns.size { starts(@columns[i], longer.columns[i]) }
}

// Returns the last of the first `count` samples that had been taken by a moment.
pub spec fn latest(times: [Int], count: Int, now: Int) -> Int {
  require 0 < count <= times.size, now >= 0
  claim 0 <= result < count and times[result] <= times[0] + now
  claim result + 1 == count or times[0] + now < times[result + 1]

  if times[count - 1] <= times[0] + now { count - 1 } else { latest(times, count - 1, now) }
}

pub proof fn tracks_agree(
  early: Samples,
  late: Samples,
  wanted: Condition,
  a: Track,
  b: Track,
  now: Int,
) {
  require early.times.size > 0, early.is_start_of(late)
  require early.is_track_of(wanted, a), late.is_track_of(wanted, b)
  require 0 <= now <= early.times[early.times.size - 1] - early.times[0]
  claim a.at(now) == b.at(now)

  spec instant = Instant { ms: now }
  spec sample = latest(early.times, early.times.size, now)
  prove early.is_in_force(sample, instant.ms) and late.is_in_force(sample, instant.ms)
}

pub spec fn Samples.is_rest_of(self, whole: Samples, first: Size) -> Bool {
  first < whole.times.size
    and @times == whole.times[first..]
    and @columns.size == whole.columns.size
    and every i in 0..@columns.size { ends(@columns[i], whole.columns[i], first) }
}

pub proof fn cut_tracks_agree(
  rest: Samples,
  whole: Samples,
  first: Size,
  wanted: Condition,
  a: Track,
  b: Track,
  now: Int,
) {
  require rest.is_rest_of(whole, first), now >= 0
  require rest.is_track_of(wanted, a), whole.is_track_of(wanted, b)
  claim a.at(now) == b.at(now + whole.moment(first))

  spec instant = Instant { ms: now }
  spec shifted = Instant { ms: now + whole.moment(first) }
  spec sample = latest(rest.times, rest.times.size, now)
  prove rest.is_in_force(sample, instant.ms) and whole.is_in_force(first + sample, shifted.ms)
}
