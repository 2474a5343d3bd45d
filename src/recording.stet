// Checks a recorded run, and turns its samples into tracks.

part proofs/recording

import ./condition { Condition, Operand }
import ./order { is_rising }
import ./score { Score }
import ./track { Instant, Millis, Track }

// A signal has a value for each of the recording's times.
pub data Signal { name: Text, values: List<F64> }

// A recorded run. Its times have to increase, and may start anywhere. Each value lasts until the
// next sample, and the recording ends at its last one.
pub data Recording { times_ms: List<Int>, signals: List<Signal> }

// Why a recording can't be scored. Samples are counted from 0.
pub type BadRecording =
  | out_of_order(sample: Size)
  | too_long
  | missing_signal(Text)
  | repeated_signal(Text)
  | wrong_length(Text)
  | not_a_number(signal: Text, sample: Size)

BadRecording is Shown {
  fn text(self) -> Text {
    match self {
      :out_of_order(sample) => "sample {sample} isn't later than the one before it"
      :too_long => "a recording has to last less than {track.forever}ms"
      :missing_signal(name) => "the recording has no signal named {name}"
      :repeated_signal(name) => "the recording has more than one signal named {name}"
      :wrong_length(name) => "{name} doesn't have one value for each time"
      :not_a_number(name, sample) => "{name} is NaN at sample {sample}"
    }
  }
}

// Whether a recording can be scored against a requirement that names these signals.
pub spec fn Recording.is_readable(self, names: [Text]) -> Bool {
  are_in_order(@times_ms) and every name in names { @has_column(name) }
}

spec fn are_in_order(times: [Int]) -> Bool {
  is_rising(times) and (times.size == 0 or times[times.size - 1] - times[0] < track.forever)
}

spec fn Recording.has_column(self, name: Str) -> Bool {
  @signals.count(signal => signal.name == name) == 1 and every signal in @signals {
    if signal.name == name {
      signal.values.size == @times_ms.size and every value in signal.values { not value.is_nan() }
    }
  }
}

pub spec fn Recording.is_column(self, name: Str, values: [F64]) -> Bool {
  (any signal in @signals { signal.name == name }) and every signal in @signals {
    if signal.name == name { identical(signal.values, values) }
  }
}

// Whether `longer` is this recording with more samples after it.
pub spec fn Recording.is_start_of(self, longer: Recording) -> Bool {
  @times_ms.is_prefix_of(longer.times_ms)
    and @signals.size == longer.signals.size
    and every i in 0..@signals.size {
      @signals[i].name == longer.signals[i].name
        and starts(@signals[i].values, longer.signals[i].values)
    }
}

// Whether this is what's left of `whole`, once it's cut to begin at the sample `first`.
pub spec fn Recording.is_rest_of(self, whole: Recording, first: Size) -> Bool {
  first <= whole.times_ms.size
    and @times_ms == whole.times_ms[first..]
    and @signals.size == whole.signals.size
    and every i in 0..@signals.size {
      @signals[i].name == whole.signals[i].name
        and ends(@signals[i].values, whole.signals[i].values, first)
    }
}

pub spec fn ends(values: [F64], whole: [F64], first: Int) -> Bool {
  0 <= first
    and first + values.size == whole.size
    and every i in 0..values.size { identical(values[i], whole[first + i]) }
}

pub spec fn starts(values: [F64], longer: [F64]) -> Bool {
  values.size <= longer.size and every i in 0..values.size { identical(values[i], longer[i]) }
}

// The part of a recording that a requirement reads, once it has been checked.
pub type Samples { pub readonly times: [Int], pub readonly columns: List<[F64]> }
  claim are_in_order(@times)
  claim every column in @columns { column.size == @times.size }
  claim every column in @columns {
    every value in column { not value.is_nan() }
  }

// Makes a column of each signal that's named. The other signals aren't looked at.
pub fn Samples.of(recording: Recording, names: [Text]) -> Samples fails BadRecording {
  claim succeeds == recording.is_readable(names)
  claim if succeeds {
    result.times == recording.times_ms and result.columns.size == names.size
  }

  claim if succeeds {
    every i in 0..names.size { recording.is_column(names[i], result.columns[i]) }
  }

  times = recording.times_ms[..]
  for sample in 1..times.size {
    if times[sample] <= times[sample - 1] { fail :out_of_order(sample) }
  }

  if times.size > 0 and i128(times[times.size - 1]) - times[0] >= track.forever { fail :too_long }

  var columns = List<[F64]>()
  for at, name in names {
    invariant columns.size == at

    columns.push(find_column(recording, name))
  }

  Samples { times, columns }
}

fn find_column(recording: Recording, name: Str) -> [F64] fails BadRecording {
  from recording
  claim succeeds == recording.has_column(name)
  claim if succeeds { recording.is_column(name, result) }

  at = recording.signals.find_where(signal => signal.name == name) else fail :missing_signal(name)
  if recording.signals[at + 1..].any(signal => signal.name == name) { fail :repeated_signal(name) }

  values = recording.signals[at].values[..]
  if values.size != recording.times_ms.size { fail :wrong_length(name) }
  if values.find_where(value => value.is_nan()) is some(sample) { fail :not_a_number(name, sample) }
  values
}

// Returns how long after the first sample this one was taken.
pub fn Samples.moment(self, sample: Size) -> Millis { @times[sample] - @times[0] }

pub fn Samples.end(self) -> Millis {
  require @times.size > 0
  claim @times[0] + result == @times[@times.size - 1]

  @moment(@times.size - 1)
}

// Returns the sample whose values are in force at a moment of the run.
pub fn Samples.sample_at(self, moment: Millis) -> Size {
  require @times.size > 0
  claim @is_in_force(result, moment)

  @times.partition_point(time => time - @times[0] <= moment) - 1
}

pub fn Samples.tracks(self, conditions: [Condition]) -> List<Track> {
  require @times.size > 0
  proved require every each in conditions { each.is_well_formed(@columns.size) }
  claim result.size == conditions.size
  claim every i in 0..conditions.size { @is_track_of(conditions[i], result[i]) }

  conditions.map(each => @track(each))
}

fn Samples.track(self, wanted: Condition) -> Track {
  require @times.size > 0
  proved require wanted.is_well_formed(@columns.size)
  claim @is_track_of(wanted, result)

  var out = Track.constant(score.worst)
  for sample in 0..@times.size { out.set_from(@moment(sample), @score(wanted, sample)) }

  out
}

pub spec fn Samples.is_track_of(self, wanted: Condition, scores: Track) -> Bool {
  every sample in 0..@times.size { @is_shown_by(scores, wanted, sample) }
}

spec fn Samples.is_shown_by(self, scores: Track, wanted: Condition, sample: Size) -> Bool {
  @score(wanted, sample) returns _ and every now: Instant {
    if @is_in_force(sample, now.ms) { scores.at(now.ms) == @score(wanted, sample) }
  }
}

// A sample is in force from its own time until just before the next one's.
pub spec fn Samples.is_in_force(self, sample: Int, now: Int) -> Bool {
  0 <= sample < @times.size
    and @times[sample] <= @times[0] + now
    and (sample + 1 == @times.size or @times[0] + now < @times[sample + 1])
}

// Whether a condition is met at a sample.
pub spec fn Samples.meets(self, wanted: Condition, sample: Int) -> Bool {
  match wanted {
    :flag(signal) => @reading(:signal(signal), sample) != 0.0
    :comparison(left, relation, right) => {
      (a, b) = (@reading(left, sample), @reading(right, sample))
      (a < b and relation is :below | :at_most | :unequal)
        or (a == b and relation is :at_most | :equal | :at_least)
        or (a > b and relation is :unequal | :at_least | :above)
    }
  }
}

// How far a condition is from changing at a sample.
spec fn Samples.distance(self, wanted: Condition, sample: Int) -> F64 {
  :comparison(left, _, right) = wanted else return F64.infinity()
  (a, b) = (@reading(left, sample), @reading(right, sample))
  if a == b { 0.0 } else { (a - b).abs() }
}

spec fn Samples.reading(self, operand: Operand, sample: Int) -> F64 {
  match operand {
    :signal(signal) => if signal < @columns.size and 0 <= sample < @times.size {
      @columns[signal][sample]
    } else {
      F64.nan()
    }
    :number(number) => number
  }
}

pub inline fn Samples.score(self, wanted: Condition, sample: Size) -> Score {
  proved require wanted.is_well_formed(@columns.size), sample < @times.size
  claim score.holds(result) == @meets(wanted, sample)
  claim score.margin(result).abs() == @distance(wanted, sample)

  match wanted {
    :flag(signal) => condition.flag_score(@columns[signal][sample])
    :comparison(left, relation, right) =>
      condition.comparison_score(@value(left, sample), relation, @value(right, sample))
  }
}

inline fn Samples.value(self, operand: Operand, sample: Size) -> F64 {
  match operand {
    :signal(signal) => @columns[signal][sample]
    :number(number) => number
  }
}
