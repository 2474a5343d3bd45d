// Checks a recorded run, and turns its samples into tracks.

import ./condition { Condition, Operand }
import ./score { Score }
import ./track { Millis, Track }

// A signal has a value for each of the recording's times.
pub data Signal { name: Text, values: List<F64> }

// A recorded run. Its times have to increase, and may start anywhere. Each value lasts until the
// next sample, and the recording ends at its last one.
pub data Recording { times_ms: List<Int>, signals: List<Signal> }

// Why a recording can't be scored. Samples are counted from 0.
pub type BadRecording =
  | out_of_order(sample: Size)
  | too_long
  | missing_signal(Text)
  | repeated_signal(Text)
  | wrong_length(Text)
  | not_a_number(signal: Text, sample: Size)

BadRecording is Shown {
  fn text(self) -> Text {
    match self {
      :out_of_order(sample) => "sample {sample} isn't later than the one before it"
      :too_long => "a recording has to last less than {track.forever}ms"
      :missing_signal(name) => "the recording has no signal named {name}"
      :repeated_signal(name) => "the recording has more than one signal named {name}"
      :wrong_length(name) => "{name} doesn't have one value for each time"
      :not_a_number(name, sample) => "{name} is NaN at sample {sample}"
    }
  }
}

// The part of a recording that a requirement reads, once it has been checked.
pub type Samples { pub readonly times: [Int], pub readonly columns: List<[F64]> }

// Makes a column of each signal that's named. The other signals aren't looked at.
pub fn Samples.of(recording: Recording, names: [Text]) -> Samples fails BadRecording {
  times = recording.times_ms[..]
  for sample in 1..times.size {
    if times[sample] <= times[sample - 1] { fail :out_of_order(sample) }
  }

  if times.size > 0 and i128(times[times.size - 1]) - times[0] >= track.forever { fail :too_long }

  var columns = List<[F64]>()
  for name in names { columns.push(find_column(recording, name)) }
  Samples { times, columns }
}

fn find_column(recording: Recording, name: Str) -> [F64] fails BadRecording {
  from recording

  at = recording.signals.find_where(signal => signal.name == name) else fail :missing_signal(name)
  if recording.signals[at + 1..].any(signal => signal.name == name) { fail :repeated_signal(name) }

  values = recording.signals[at].values[..]
  if values.size != recording.times_ms.size { fail :wrong_length(name) }
  if values.find_where(value => value.is_nan()) is some(sample) { fail :not_a_number(name, sample) }
  values
}

// Returns how long after the first sample this one was taken.
pub fn Samples.moment(self, sample: Size) -> Millis { @times[sample] - @times[0] }

pub fn Samples.end(self) -> Millis { @moment(@times.size - 1) }

// Returns the sample whose values are in force at a moment of the run.
pub fn Samples.sample_at(self, moment: Millis) -> Size {
  @times.partition_point(time => time - @times[0] <= moment) - 1
}

pub fn Samples.track(self, wanted: Condition) -> Track {
  var result = Track.constant(score.worst)
  for sample in 0..@times.size { result.set_from(@moment(sample), @score(wanted, sample)) }
  result
}

pub inline fn Samples.score(self, wanted: Condition, sample: Size) -> Score {
  match wanted {
    :flag(signal) => condition.flag_score(@columns[signal][sample])
    :comparison(left, relation, right) =>
      condition.comparison_score(@value(left, sample), relation, @value(right, sample))
  }
}

inline fn Samples.value(self, operand: Operand, sample: Size) -> F64 {
  match operand {
    :signal(signal) => @columns[signal][sample]
    :number(number) => number
  }
}
