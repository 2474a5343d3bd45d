import ./fixtures { recorded }
import ./track { Step }

fn speeds(times_ms: [Int], values: [F64]) -> Recording { recorded(times_ms, [("speed", values)]) }

fn refusal(recording: Recording) -> Text {
  _ = Samples.of(recording, ["speed"]) catch e { return "{e}" }
  "accepted"
}

test "a track counts time from the first sample" {
  recording = speeds([-20, -5, 40], [0.0, 0.0, 7.0])
  expect Samples.of(recording, ["speed"]).tracks([:flag(0)])[0].steps
    == [Step { start: 0, score: score.worst }, Step { start: 60, score: score.best }]
}

test "times have to increase, over less than forever" {
  expect refusal(speeds([0, 5, each(5, 4)], [1.0, 1.0, 1.0]))
    == "sample 2 isn't later than the one before it"

  expect refusal(
    speeds([each(Int.min_value(), 0), each(track.forever, Int.max_value())], [1.0, 1.0])
  ) == "a recording has to last less than 1000000000000000000ms"

  expect refusal(speeds([1, track.forever], [1.0, 1.0])) == "accepted"
}

test "a signal has to be there once, with a number for each time" {
  expect refusal(recorded([0], [])) == "the recording has no signal named speed"

  expect refusal(recorded([0], [("speed", [1.0]), ("speed", [1.0])]))
    == "the recording has more than one signal named speed"

  expect refusal(speeds([0, 1], [1.0])) == "speed doesn't have one value for each time"
  expect refusal(speeds([0], [1.0, 1.0])) == "speed doesn't have one value for each time"
  expect refusal(speeds([0, 1], [1.0, F64.nan()])) == "speed is NaN at sample 1"
}

test "a signal that the requirement doesn't name isn't looked at" {
  recording = recorded([0, 1], [("speed", [1.0, F64.infinity()]), ("gap", [F64.nan()])])
  expect refusal(recording) == "accepted"
}

test "a sample is in force until the next one" {
  recording = speeds([-20, -5, 40], [0.0, 0.0, 7.0])
  samples = Samples.of(recording, ["speed"])
  expect [0, 14, 15, 59, 60].map(moment => samples.sample_at(moment)) == [0, 0, 1, 1, 2]
}
