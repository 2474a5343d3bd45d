import ./fixtures { recorded, refusal_of }
import ./recording { Recording }

fn refusal(text: Str) -> Text { refusal_of(() => Cue.parse(text)) }

test refusal {
  "hazard and eventually[0, 1s] (near)" => "1:12 a trigger or a response can't use `eventually`"
  "not (a or # Why.\n  always (b))"     => "2:3 a trigger or a response can't use `always`"
  "a until[0, 0] b"                     => "1:3 a trigger or a response can't use `until`"
  "brake >"                             => "1:8 expected a signal's name or a number"
  "always_on implies until_then"        => "accepted"
}

fn states(text: Str, run: Recording) -> List<Bool> {
  cue = Cue.parse(text)
  cue.states(Samples.of(run, cue.compiled.signals))
}

test "a cue holds or doesn't at each sample" {
  run = recorded(
    [0, 1, 2, 3],
    [("ttc", [3.0, 2.0, 2.0, F64.infinity()]), ("parked", [0.0, 0.0, 1.0, 1.0])],
  )
  expect states("ttc < 3 and not parked", run) == [false, true, false, false]
  expect states("parked implies ttc < 3", run) == [true, true, true, false]
  expect states("steer > 0.1", run) fails :missing_signal("steer")
}
