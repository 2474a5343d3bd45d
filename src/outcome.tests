import ./fixtures { recorded }
import ./parser

// Judges a run with a sample each second, from each of its samples.
fn from_each(text: Str, speed: List<F64>) -> Text {
  compiled = parser.parse(text)
  run = recorded(List.filled_by(speed.size, i => 1000 * i), [("speed", speed)])
  judge(compiled, Samples.of(run, compiled.signals), List.filled_by(speed.size, i => Size(i)))
    .map(each => match each {
      :passed(decision) | :failed(decision) =>
        "{decision.margin} from {decision.margin_sample.first_sample} at {decision.at_ms}"
      :undecided => "undecided"
    })
    .join(", ")
}

test "passes, failures and undecided verdicts are each judged from their own sample" {
  expect from_each("always[0, 1s] (speed <= 8)", [5.0, 7.0, 9.0, 6.0])
    == "1 from 1 at 1000, -1 from 2 at 2000, -1 from 2 at 2000, undecided"
}

test "a margin can come from long after the verdict was certain, but never from before the start" {
  expect from_each("always (speed <= 8)", [20.0, 9.0, 0.0, 12.0, 10.0])
    == "-12 from 0 at 0, -4 from 3 at 1000, -4 from 3 at 3000, -4 from 3 at 3000, -2 from 4 at 4000"
}
