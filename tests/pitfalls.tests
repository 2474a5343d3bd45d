// Runs on which a requirement or a study gives an answer that could surprise a newcomer.

import drivescore { Outcome, Recording, Response, Scorecard, compile, compile_study }
import ../src/fixtures { recorded }

const braking = "eventually[0, 2s] (brake > 0.5)"

fn braking_study(run: Recording, shortest_ms: Int) -> Scorecard {
  response = Response { text: "brake > 0.5", limit_ms: 5000 }
  compile_study("hazard", braking, 500, response, shortest_ms).evaluate(run)
}

fn described(outcome: Outcome) -> Text {
  match outcome {
    :passed(decision) => "passed at {decision.at_ms} by {decision.margin}"
    :failed(decision) => "failed at {decision.at_ms} by {decision.margin}"
    :undecided => "undecided"
  }
}

fn events(card: Scorecard) -> List<Text> {
  card.events.map(event => "{event.time_ms}: {described(event.outcome)}")
}

test "a flicker at a hazard's start makes a late reaction look quick enough" {
  run = recorded(
    [0, 1000, 1180, 1200, 3100, 9000],
    [("hazard", [0.0, 1.0, 0.0, 1.0, 1.0, 0.0]), ("brake", [0.0, 0.0, 0.0, 0.0, 1.0, 0.0])],
  )
  plain = braking_study(run, 0)
  expect events(plain) == ["1000: failed at 3000 by -0.5"]
  expect plain.events[0].reaction == :after_ms(2100)

  card = braking_study(run, 200)
  expect card.blips == 1 and events(card) == ["1200: passed at 3100 by 0.5"]
  expect card.events[0].reaction == :after_ms(1900)
}

test "a flicker gives a reaction to a hazard that was already under way" {
  run = recorded(
    [0, 100, 120, 300, 9000],
    [("hazard", [1.0, 0.0, 1.0, 1.0, 0.0]), ("brake", [0.0, 0.0, 0.0, 1.0, 0.0])],
  )
  plain = braking_study(run, 0)
  expect events(plain) == ["0: passed at 300 by 0.5"]
  expect plain.events[0].is_under_way and plain.events[0].reaction == :unknown

  card = braking_study(run, 200)
  expect card.blips == 1 and events(card) == ["120: passed at 300 by 0.5"]
  expect not card.events[0].is_under_way and card.events[0].reaction == :after_ms(180)
}

test "flickers in a hazard's middle split it in two" {
  times_ms = [0, 1000, 1500, 3000, 4000, 4020, 4200, 4220, 4400, 4420, 4600, 4620, 9000]
  run = recorded(times_ms, [
    ("hazard", [0.0, 1.0, 1.0, 1.0, 0.0, 1.0, 0.0, 1.0, 0.0, 1.0, 0.0, 1.0, 0.0]),
    ("brake", times_ms.map(time => if time == 1500 { 1.0 } else { 0.0 })),
  ])
  plain = braking_study(run, 0)
  expect events(plain) == ["1000: passed at 1500 by 0.5"] and plain.verdict == :passed
  expect plain.events[0].reaction == :after_ms(500)

  card = braking_study(run, 200)
  expect events(card) == ["1000: passed at 1500 by 0.5", "4620: failed at 6620 by -0.5"]
  expect card.events[0].reaction == :after_ms(500) and card.events[1].reaction == :unknown
  expect card.blips == 3 and card.verdict == :failed
}

test "a whole run's `implies` tests only the first moment, unless it's inside an `always`" {
  late = recorded(
    [0, 1000, 3500, 9000],
    [("hazard", [0.0, 1.0, 1.0, 0.0]), ("brake", [0.0, 0.0, 1.0, 0.0])],
  )
  for text in ["hazard implies {braking}", "always[0, end] (hazard) implies {braking}"] {
    expect described(compile(text).evaluate(late)) == "passed at 0 by Infinity"
  }

  expect described(compile("always[0, end] (hazard implies {braking})").evaluate(late))
    == "failed at 3000 by -0.5"
}

fn margin_samples(card: Scorecard) -> List<Int> {
  card.events.map(event => {
    :failed(decision) = event.outcome else panic("each event fails")
    decision.margin_sample.first_sample
  })
}

test "with no window, an event is scored on a much later one" {
  run = recorded(
    [0, 1000, 2000, 60000, 61000],
    [("hazard", [0.0, 1.0, 0.0, 1.0, 0.0]), ("speed", [20.0, 31.0, 20.0, 50.0, 20.0])],
  )
  open = compile_study("hazard", "always (speed <= 30)").evaluate(run)
  expect events(open) == ["1000: failed at 1000 by -20", "60000: failed at 60000 by -20"]
  expect margin_samples(open) == [3, 3] and open.worst == 0

  bounded = compile_study("hazard", "always[0, 1s] (speed <= 30)").evaluate(run)
  expect events(bounded) == ["1000: failed at 1000 by -1", "60000: failed at 60000 by -20"]
  expect margin_samples(bounded) == [1, 3] and bounded.worst == 1
}
