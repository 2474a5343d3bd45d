// Studies, on runs that are small enough to score by hand.

import drivescore {
  Evidence, ParseError, Reaction, Recording, Response, Scorecard, Signal, compile_study,
}
import ../src/fixtures { recorded }

const braking = "eventually[0, 2s] (brake > 0.5)"

fn drive(times_ms: List<Int>, hazard: List<F64>, brake: List<F64>) -> Recording {
  recorded(times_ms, [("hazard", hazard), ("brake", brake)])
}

fn brake_within(limit_ms: Int) -> Response { Response { text: "brake > 0.5", limit_ms } }

fn score(recording: Recording, limit_ms: Int = 5000) -> Scorecard {
  compile_study("hazard", braking, 0, brake_within(limit_ms)).evaluate(recording)
}

fn outcomes(card: Scorecard) -> List<Text> {
  card.events.map(event => {
    began =
      "{event.first_sample} at {event.time_ms}{if event.is_under_way { ", under way" } else { "" }}"
    :passed(decision) | :failed(decision) = event.outcome else return "{began}: undecided"
    verdict = if event.outcome is :passed(_) { "passed" } else { "failed" }
    "{began}: {verdict} at {decision.at_ms} by {decision.margin}"
      + " from {decision.margin_sample.first_sample}"
  })
}

fn reactions(card: Scorecard) -> List<Reaction> {
  card.events.map(event => event.reaction else panic("the study has a response"))
}

fn summary(card: Scorecard) -> Text {
  worst = card.worst.map(at => "worst {at}") else "no worst"
  "{card.verdict.name}: {card.passed} passed, {card.failed} failed, {card.undecided} undecided, {worst}"
}

fn three_hazards(brake_at_second: F64) -> Recording {
  drive(
    [0, 1000, 1400, 3000, 10000, 12100, 14000, 20000, 20200],
    [0.0, 1.0, 1.0, 0.0, 1.0, 1.0, 0.0, 1.0, 1.0],
    [0.0, 0.0, 0.75, 0.0, brake_at_second, 1.0, 0.0, 0.0, 0.0],
  )
}

test "each event has its own outcome and reaction" {
  card = score(three_hazards(0.25))
  expect outcomes(card) == [
    "1 at 1000: passed at 1400 by 0.25 from 2",
    "4 at 10000: failed at 12000 by -0.25 from 4",
    "7 at 20000: undecided",
  ]
  expect reactions(card) == [:after_ms(400), :after_ms(2100), :unknown]
  expect summary(card) == "failed: 1 passed, 1 failed, 1 undecided, worst 1"
  expect card.events[1].outcome is :failed(decision)
    and decision.samples
      == [Evidence { condition: "brake > 0.5", is_met: false, first_sample: 4, last_sample: 4 }]
}

test "a driver who's already braking passes at once" {
  card = score(three_hazards(0.625))
  expect outcomes(card)[1] == "4 at 10000: passed at 10000 by 0.125 from 4"
  expect reactions(card)[1] == :after_ms(0)
  expect summary(card) == "undecided: 2 passed, 0 failed, 1 undecided, worst 1"
}

test "an until with no window is judged for each hazard" {
  card = compile_study("hazard", "speed <= 8 until not hazard").evaluate(
    recorded(
      [0, 1000, 2000, 3000, 4000, 5000, 6000, 7000],
      [
        ("hazard", [0.0, 1.0, 1.0, 0.0, 1.0, 1.0, 0.0, 1.0]),
        ("speed", [20.0, 7.0, 6.0, 20.0, 8.0, 11.0, 20.0, 5.0]),
      ],
    )
  )
  expect outcomes(card) == [
    "1 at 1000: passed at 3000 by 1 from 1",
    "4 at 4000: failed at 5000 by -3 from 5",
    "7 at 7000: undecided",
  ]
  expect card.events.all(event => event.reaction is none)
}

test "the quiet time counts from where the trigger last stopped holding" {
  noisy = recorded(
    [0, 1000, 1100, 1300, 1400, 1900, 2000, 8000],
    [("ttc", [4.0, 2.0, 4.0, 2.0, 4.0, 2.0, 4.0, 4.0]), ("brake", List.filled(8, 0.0))],
  )
  cases: List<(Int, List<Int>)> = [
    (0, [1000, 1300, 1900]),
    (500, [1000, 1900]),
    (501, [1000]),
    (Int.max_value(), [1000]),
  ]
  for (quiet_ms, times) in cases {
    card = compile_study("ttc < 3", braking, quiet_ms, brake_within(5000)).evaluate(noisy)
    expect card.events.map(event => event.time_ms) == times
    expect card.worst == 0
    for event in card.events {
      expect event.outcome is :failed(decision)
        and (decision.margin, decision.at_ms) == (-0.5, event.time_ms + 2000)
      expect event.reaction == :no_reaction
    }
  }
}

test "a reaction counts up to its limit, and is unknown if the recording ends before that" {
  late = drive([0, 1000, 6000], [0.0, 1.0, 0.0], [0.0, 0.0, 1.0])
  expect outcomes(score(late)) == ["1 at 1000: failed at 3000 by -0.5 from 1"]
  expect reactions(score(late, 5000)) == [:after_ms(5000)]
  expect reactions(score(late, 4999)) == [:no_reaction]

  absent = drive([0, 1000, 6000], [0.0, 1.0, 0.0], [0.0, 0.0, 0.0])
  expect reactions(score(absent, each(0, 5000))) == [:no_reaction]
  expect reactions(score(absent, each(5001, Int.max_value()))) == [:unknown]
}

test "a window reaches past the next event, but a reaction doesn't" {
  card =
    score(drive([0, 1000, 1500, 2500, 9000], [0.0, 1.0, 0.0, 1.0, 0.0], [0.0, 0.0, 0.0, 1.0, 0.0]))
  expect outcomes(card)
    == ["1 at 1000: passed at 2500 by 0.5 from 3", "3 at 2500: passed at 2500 by 0.5 from 3"]
  expect reactions(card) == [:no_reaction, :after_ms(0)]
  expect summary(card) == "passed: 2 passed, 0 failed, 0 undecided, worst 0"
}

test "an event at the first sample is already under way" {
  card = score(drive([-500, 0, 3000], [1.0, 1.0, 0.0], [0.0, 1.0, 0.0]))
  expect outcomes(card) == ["0 at -500, under way: passed at 0 by 0.5 from 1"]
  expect reactions(card) == [:unknown]
}

test "a run with no events is untested" {
  for calm in [drive([0, 5000], [0.0, 0.0], [0.0, 0.0]), drive([], [], [])] {
    expect score(calm).events == []
    expect summary(score(calm)) == "untested: 0 passed, 0 failed, 0 undecided, no worst"
  }
}

test "there's no worst event if none passed or failed" {
  expect summary(score(drive([0, 1000], [0.0, 1.0], [0.0, 0.0])))
    == "undecided: 0 passed, 0 failed, 1 undecided, no worst"
}

test "a failure is worse than a pass, though both have a margin of zero" {
  card = compile_study("hazard", "brake >= 1 or brake < 0")
    .evaluate(drive([0, 1, 2], [1.0, 0.0, 1.0], [1.0, 0.0, 0.0]))
  expect outcomes(card)
    == ["0 at 0, under way: passed at 0 by 0 from 0", "2 at 2: failed at 2 by 0 from 2"]
  expect card.worst == 1
}

test "a recording is checked even if it has no events" {
  expect score(recorded([0], [("hazard", [0.0])])) fails :missing_signal("brake")
  expect score(recorded([], [("brake", [])])) fails :missing_signal("hazard")
  expect score(drive([0], [0.0], [F64.nan()])) fails :not_a_number("brake", 0)
  expect score(drive([0], [], [0.0])) fails :wrong_length("hazard")
  expect score(drive([5, 5], [0.0, 0.0], [0.0, 0.0])) fails :out_of_order(1)

  steering = compile_study("hazard", braking, 0, Response { text: "steer > 0.1", limit_ms: 5000 })
  expect steering.evaluate(drive([0, 5000], [0.0, 0.0], [0.0, 0.0])) fails :missing_signal("steer")
  expect steering.evaluate(drive([], [], [])) fails :missing_signal("steer")
}

test "a recording's times are checked first, and then each text's signals in turn" {
  steering = compile_study("hazard", braking, 500, Response { text: "steer > 0.1", limit_ms: 5000 })
  var run = recorded([0, 0], [("steer", [0.0]), ("hazard", [0.0, F64.nan()])])
  expect steering.evaluate(run) fails :out_of_order(1)

  run.times_ms = [0, 1000]
  expect steering.evaluate(run) fails :not_a_number("hazard", 1)

  run.signals[1].values = [0.0, 0.0]
  expect steering.evaluate(run) fails :missing_signal("brake")

  run.signals.push(Signal { name: "brake", values: [0.0, 0.0] })
  expect steering.evaluate(run) fails :wrong_length("steer")

  run.signals[0].values = [0.0, 0.0]
  expect steering.evaluate(run).verdict == :untested
}

test "a study's faults are reported in the order of its arguments" {
  broken = Response { text: "(", limit_ms: -1 }
  expect compile_study("hazard and", "brake >", -1, broken, -1) fails :bad_trigger(error)
    and (error.line, error.column) == (1, 11)
  expect compile_study("hazard", "brake >", -1, broken, -1) fails :bad_requirement(error)
    and (error.line, error.column) == (1, 8)
  expect compile_study("hazard", braking, -1, broken, -1) fails :negative_quiet_time
  expect compile_study("hazard", braking, 0, broken, -1) fails :bad_response(error)
    and (error.line, error.column) == (1, 2)
  expect compile_study("hazard", braking, 0, brake_within(-1), -1) fails :negative_limit
  expect compile_study("hazard", braking, 0, brake_within(0), -1) fails :negative_shortest_time
}

test "a refusal says what's wrong with a study" {
  expect compile_study("hazard and eventually[0, 1s] (near)", braking) fails :bad_trigger(
    ParseError { line: 1, column: 12, .. }
  )
  expect compile_study("hazard", "a and\n always b") fails :bad_requirement(ParseError {
    line: 2,
    column: 9,
    ..,
  })

  expect compile_study("hazard", braking, 0, Response {
    text: "brake >",
    limit_ms: 5000,
  }) fails :bad_response(ParseError { line: 1, column: 8, .. })

  expect compile_study("hazard", braking, 0, Response {
    text: braking,
    limit_ms: 5000,
  }) fails :bad_response(ParseError { line: 1, column: 1, .. })

  expect compile_study("hazard", braking, -1) fails :negative_quiet_time
  expect compile_study("hazard", braking, 0, brake_within(-1)) fails :negative_limit
  expect compile_study("hazard", braking, 0, brake_within(5000), -1) fails :negative_shortest_time
}

fn ignoring_blips(recording: Recording, shortest_ms: Int = 200, quiet_ms: Int = 0) -> Scorecard {
  compile_study("hazard", braking, quiet_ms, brake_within(5000), shortest_ms).evaluate(recording)
}

fn no_braking(times_ms: List<Int>, hazard: List<F64>) -> Recording {
  drive(times_ms, hazard, List.filled(times_ms.size, 0.0))
}

test "a blip is counted, and begins no event" {
  recording = drive(
    [0, 1000, 1020, 5000, 5400, 9000],
    [0.0, 1.0, 0.0, 1.0, 1.0, 0.0],
    [0.0, 0.0, 0.0, 0.0, 0.75, 0.0],
  )
  card = ignoring_blips(recording)
  expect outcomes(card) == ["3 at 5000: passed at 5400 by 0.25 from 4"]
  expect reactions(card) == [:after_ms(400)]
  expect card.blips == 1 and card.verdict == :passed

  plain = score(recording)
  expect outcomes(plain)
    == ["1 at 1000: failed at 3000 by -0.5 from 1", "3 at 5000: passed at 5400 by 0.25 from 4"]
  expect plain.blips == 0 and plain.verdict == :failed
}

test "a stretch of exactly the shortest time isn't a blip" {
  recording = no_braking([0, 1000, 1200, 9000], [0.0, 1.0, 0.0, 0.0])
  card = ignoring_blips(recording)
  expect outcomes(card) == ["1 at 1000: failed at 3000 by -0.5 from 1"]
  expect card.blips == 0 and reactions(card) == [:no_reaction]

  stricter = ignoring_blips(recording, 201)
  expect stricter.blips == 1 and stricter.verdict == :untested
}

test "a blip doesn't cut short the wait for a reaction" {
  card = ignoring_blips(
    drive(
      [0, 1000, 1500, 2000, 2050, 2500, 9000],
      [0.0, 1.0, 0.0, 1.0, 0.0, 0.0, 0.0],
      [0.0, 0.0, 0.0, 0.0, 0.0, 1.0, 0.0],
    )
  )
  expect outcomes(card) == ["1 at 1000: passed at 2500 by 0.5 from 5"]
  expect card.blips == 1 and reactions(card) == [:after_ms(1500)]
}

test "a blip doesn't restart the quiet time" {
  recording = no_braking(
    [0, 1000, 2000, 2600, 2650, 3000, 4000, 9000],
    [0.0, 1.0, 0.0, 1.0, 0.0, 1.0, 0.0, 0.0],
  )
  card = ignoring_blips(recording, quiet_ms: 1000)
  expect card.blips == 1 and card.events.map(event => event.time_ms) == [1000, 3000]
  expect ignoring_blips(recording, 0, 1000).events.map(event => event.time_ms) == [1000]
}

test "stretches aren't added together, even within the quiet time" {
  recording = drive(
    [0, 1000, 1150, 1160, 1310, 1320, 2000, 9000],
    [0.0, 1.0, 0.0, 1.0, 0.0, 1.0, 0.0, 0.0],
    [0.0, 0.0, 0.0, 0.0, 0.0, 0.0, 1.0, 0.0],
  )
  card = ignoring_blips(recording, quiet_ms: 500)
  expect outcomes(card) == ["5 at 1320: passed at 2000 by 0.5 from 6"]
  expect card.blips == 2 and reactions(card) == [:after_ms(680)]
}

test "the requirement and the response still see a blip" {
  recording = recorded(
    [0, 1000, 1500, 2000, 2050, 9000],
    [("hazard", [0.0, 1.0, 0.0, 1.0, 0.0, 0.0]), ("speed", [20.0, 7.0, 20.0, 20.0, 20.0, 20.0])],
  )
  slow = "always[0, 3s] (hazard implies speed <= 8)"
  card = compile_study("hazard", slow, shortest_ms: 200).evaluate(recording)
  expect card.blips == 1 and outcomes(card) == ["1 at 1000: failed at 2000 by -12 from 3"]

  response = Response { text: "hazard and speed > 8", limit_ms: 5000 }
  expect reactions(compile_study("hazard", slow, 0, response, 200).evaluate(recording))
    == [:after_ms(1000)]
}

test "a stretch at the first sample is measured from there" {
  brief = ignoring_blips(no_braking([0, 100, 5000], [1.0, 0.0, 0.0]))
  expect brief.blips == 1 and brief.verdict == :untested

  card = ignoring_blips(no_braking([0, 200, 5000], [1.0, 0.0, 0.0]))
  expect outcomes(card) == ["0 at 0, under way: failed at 2000 by -0.5 from 0"]
  expect card.blips == 0 and reactions(card) == [:unknown]
}

// A hazard appears at 1000, and is still there when the recording ends.
fn cut_off_at(end_ms: Int) -> Recording { no_braking([0, 1000, end_ms], [0.0, 1.0, 1.0]) }

test "a stretch that's cut off is neither a blip nor an event, until it can't be a blip" {
  early = ignoring_blips(cut_off_at(each(1001, 1198)))
  expect early.events == [] and early.blips == 0 and early.verdict == :untested
  expect early.possible_event?.time_ms == 1000

  // It can't stop before 1200 now.
  late = ignoring_blips(cut_off_at(1199))
  expect outcomes(late) == ["1 at 1000: undecided"] and late.possible_event is none

  expect ignoring_blips(cut_off_at(1199), Int.max_value()).possible_event?.time_ms == 1000
  expect outcomes(ignoring_blips(no_braking([7], [1.0]), each(0, 1)))
    == ["0 at 7, under way: undecided"]
}

// The driver brakes during a second hazard, 50 ms after it appears. Then the recording has one more
// sample.
fn braking_in_second_hazard(end_ms: Int, hazard_at_end: F64) -> Recording {
  drive(
    [0, 1000, 1500, 2000, 2050, end_ms],
    [0.0, 1.0, 0.0, 1.0, 1.0, hazard_at_end],
    [0.0, 0.0, 0.0, 0.0, 1.0, 1.0],
  )
}

test "a reaction is unknown while it depends on whether a later stretch is a blip" {
  expect reactions(ignoring_blips(braking_in_second_hazard(2100, 1.0))) == [:unknown]
  expect reactions(ignoring_blips(braking_in_second_hazard(2100, 0.0))) == [:after_ms(1050)]
  expect reactions(ignoring_blips(braking_in_second_hazard(2200, 0.0)))
    == [:no_reaction, :after_ms(50)]
}

test "a reaction is known if it's the same whether or not a later stretch is a blip" {
  recording = braking_in_second_hazard(2100, 1.0)
  hurried = compile_study("hazard", braking, 0, brake_within(1049), 200)
  expect reactions(hurried.evaluate(recording)) == [:no_reaction]

  // Within the quiet time, the stretch wouldn't begin an event anyway.
  card = ignoring_blips(recording, quiet_ms: 501)
  expect reactions(card) == [:after_ms(1050)] and card.possible_event is none
}

test "a run doesn't pass on a guess that its last stretch is a blip" {
  recording = drive([0, 1000, 1500, 9000], [0.0, 1.0, 0.0, 1.0], [0.0, 1.0, 0.0, 0.25])
  cases: List<(Text, Text)> = [
    ("brake > 0", "passed: 1 passed, 0 failed, 0 undecided, worst 0"),
    ("brake > 0.5", "undecided: 1 passed, 0 failed, 0 undecided, worst 0"),
    (braking, "undecided: 1 passed, 0 failed, 0 undecided, worst 0"),
    ("brake > 1", "failed: 0 passed, 1 failed, 0 undecided, worst 0"),
  ]
  for (requirement, expected) in cases {
    expect summary(compile_study("hazard", requirement, shortest_ms: 200).evaluate(recording))
      == expected
  }
}
