import ./src/fixtures { recorded }

const braking = "always[0, end] (hazard implies eventually[0, 2s] (brake > 0.5 and (speed <= 8 until not hazard)))"

// Each row is a time, and then the hazard flag, the brake and the speed.
fn from_rows(rows: [(Int, F64, F64, F64)]) -> Recording {
  recorded(rows.map(row => row.0), [
    ("hazard", rows.map(row => row.1)),
    ("brake", rows.map(row => row.2)),
    ("speed", rows.map(row => row.3)),
  ])
}

// A hazard appears at 1 s and clears at 6 s. The driver brakes and is slow from `reaction_ms` on.
fn reacting_at(reaction_ms: Int) -> Recording {
  from_rows([
    (0, 0.0, 0.0, 20.0),
    (1000, 1.0, 0.0, 20.0),
    (reaction_ms, 1.0, 0.75, 7.0),
    (6000, 0.0, 0.0, 20.0),
    (9000, 0.0, 0.0, 20.0),
  ])
}

fn verdict(text: Str, run: Recording) -> Text {
  match compile(text).evaluate(run) {
    :passed(decision) => "passed by {decision.margin}"
    :failed(decision) => "failed by {decision.margin}"
    :undecided => "undecided"
  }
}

test "braking on the deadline passes, and a millisecond later fails" {
  expect verdict(braking, reacting_at(3000)) == "passed by 0.25"
  expect verdict(braking, reacting_at(3001)) == "failed by -12"
}

type Deadline = Int where 1 <= it <= 999_999_999_999_999_997

test "a deadline of any length is kept to the millisecond" (deadline: Deadline) {
  requirement = compile("always[0, end] (hazard implies eventually[0, {deadline}] (brake > 0.5))")
  hazard = (-7, 1.0, 0.0, 0.0)
  due = deadline - 7
  expect requirement.evaluate(from_rows([hazard, (due, 0.0, 1.0, 0.0)])) is :passed(_)
  expect requirement.evaluate(from_rows([hazard, (due + 1, 0.0, 1.0, 0.0)])) is :failed(decision)
    and decision.at_ms == due
}

test "the longest windows can be nested, on the longest run" {
  run = from_rows([
    (Int.min_value(), 1.0, 0.0, 0.0),
    (Int.min_value() + 999_999_999_999_999_999, 0.0, 1.0, 0.0),
  ])
  longest = "[1000000000000000000, 1000000000000000000]"
  expect verdict("always{longest} (".repeat(20) + "hazard" + ")".repeat(20), run) == "undecided"
  expect verdict("hazard until{longest} (eventually{longest} (brake < 9))", run)
    == "failed by -Infinity"
  expect verdict("hazard until (brake > 0.5)", run) == "passed by 0.5"
}

test "speeding up before the hazard clears fails" {
  run = from_rows([(0, 1.0, 1.0, 7.0), (5999, 1.0, 1.0, 8.5), (6000, 0.0, 0.0, 20.0)])
  expect verdict(braking, run) == "failed by -0.5"
}

test "a recording that stops before the deadline, or before the hazard clears, is undecided" {
  expect verdict(braking, from_rows([(0, 1.0, 0.0, 20.0), (1999, 1.0, 0.0, 20.0)])) == "undecided"
  expect verdict(braking, from_rows([(0, 1.0, 0.0, 20.0), (2000, 1.0, 0.0, 20.0)]))
    == "failed by -12"
  expect verdict(braking, from_rows([(0, 1.0, 1.0, 7.0), (9000, 1.0, 1.0, 7.0)])) == "undecided"
}

test "at the limit, the margin is zero and the comparison decides" {
  expect verdict("always[0, end] (speed <= 20)", reacting_at(2000)) == "passed by 0"
  expect verdict("always[0, end] (speed < 20)", reacting_at(2000)) == "failed by 0"
}

test "with no window, always can only fail, and eventually can only pass" {
  expect verdict("always (speed < 30)", reacting_at(2000)) == "undecided"
  expect verdict("always (speed > 9)", reacting_at(2000)) == "failed by -2"
  expect verdict("eventually (speed > 30)", reacting_at(2000)) == "undecided"
  expect verdict("eventually (speed < 9)", reacting_at(2000)) == "passed by 2"
}

test "a window between two samples sees the earlier one" {
  expect verdict("always[10, 20] (speed < 15)", reacting_at(2000)) == "failed by -5"
  expect verdict("eventually[10, 20] (speed > 15)", reacting_at(2000)) == "passed by 5"
}

test "a window that opens after the recording ends is undecided" {
  expect verdict("always[9001, end] (speed < 30)", reacting_at(2000)) == "undecided"
  expect verdict("always[9000, end] (speed < 30)", reacting_at(2000)) == "passed by 10"
}

test "a failure of always[0, end] stands however the run goes on, but a pass may not" {
  slow = (0, 0.0, 0.0, 29.0)
  fast = (10, 0.0, 0.0, 31.0)
  (throughout, at_some_point) = ("always[0, end] (speed <= 30)", "eventually[0, end] (speed > 30)")
  expect verdict(throughout, from_rows([slow])) == "passed by 1"
  expect verdict(at_some_point, from_rows([slow])) == "failed by -1"
  for run in [
    from_rows([slow, fast]),
    from_rows([slow, fast, (each(11, 1 << 59), 0.0, 0.0, 0.0)]),
  ] {
    expect verdict(throughout, run) == "failed by -1"
    expect verdict(at_some_point, run) == "passed by 1"
  }
}

test "a missed deadline fails at the deadline, even between two samples" {
  expect compile(braking).evaluate(reacting_at(4500)) is :failed(Decision { at_ms: 3000, .. })
}

test "the moment is that of the first violation, and the margin that of the worst" {
  run = from_rows([(-70, 0.0, 0.0, 29.0), (-50, 0.0, 0.0, 31.0), (-30, 0.0, 0.0, 40.0)])
  expect compile("always (speed <= 30)").evaluate(run) is :failed(decision)
    and decision.at_ms == -50
    and decision.samples.map(each => (each.first_sample, each.last_sample)) == [(1, 1)]
    and decision.margin == -10.0
    and decision.margin_sample.first_sample == 2
}

test "a missed deadline is decided by the hazard, and by the samples in its window" {
  :failed(decision) = compile(braking).evaluate(reacting_at(4500)) else panic("it should fail")
  expect decision.samples == [
    Evidence { condition: "hazard", is_met: true, first_sample: 1, last_sample: 1 },
    Evidence { condition: "brake > 0.5", is_met: false, first_sample: 1, last_sample: 1 },
  ]
}

test "samples that are needed for several reasons are listed once" {
  requirement = compile("always[0, 2s] (speed > 1) and always[1s, 6s] (speed > 1)")
  :passed(decision) = requirement.evaluate(reacting_at(2000)) else panic("it should pass")
  expect decision.samples
    == [Evidence { condition: "speed > 1", is_met: true, first_sample: 0, last_sample: 3 }]
}

test "the margin's sample is one that mattered, though an earlier one has the same value" {
  run = from_rows([(0, 0.0, 0.0, 29.0), (10, 1.0, 0.0, 20.0), (20, 1.0, 0.0, 29.0)])
  expect compile("always[0, end] (hazard implies speed < 30)").evaluate(run) is :passed(decision)
    and decision.margin_sample
      == Evidence { condition: "speed < 30", is_met: true, first_sample: 2, last_sample: 2 }
}

test "the closest call is the weak stop, though a firm one passed through the same value" {
  run = from_rows([
    (0, 1.0, 0.0, 0.0),
    (500, 0.0, 0.75, 0.0),
    (1000, 0.0, 1.0, 0.0),
    (5000, 1.0, 0.0, 0.0),
    (5500, 0.0, 0.75, 0.0),
    (9000, 0.0, 0.0, 0.0),
  ])
  requirement = compile("always[0, end] (hazard implies eventually[0, 2s] (brake > 0.5))")
  expect requirement.evaluate(run) is :passed(decision)
    and decision.margin == 0.25
    and decision.margin_sample.first_sample == 4
}

test "the margin's sample isn't one at which another condition left more room" {
  run = from_rows([(0, 0.0, 100.0, 29.0), (10, 0.0, 0.0, 29.0)])
  text = each(
    "always[0, end] (speed <= 30 or brake > 50)",
    "always[0, end] (brake > 50 or speed <= 30)",
    "eventually[0, end] (speed > 30 and brake < 50)",
  )
  expect compile(text).evaluate(run) is :passed(decision) | :failed(decision)
    and decision.margin_sample.first_sample == 1
}

test "a recording with no samples is undecided" {
  expect verdict(braking, from_rows([])) == "undecided"
}

test "a comment doesn't hide the next line, if lines end with a carriage return" {
  text = "always[0, end] (speed < 30)  # The limit.\rand always[0, end] (not hazard)"
  expect verdict(text, reacting_at(2000)) == "failed by -Infinity"
}

test "what can't be read is refused" {
  expect compile("always[0, 2s] (speed <)") fails ParseError { column: 23, .. }
  expect compile("gap > 2").evaluate(from_rows([])) fails :missing_signal("gap")
  expect describe(:missing_signal("gap")) == "the recording has no signal named gap"
}
