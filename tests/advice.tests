// Tries the wording that README.md recommends for staying slow until a hazard clears.

import drivescore { Outcome, Recording, compile_study }
import random
import ../src/fixtures { recorded }

const readme: Str = embed "../README.md"

// README.md's wording is for this quiet time.
const quiet_ms = 500

// Returns the first requirement in that piece of advice.
fn recommended() -> Text {
  advice = readme.cut_text("\"Until it clears\"").1 else panic("README.md has this advice")
  advice.split('`').get(1) else panic("it says what to write")
}

// The hazard lasts from 1000 to 10000, and drops out for 20 ms. The driver changes speed at 3000.
fn with_dropout(speed: F64) -> Recording {
  recorded(
    [0, 1000, 2000, 2020, 3000, 10000, 11000],
    [
      ("hazard", [0.0, 1.0, 0.0, 1.0, 1.0, 0.0, 0.0]),
      ("speed", [7.0, 7.0, 7.0, 7.0, speed, 20.0, 20.0]),
    ],
  )
}

fn only_outcome(requirement: Str, run: Recording) -> Outcome {
  events = compile_study("hazard", requirement, quiet_ms).evaluate(run).events
  expect events.map(event => event.time_ms) == [1000]
  events[0].outcome
}

test "a dropout satisfies a plain `until not hazard`" {
  expect only_outcome("speed <= 8 until not hazard", with_dropout(20.0)) is :passed(decision)
    and (decision.at_ms, decision.margin) == (2000, 1.0)
}

test "the recommended wording fails a driver who speeds after a dropout" {
  expect only_outcome(recommended(), with_dropout(20.0)) is :failed(decision)
    and (decision.at_ms, decision.margin) == (3000, -12.0)
    and decision.margin_sample.first_sample == 4
}

test "the recommended wording passes a slow driver once the quiet time is over" {
  expect only_outcome(recommended(), with_dropout(7.0)) is :passed(decision)
    and (decision.at_ms, decision.margin) == (10499, 1.0)
}

// Gaps in the hazard come in all lengths, and often within a millisecond of the quiet time.
test "however a hazard drops out, speeding during it fails the run" (seed: u64) {
  var rng = random.new(seed)
  study = compile_study("hazard", recommended(), quiet_ms)
  for _ in 0..20 {
    var times_ms: List<Int> = [0]
    for i in 0..rng.below(12) {
      gap = if rng.below(2) == 0 { quiet_ms - 1 + rng.below(3) } else { 1 + rng.below(1000) }
      times_ms.push(times_ms[i] + gap)
    }

    hazard = times_ms.map(_ => F64(rng.below(2)))
    speed = times_ms.map(_ => if rng.below(6) == 0 { 20.0 } else { 7.0 })
    card = study.evaluate(recorded(times_ms, [("hazard", hazard), ("speed", speed)]))
    speeding = List.filled_by(speed.size, i => i).filter(i => speed[i] > 8.0)
    if speeding.any(i => hazard[i] != 0.0) { expect card.verdict == :failed }
    if speeding.is_empty() { expect card.failed == 0 }
  }
}
