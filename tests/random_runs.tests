// Tries the library's rules on random requirements and runs.

import drivescore { Decision, Evidence, Outcome, ParseError, Recording, compile }
import random
import ../src/fixtures { recorded }
import ./generators { Check, Rule, add_samples, long_gap, random_rule, random_run, random_value }
import ./model

const cases_per_seed = 20

fn evaluate(rule: Rule, run: Recording) -> Outcome { compile(rule.source()).evaluate(run) }

fn last_time(run: Recording) -> Int { run.times_ms[run.times_ms.size - 1] }

test "the verdict and the margin are the model's, however a rule is written" (seed: u64) {
  var rng = random.new(seed)
  for _ in 0..cases_per_seed {
    (rule, run) = (random_rule(edit rng), random_run(edit rng))
    truth = model.judge(rule, run, last_time(run))
    for source in [rule.source(), rule.terse_source()] {
      match compile(source).evaluate(run) {
        :passed(decision) => expect truth.verdict == model.yes and decision.margin == truth.low
        :failed(decision) => expect truth.verdict == model.no and decision.margin == truth.high
        :undecided => expect truth.verdict == model.maybe
      }
    }
  }
}

// These are all the line breaks in Unicode.
const line_ends: List<Text> = [
  "\n",
  "\r\n",
  "\r",
  "\u{b}",
  "\u{c}",
  "\u{85}",
  "\u{2028}",
  "\u{2029}",
]

test "every line of a requirement counts, however its lines end" (seed: u64) {
  var rng = random.new(seed)
  for line_end in line_ends {
    (first, second, run) = (random_rule(edit rng), random_rule(edit rng), random_run(edit rng))
    text = "({first.source()})  # One.{line_end}and ({second.source()})  # Two.{line_end}"
    expect compile(text).evaluate(run) == evaluate(:both(first, second), run)
    expect compile("{text} ?") fails ParseError(error)
      and (error.line, error.column, error.offset) == (3, 2, text.size + 1)
  }
}

test "recording for longer never overturns a verdict, moves it or narrows its margin" (seed: u64) {
  var rng = random.new(seed)
  for _ in 0..cases_per_seed {
    (rule, run) = (random_rule(edit rng), random_run(edit rng))
    var longer = copy run
    add_samples(edit rng, edit longer, 1 + rng.below(8))
    match evaluate(rule, run) {
      :passed(early) => if not rule.rests_on_end(true) {
        expect evaluate(rule, longer) is :passed(late)
          and late.margin >= early.margin
          and late.at_ms == early.at_ms
      }
      :failed(early) => if not rule.rests_on_end(false) {
        expect evaluate(rule, longer) is :failed(late)
          and late.margin <= early.margin
          and late.at_ms == early.at_ms
      }
      :undecided => {}
    }
  }
}

test "a verdict is dated at the first moment at which the model reaches it" (seed: u64) {
  var rng = random.new(seed)
  for _ in 0..cases_per_seed {
    (rule, run) = (random_rule(edit rng), random_run(edit rng))
    :passed(decision) | :failed(decision) = evaluate(rule, run) else continue
    expect run.times_ms[0] <= decision.at_ms <= last_time(run)
    expect model.judge(rule, run, decision.at_ms).verdict != model.maybe
    for earlier in run.times_ms[0]..decision.at_ms {
      expect model.judge(rule, run, earlier).verdict == model.maybe
    }
  }
}

test "what's said of the deciding samples is true, and was known by then" (seed: u64) {
  var rng = random.new(seed)
  for _ in 0..cases_per_seed {
    (rule, run) = (random_rule(edit rng), random_run(edit rng))
    :passed(decision) | :failed(decision) = evaluate(rule, run) else continue
    expect decision.samples.map(each => each.first_sample).is_sorted()
    for each in decision.samples {
      expect each.first_sample <= each.last_sample
      expect run.times_ms[each.last_sample] <= decision.at_ms
      for sample in each.first_sample..=each.last_sample {
        truth = model.check_sample(Check.from_label(each.condition), run, sample)
        expect (truth.verdict == model.yes) == each.is_met
      }
    }
  }
}

fn is_reported(samples: [Evidence], signal: Str, sample: Size) -> Bool {
  samples.any(each => {
    Check.from_label(each.condition).reads(signal)
      and each.first_sample <= sample <= each.last_sample
  })
}

test "changing all but the deciding samples leaves the verdict as it was" (seed: u64) {
  var rng = random.new(seed)
  for _ in 0..cases_per_seed {
    (rule, run) = (random_rule(edit rng), random_run(edit rng))
    :passed(decision) | :failed(decision) = evaluate(rule, run) else continue
    verdict = model.judge(rule, run, last_time(run)).verdict
    for _ in 0..5 {
      var changed = copy run
      for edit signal in changed.signals {
        for sample in 0..run.times_ms.size {
          if is_reported(decision.samples, signal.name, sample) { continue }
          signal.values[sample] = random_value(edit rng, signal.name)
        }
      }

      expect model.judge(rule, changed, decision.at_ms).verdict == verdict
    }
  }
}

test "the margin is that of the sample that's named for it" (seed: u64) {
  var rng = random.new(seed)
  for _ in 0..cases_per_seed {
    (rule, run) = (random_rule(edit rng), random_run(edit rng))
    :passed(decision) | :failed(decision) = evaluate(rule, run) else continue
    named = decision.margin_sample
    truth = model.check_sample(Check.from_label(named.condition), run, named.first_sample)
    expect named.first_sample == named.last_sample
    expect (truth.verdict == model.yes) == named.is_met
    expect truth.low.abs() == decision.margin.abs()
  }
}

// The pedal has five positions, so most runs have ties, and some pass while others fail.
test "the margin's sample is the hardest braking of the weakest stop" (seed: u64) {
  var rng = random.new(seed)
  requirement = compile("always[0, 20] (hazard implies eventually[0, 3] (brake > 0.5))")
  for _ in 0..cases_per_seed {
    hazard = List.filled_by(24, now => if now == 20 or rng.below(4) == 0 { 1.0 } else { 0.0 })
    brake = List.filled_by(24, _ => F64(rng.below(5)))
    times_ms = List.filled_by(24, now => now)
    run = recorded(times_ms, [("hazard", hazard), ("brake", brake)])
    :passed(decision) | :failed(decision) =
      requirement.evaluate(run) else panic("the run outlasts every window")

    starts = times_ms.filter(now => now <= 20 and hazard[now] != 0.0)
    hardest = List.filled_by(21, now => brake[now..now + 4].max() else panic("it has four samples"))
    named = decision.margin_sample.first_sample
    expect starts.any(start => {
      start <= named <= start + 3
        and brake[named] == hardest[start]
        and starts.all(other => hardest[start] <= hardest[other])
    })
  }
}

// Returns the run with its clock starting at `start_ms`, and a gap this long before some samples.
fn with_gaps(run: Recording, start_ms: Int, is_after_gap: [Bool], gap: Int) -> Recording {
  var times_ms: List<Int> = [start_ms]
  for i in 1..run.times_ms.size {
    step = if is_after_gap[i] { gap } else { run.times_ms[i] - run.times_ms[i - 1] }
    times_ms.push(times_ms[i - 1] + step)
  }

  Recording { ..run, times_ms }
}

// The model can't go through years of milliseconds, so it judges the run with its gaps cut short.
test "a gap of years gives the same outcome as one that's just too long to see across" (seed: u64) {
  var rng = random.new(seed)
  for _ in 0..cases_per_seed {
    (rule, run) = (random_rule(edit rng), random_run(edit rng))
    is_after_gap = run.times_ms.map(_ => rng.below(6) == 0)
    start_ms = [Int.min_value(), -1, 8_000_000_000_000_000_000][rng.below(3)]
    short = with_gaps(run, 0, is_after_gap, long_gap)
    long = with_gaps(run, start_ms, is_after_gap, 1 << (32 + rng.below(25)))

    truth = model.judge(rule, short, last_time(short))
    match evaluate(rule, short) {
      :passed(decision) => {
        expect truth.verdict == model.yes and decision.margin == truth.low
        expect evaluate(rule, long) == :passed(on_other_clock(decision, short, long))
      }
      :failed(decision) => {
        expect truth.verdict == model.no and decision.margin == truth.high
        expect evaluate(rule, long) == :failed(on_other_clock(decision, short, long))
      }
      :undecided => expect truth.verdict == model.maybe and evaluate(rule, long) is :undecided
    }
  }
}

// Moves a decision to another clock, on which it comes just as long after the same sample.
fn on_other_clock(decision: Decision, from: Recording, to: Recording) -> Decision {
  sample = from.times_ms.count(time => time <= decision.at_ms) - 1
  Decision { ..decision, at_ms: to.times_ms[sample] + (decision.at_ms - from.times_ms[sample]) }
}
