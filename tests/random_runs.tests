// Tries the library's rules on random requirements and runs.

import drivescore { Evidence, Outcome, Recording, compile }
import random
import ./cases { Check, Rule, add_samples, random_rule, random_run, random_value }
import ./model

const cases_per_seed = 20

fn evaluate(rule: Rule, run: Recording) -> Outcome { compile(rule.source()).evaluate(run) }

fn last_time(run: Recording) -> Int { run.times_ms[run.times_ms.size - 1] }

test "the verdict and the margin are the model's" (seed: u64) {
  var rng = random.new(seed)
  for _ in 0..cases_per_seed {
    (rule, run) = (random_rule(edit rng), random_run(edit rng))
    truth = model.judge(rule, run, last_time(run))
    match evaluate(rule, run) {
      :passed(decision) => expect truth.verdict == model.yes and decision.margin == truth.low
      :failed(decision) => expect truth.verdict == model.no and decision.margin == truth.high
      :undecided => expect truth.verdict == model.maybe
    }
  }
}

test "recording for longer never overturns a verdict, moves it or narrows its margin" (seed: u64) {
  var rng = random.new(seed)
  for _ in 0..cases_per_seed {
    (rule, run) = (random_rule(edit rng), random_run(edit rng))
    var longer = copy run
    add_samples(edit rng, edit longer, 1 + rng.below(8))
    match evaluate(rule, run) {
      :passed(early) => if not rule.rests_on_end(true) {
        expect evaluate(rule, longer) is :passed(late)
          and late.margin >= early.margin
          and late.at_ms == early.at_ms
      }
      :failed(early) => if not rule.rests_on_end(false) {
        expect evaluate(rule, longer) is :failed(late)
          and late.margin <= early.margin
          and late.at_ms == early.at_ms
      }
      :undecided => {}
    }
  }
}

test "a verdict is dated at the first moment at which the model reaches it" (seed: u64) {
  var rng = random.new(seed)
  for _ in 0..cases_per_seed {
    (rule, run) = (random_rule(edit rng), random_run(edit rng))
    :passed(decision) | :failed(decision) = evaluate(rule, run) else continue
    expect run.times_ms[0] <= decision.at_ms <= last_time(run)
    expect model.judge(rule, run, decision.at_ms).verdict != model.maybe
    for earlier in run.times_ms[0]..decision.at_ms {
      expect model.judge(rule, run, earlier).verdict == model.maybe
    }
  }
}

test "what's said of the deciding samples is true, and was known by then" (seed: u64) {
  var rng = random.new(seed)
  for _ in 0..cases_per_seed {
    (rule, run) = (random_rule(edit rng), random_run(edit rng))
    :passed(decision) | :failed(decision) = evaluate(rule, run) else continue
    expect decision.samples.map(each => each.first_sample).is_sorted()
    for each in decision.samples {
      expect each.first_sample <= each.last_sample
      expect run.times_ms[each.last_sample] <= decision.at_ms
      for sample in each.first_sample..=each.last_sample {
        truth = model.check_sample(Check.from_label(each.condition), run, sample)
        expect (truth.verdict == model.yes) == each.is_met
      }
    }
  }
}

fn is_reported(samples: [Evidence], signal: Str, sample: Size) -> Bool {
  samples.any(each => {
    Check.from_label(each.condition).reads(signal)
      and each.first_sample <= sample <= each.last_sample
  })
}

test "changing all but the deciding samples leaves the verdict as it was" (seed: u64) {
  var rng = random.new(seed)
  for _ in 0..cases_per_seed {
    (rule, run) = (random_rule(edit rng), random_run(edit rng))
    :passed(decision) | :failed(decision) = evaluate(rule, run) else continue
    verdict = model.judge(rule, run, last_time(run)).verdict
    for _ in 0..5 {
      var changed = copy run
      for edit signal in changed.signals {
        for sample in 0..run.times_ms.size {
          if is_reported(decision.samples, signal.name, sample) { continue }
          signal.values[sample] = random_value(edit rng, signal.name)
        }
      }

      expect model.judge(rule, changed, decision.at_ms).verdict == verdict
    }
  }
}

test "the margin is that of the sample that's named for it" (seed: u64) {
  var rng = random.new(seed)
  for _ in 0..cases_per_seed {
    (rule, run) = (random_rule(edit rng), random_run(edit rng))
    :passed(decision) | :failed(decision) = evaluate(rule, run) else continue
    named = decision.margin_sample
    truth = model.check_sample(Check.from_label(named.condition), run, named.first_sample)
    expect named.first_sample == named.last_sample
    expect (truth.verdict == model.yes) == named.is_met
    expect truth.low.abs() == decision.margin.abs()
  }
}
