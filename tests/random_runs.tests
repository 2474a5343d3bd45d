// Tries the library's rules on random requirements and runs.

import drivescore { Outcome, Recording, compile }
import random
import ./cases { Rule, add_samples, random_rule, random_run }
import ./model

const cases_per_seed = 20

fn evaluate(rule: Rule, run: Recording) -> Outcome { compile(rule.source()).evaluate(run) }

fn last_time(run: Recording) -> Int { run.times_ms[run.times_ms.size - 1] }

test "the verdict and the margin are the model's" (seed: u64) {
  var rng = random.new(seed)
  for _ in 0..cases_per_seed {
    (rule, run) = (random_rule(edit rng), random_run(edit rng))
    truth = model.judge(rule, run, last_time(run))
    match evaluate(rule, run) {
      :passed(decision) => expect truth.verdict == model.yes and decision.margin == truth.low
      :failed(decision) => expect truth.verdict == model.no and decision.margin == truth.high
      :undecided => expect truth.verdict == model.maybe
    }
  }
}

test "recording for longer never overturns a verdict, or narrows its margin" (seed: u64) {
  var rng = random.new(seed)
  for _ in 0..cases_per_seed {
    (rule, run) = (random_rule(edit rng), random_run(edit rng))
    if rule.source().contains("end]") { continue }  // Such a window grows with the recording.

    var longer = copy run
    add_samples(edit rng, edit longer, 1 + rng.below(8))
    match evaluate(rule, run) {
      :passed(early) =>
        expect evaluate(rule, longer) is :passed(late) and late.margin >= early.margin
      :failed(early) =>
        expect evaluate(rule, longer) is :failed(late) and late.margin <= early.margin
      :undecided => {}
    }
  }
}

test "a verdict is dated at the first moment at which the model reaches it" (seed: u64) {
  var rng = random.new(seed)
  for _ in 0..cases_per_seed {
    (rule, run) = (random_rule(edit rng), random_run(edit rng))
    :passed(decision) | :failed(decision) = evaluate(rule, run) else continue
    expect run.times_ms[0] <= decision.at_ms <= last_time(run)
    expect model.judge(rule, run, decision.at_ms).verdict != model.maybe
    for earlier in run.times_ms[0]..decision.at_ms {
      expect model.judge(rule, run, earlier).verdict == model.maybe
    }
  }
}
