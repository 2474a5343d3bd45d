// Why facts about moments can be put in terms of samples.

part of evidence

// Whether the facts about each verdict of each condition come in order, where they're side by side.
spec fn are_in_order(facts: [Fact]) -> Bool {
  every i in 1..facts.size {
    if facts[i - 1].condition == facts[i].condition and facts[i - 1].is_met == facts[i].is_met {
      facts[i - 1].span.first <= facts[i].span.first
    }
  }
}

// Whether this says what a fact does, of all the samples that are in force during its span.
spec fn Evidence.covers(self, fact: Fact, compiled: Compiled, times: [Int]) -> Bool {
  fact.condition < compiled.labels.size
    and @condition == compiled.labels[fact.condition]
    and @is_met == fact.is_met
    and @first_sample <= @last_sample < times.size
    and times[@first_sample] <= times[0] + fact.span.first
    and (@last_sample + 1 == times.size or times[0] + fact.span.last < times[@last_sample + 1])
}

spec fn are_covered(facts: [Fact], found: [Evidence], compiled: Compiled, times: [Int]) -> Bool {
  every fact in facts {
    any each in found { each.covers(fact, compiled, times) }
  }
}

// A condition's support at a known moment is its score at the sample that's then in force.
proof fn sample_gives_support(
  compiled: Compiled,
  run: Run,
  condition: Size,
  is_met: Bool,
  sample: Size,
  now: Int,
) {
  require run.is_for(compiled), condition < compiled.conditions.size
  require run.view.start <= now <= run.view.known, run.samples.is_in_force(sample, now)

  spec wanted = compiled.conditions[condition]
  claim run.samples.score(wanted, sample) returns _
  claim formula.support(:condition(condition), run.view, is_met, now)
    == score.toward(is_met, run.samples.score(wanted, sample))
  claim (formula.support(:condition(condition), run.view, is_met, now) >= 0)
    == (run.samples.meets(wanted, sample) == is_met)
}

// What's true all through a span is true of each sample that's in force during it.
proof fn samples_agree(compiled: Compiled, run: Run, fact: Fact, first: Size, last: Size) {
  require run.is_for(compiled), Standard { view: run.view, level: 0 }.accepts_fact(fact)
  require run.samples.is_in_force(first, fact.span.first),
    run.samples.is_in_force(last, fact.span.last)
  claim fact.condition < compiled.conditions.size
    and run.view.start <= fact.span.first
    and fact.span.last <= run.view.known
    and first <= last
  claim every sample in first..=last {
    run.samples.meets(compiled.conditions[fact.condition], sample) == fact.is_met
  }

  spec standard = Standard { view: run.view, level: 0 }
  prove every sample in first..=last {
    run.samples.meets(compiled.conditions[fact.condition], sample) == fact.is_met
  } by {
    spec now = max(fact.span.first, run.samples.times[sample] - run.samples.times[0])
    prove standard.accepts(:condition(fact.condition), fact.is_met, now)
  }
}

// And what's true of those samples is true all through the span.
proof fn moments_agree(compiled: Compiled, run: Run, fact: Fact, each: Evidence) {
  require run.is_for(compiled), run.view.start <= fact.span.first, fact.span.last <= run.view.known
  require each.covers(fact, compiled, run.samples.times), is_true(each, compiled, run.samples)
  claim Standard { view: run.view, level: 0 }.accepts_fact(fact)

  prove every now in fact.span.first..=fact.span.last {
    formula.support(:condition(fact.condition), run.view, fact.is_met, now) >= 0
  } by {
    spec sample = Size(recording.latest(run.samples.times, run.samples.times.size, now))
    prove each.first_sample <= sample <= each.last_sample
    sample_gives_support(compiled, run, fact.condition, fact.is_met, sample, now)
  }
}

proof fn covering_is_enough(
  compiled: Compiled,
  run: Run,
  facts: [Fact],
  found: [Evidence],
  is_met: Bool,
) {
  require run.is_for(compiled), Standard { view: run.view, level: 0 }.bears_out(facts)
  require force_verdict(facts, compiled.formula, is_met, run.view.start, run.view.end)
  require are_covered(facts, found, compiled, run.samples.times)
  claim are_enough(found, compiled, run.samples.times, run.view.start, is_met)

  prove every fact in facts {
    run.view.start <= fact.span.first and fact.span.last <= run.view.end
  }

  prove every other: Run {
    if other.is_for(compiled)
        and other.samples.times == run.samples.times
        and other.view.start == run.view.start
        and other.view.known == other.view.end
        and (every each in found { is_true(each, compiled, other.samples) }) {
      formula.is_certain(compiled.formula, other.view, is_met)
    }
  } by {
    spec standard = Standard { view: other.view, level: 0 }
    prove every fact in facts { standard.accepts_fact(fact) } by {
      if found.first_where(each => each.covers(fact, compiled, run.samples.times)) is some(each) {
        moments_agree(compiled, other, fact, each)
      }
    }
  }
}

// The sample that's named for a score's origin is the one that its margin was measured at.
pub proof fn origin_gives_margin(
  compiled: Compiled,
  run: Run,
  ruling: Ruling,
  found: Origin,
  said: Evidence,
) {
  require run.is_for(compiled), found.explains(compiled.formula, run.view, ruling)
  require names(said, compiled, run.samples, found)
  claim is_measured_at(said, compiled, run.samples, score.margin(ruling.score))
  claim is_origin(said, compiled, run, ruling.now, ruling.is_met())
}
