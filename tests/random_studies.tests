// Tries the rules for studies on random ones.

import drivescore {
  Decision, Event, Evidence, Outcome, Recording, Response, Scorecard, compile, compile_study,
}
import random { Rng }
import ../src/fixtures { recorded }
import ./generators { Rule, add_samples, random_cue, random_rule, random_run }
import ./model

// Half of them have a shortest time.
const cases_per_seed = 40

data Case {
  trigger: Rule,
  rule: Rule,
  quiet_ms: Int,
  response: Rule,
  limit_ms: Int,
  shortest_ms: Int,
  run: Recording,
}

fn random_case(edit rng: Rng) -> Case {
  var run = random_run(edit rng)
  add_samples(edit rng, edit run, rng.below(24))
  Case {
    trigger: random_cue(edit rng),
    rule: random_rule(edit rng),
    quiet_ms: rng.below(2) * rng.below(8),
    response: random_cue(edit rng),
    limit_ms: rng.below(10),
    shortest_ms: rng.below(2) * (1 + rng.below(10)),
    run,
  }
}

fn Case.score(self, run: Recording) -> Scorecard {
  response = Response { text: @response.terse_source(), limit_ms: @limit_ms }
  compile_study(@trigger.terse_source(), @rule.source(), @quiet_ms, response, @shortest_ms)
    .evaluate(run)
}

fn with_possible_event(card: Scorecard) -> List<Event> {
  if card.possible_event is some(event) { card.events + [event] } else { card.events }
}

fn cut(run: Recording, first: Size, next: Size) -> Recording {
  signals = run.signals.map(each => (each.name, copy each.values[first..next]))
  recorded(run.times_ms[first..next], signals)
}

fn Case.check_against_model(self, run: Recording) {
  card = @score(run)
  found = model.find_events(@trigger, @quiet_ms, @shortest_ms, run)
  expect card.events.map(event => event.time_ms) == found.sure
  expect with_possible_event(card).map(event => event.time_ms) == found.possible
  expect card.blips == found.blips
  for event in with_possible_event(card) {
    expect run.times_ms[event.first_sample] == event.time_ms
    expect event.is_under_way == (event.time_ms == run.times_ms[0])
    expect event.reaction == model.reaction(@response, @limit_ms, run, event.time_ms, found)
  }
}

test "the events, the blips and the reactions are the model's" (seed: u64) {
  var rng = random.new(seed)
  for _ in 0..cases_per_seed {
    case = random_case(edit rng)
    case.check_against_model(case.run)
  }
}

// A random run seldom ends in a possible event while a reaction is still awaited. So this waits for
// longer, and ends the run at each sample in turn.
test "they're the model's wherever the recording ends" (seed: u64) {
  var rng = random.new(seed)
  for _ in 0..4 {
    case = Case { ..random_case(edit rng), limit_ms: rng.below(30), shortest_ms: 2 + rng.below(4) }
    for count in 1..=case.run.times_ms.size { case.check_against_model(cut(case.run, 0, count)) }
  }
}

fn renumbered_range(said: Evidence, first: Size) -> Evidence {
  Evidence {
    ..said,
    first_sample: first + said.first_sample,
    last_sample: first + said.last_sample,
  }
}

// Counts a decision's samples from the start of a recording that had `first` more before them.
fn renumbered(decision: Decision, first: Size) -> Decision {
  Decision {
    ..decision,
    margin_sample: renumbered_range(decision.margin_sample, first),
    samples: decision.samples.map(each => renumbered_range(each, first)),
  }
}

test "an event's whole outcome is that of the recording cut to begin there" (seed: u64) {
  var rng = random.new(seed)
  for _ in 0..cases_per_seed {
    case = random_case(edit rng)
    requirement = compile(case.rule.source())
    for event in with_possible_event(case.score(case.run)) {
      first = event.first_sample
      expected: Outcome = match requirement.evaluate(cut(case.run, first, case.run.times_ms.size)) {
        :passed(decision) => :passed(renumbered(decision, first))
        :failed(decision) => :failed(renumbered(decision, first))
        :undecided => :undecided
      }

      expect event.outcome == expected
    }
  }
}

test "recording for longer never moves an event, or changes a reaction that was known" (seed: u64) {
  var rng = random.new(seed)
  for _ in 0..4 {
    case = random_case(edit rng)
    late = case.score(case.run).events
    for count in 0..case.run.times_ms.size {
      early = case.score(cut(case.run, 0, count)).events
      expect early.size == late.count(event => {
        event.first_sample < count
          and case.run.times_ms[count - 1] + 1 - event.time_ms >= case.shortest_ms
      })

      for i, event in early {
        expect (event.first_sample, event.time_ms) == (late[i].first_sample, late[i].time_ms)
        expect event.reaction == :unknown or event.reaction == late[i].reaction
      }
    }
  }
}

// Returns the margin and the position of each event that had this verdict.
fn margins(events: [Event], is_met: Bool) -> List<(F64, Size)> {
  var found = List<(F64, Size)>()
  for at, event in events {
    :passed(decision) | :failed(decision) = event.outcome else continue
    if (event.outcome is :passed(_)) == is_met { found.push((decision.margin, at)) }
  }

  found
}

test "a run is summed up from its events" (seed: u64) {
  var rng = random.new(seed)
  for _ in 0..cases_per_seed {
    case = random_case(edit rng)
    card = case.score(case.run)
    (passes, failures) = (margins(card.events, true), margins(card.events, false))
    expect (card.passed, card.failed) == (passes.size, failures.size)
    expect card.passed + card.failed + card.undecided == card.events.size
    could_fail =
      card.undecided > 0 or (card.possible_event is some(event) and event.outcome is not :passed(_))
    expect match card.verdict {
      :untested => card.events.is_empty()
      :failed => card.failed > 0
      :undecided => card.failed == 0 and card.events.size > 0 and could_fail
      :passed => card.passed == card.events.size > 0 and not could_fail
    }

    ranked = failures.sorted_by(each => each) + passes.sorted_by(each => each)
    expect card.worst == ranked.first()?.1
  }
}
