// Compiles timed requirements about driving, and scores recorded runs against them.

pub module

import scan
import ./src/evidence
import ./src/formula
import ./src/outcome
import ./src/parser
import ./src/reaction
import ./src/recording { Samples }
import ./src/run { Run }
import ./src/score { Score }
import ./src/scorecard
import ./src/study

pub type Signal = recording.Signal
pub type Recording = recording.Recording
pub type BadRecording = recording.BadRecording
pub type Evidence = evidence.Evidence
pub type Decision = outcome.Decision
pub type Outcome = outcome.Outcome
pub type ParseError = scan.ParseError
pub type Response = study.Response
pub type BadStudy = study.BadStudy
pub type Reaction = reaction.Reaction
pub type Event = scorecard.Event
pub type RunVerdict = scorecard.RunVerdict
pub type Scorecard = scorecard.Scorecard

// A compiled requirement, which can score any number of recordings.
pub type Requirement { compiled: parser.Compiled }

// Compiles a requirement such as `always[0, end] (hazard implies eventually[0, 2s] (brake > 0.5))`.
// Here and in a study, a text that isn't UTF-8 is refused like any other that can't be read.
export fn compile(text: [u8]) -> Requirement fails ParseError {
  claim never panics except ["deep recursion"]
  claim terminates

  Requirement { compiled: parser.parse(text) }
}

// Scores a run, starting at its first sample. The recording is read in place, and isn't kept.
export fn Requirement.evaluate(self, run: Recording) -> Outcome fails BadRecording {
  claim never panics except ["deep recursion"]
  claim terminates

  // **Sign.** A positive margin always goes with a pass, and a negative one with a failure.
  claim if succeeds and result is :passed(decision) { decision.margin >= 0.0 }
  claim if succeeds and result is :failed(decision) { decision.margin <= 0.0 }

  // **Refusal.** A recording is refused if it can't be read, and for no other reason.
  claim succeeds == run.is_readable(@compiled.signals)

  // **Meaning.** The verdict, the margin and the moment are those that the formula's meaning gives.
  claim if succeeds and run.times_ms.is_empty() { result is :undecided }
  claim if succeeds and not run.times_ms.is_empty() {
    if Samples.of(run, @compiled.signals) returns checked
        and checked.tracks(@compiled.conditions) returns tracks {
      outcome.is_meant(result, @compiled.formula, Run.whole(checked, tracks).view, run.times_ms[0])
    }
  }

  // **Evidence.** What's said of the samples is true, and it forces the verdict.
  claim if succeeds and result is :passed(decision) | :failed(decision) {
    if Samples.of(run, @compiled.signals) returns checked {
      evidence.are_true(decision.samples, @compiled, checked, decision.at_ms)
        and evidence.are_enough(decision.samples, @compiled, run.times_ms, 0, result is :passed(_))
        and evidence.are_sorted(decision.samples)
        and evidence.is_measured_at(decision.margin_sample, @compiled, checked, decision.margin)
    }
  }

  // **Closest call.** The margin came from the sample that's named for it.
  claim if succeeds and result is :passed(decision) | :failed(decision) {
    if Samples.of(run, @compiled.signals) returns checked
        and checked.tracks(@compiled.conditions) returns tracks {
      evidence.is_origin(
        decision.margin_sample,
        @compiled,
        Run.whole(checked, tracks),
        0,
        result is :passed(_),
      )
    }
  }

  samples = Samples.of(run, @compiled.signals)
  if samples.times.is_empty() { return :undecided }

  var outcomes = outcome.judge(@compiled, samples, [0])
  outcomes.remove(0)
}

// Says in a sentence why a recording was refused.
export fn describe(problem: BadRecording) -> Text { "{problem}" }

// A compiled study, which can score each event of any number of recordings.
pub type Study { plan: study.Plan }

// Compiles a study. An event begins where the trigger starts to hold, unless it's been off for less
// than the quiet time, and the requirement is judged from there. If there's a response, each event
// also gets a reaction time. A stretch in which the trigger holds for less than the shortest time
// is a blip, and events are found as if it hadn't held then.
export fn compile_study(
  trigger: [u8],
  requirement: [u8],
  quiet_ms: Int = 0,
  response: Response? = none,
  shortest_ms: Int = 0,
) -> Study fails BadStudy {
  claim never panics except ["deep recursion"]
  claim terminates

  Study { plan: study.Plan.parse(trigger, requirement, quiet_ms, response, shortest_ms) }
}

// Scores each event of a run. The recording is read in place, and isn't kept.
export fn Study.evaluate(self, run: Recording) -> Scorecard fails BadRecording {
  claim never panics except ["deep recursion"]
  claim terminates

  @plan.score(run)
}

// Says in a sentence why a study was refused.
export fn describe_bad_study(problem: BadStudy) -> Text { "{problem}" }

// **No guessing.** However a run goes on, a verdict stands, and its margin can only widen. The
// exception is a verdict that something held, or never came, all the way to the `end`.
pub proof fn a_verdict_stands(requirement: Requirement, run: Recording, longer: Recording) {
  require run.is_start_of(longer)
  claim if requirement.evaluate(run) returns early and requirement.evaluate(longer) returns late {
    match early {
      :passed(first) => formula.rests_on_end(requirement.compiled.formula, true)
        or (late is :passed(second) and second.margin >= first.margin)
      :failed(first) => formula.rests_on_end(requirement.compiled.formula, false)
        or (late is :failed(second) and second.margin <= first.margin)
      :undecided => true
    }
  }

  compiled = requirement.compiled
  if run.times_ms.size > 0
      and Samples.of(run, compiled.signals) returns a
      and Samples.of(longer, compiled.signals) returns b
      and a.tracks(compiled.conditions) returns a_tracks
      and b.tracks(compiled.conditions) returns b_tracks {
    part = Run.whole(a, a_tracks).view
    whole = Run.whole(b, b_tracks).view
    prove every i in 0..a_tracks.size {
      every now in 0..a.end() + 1 { a_tracks[i].at(now) == b_tracks[i].at(now) }
    } by {
      recording.tracks_agree(a, b, compiled.conditions[i], a_tracks[i], b_tracks[i], now)
    }

    formula.outlooks_are_in_order(compiled.formula, whole, 0)
    if not formula.rests_on_end(compiled.formula, true) {
      formula.support_only_grows(compiled.formula, part, whole, true, 0)
      score.sorts_by_margin(
        Score(formula.meaning(compiled.formula, part, :gloomy, 0)),
        Score(formula.meaning(compiled.formula, whole, :gloomy, 0)),
      )
    }

    if not formula.rests_on_end(compiled.formula, false) {
      formula.support_only_grows(compiled.formula, part, whole, false, 0)
      score.sorts_by_margin(
        Score(formula.meaning(compiled.formula, whole, :hopeful, 0)),
        Score(formula.meaning(compiled.formula, part, :hopeful, 0)),
      )
    }
  }
}

// **The samples are enough.** Change any values of a run, so long as what its decision says of the
// deciding samples stays true. The verdict is then the same.
pub proof fn other_samples_dont_matter(
  requirement: Requirement,
  run: Recording,
  changed: Recording,
) {
  require changed.times_ms == run.times_ms
  claim if requirement.evaluate(run) returns before
      and requirement.evaluate(changed) returns after
      and Samples.of(changed, requirement.compiled.signals) returns checked
      and before is :passed(decision) | :failed(decision)
      and (every each in decision.samples {
        evidence.is_true(each, requirement.compiled, checked)
      }) {
    if before is :passed(_) { after is :passed(_) } else { after is :failed(_) }
  }

  compiled = requirement.compiled
  if run.times_ms.size > 0
      and Samples.of(changed, compiled.signals) returns samples
      and samples.tracks(compiled.conditions) returns tracks {
    view = Run.whole(samples, tracks).view
    formula.outlooks_are_in_order(compiled.formula, view, 0)
  }
}

// **Each event stands alone.** It has the verdict, the margin and the moment that the requirement
// gets on the recording cut to begin there.
pub proof fn an_event_is_judged_as_if_cut(
  given: Study,
  requirement: Requirement,
  run: Recording,
  cut: Recording,
  at: Size,
) {
  require identical(requirement.compiled, given.plan.requirement)
  claim if given.evaluate(run) returns card
      and at < card.scored().size
      and cut.is_rest_of(run, card.scored()[at].first_sample)
      and requirement.evaluate(cut) returns alone {
    outcome.agree(card.scored()[at].outcome, alone)
  }

  compiled = requirement.compiled
  if given.evaluate(run) returns card
      and at < card.scored().size
      and cut.is_rest_of(run, card.scored()[at].first_sample)
      and requirement.evaluate(cut) returns alone
      and Samples.of(run, compiled.signals) returns a
      and Samples.of(cut, compiled.signals) returns b
      and a.tracks(compiled.conditions) returns a_tracks
      and b.tracks(compiled.conditions) returns b_tracks {
    outcome.cutting_changes_nothing(
      compiled,
      Run.whole(a, a_tracks),
      Run.whole(b, b_tracks),
      card.scored()[at].first_sample,
      card.scored()[at].outcome,
      alone,
    )
  }
}

// **Events stand.** Recording for longer never moves or removes an event, or changes a reaction
// that wasn't unknown.
pub proof fn an_event_stands(given: Study, run: Recording, longer: Recording) {
  require run.is_start_of(longer)
  claim if given.evaluate(run) returns early and given.evaluate(longer) returns late {
    study.are_kept(early.events, late.events)
  }

  given.plan.keeps_events(run, longer)
}
