// Scores each event of a run separately.

import scan { ParseError }
import ./cue { Cue }
import ./events
import ./outcome
import ./parser { Compiled }
import ./recording { BadRecording, Recording, Samples }
import ./scorecard { Event, Scorecard }

// Why a study can't be compiled.
pub type BadStudy = bad_trigger(ParseError) | bad_requirement(ParseError) | negative_quiet_time

BadStudy is Shown {
  fn text(self) -> Text {
    match self {
      :bad_trigger(error) => bad_text("trigger", error)
      :bad_requirement(error) => bad_text("requirement", error)
      :negative_quiet_time => "the quiet time can't be negative"
    }
  }
}

fn bad_text(name: Str, error: ParseError) -> Text {
  "bad {name}, at line {error.line}, column {error.column}: {error.message}"
}

type NonNegative = Int where it >= 0

// A study's texts, once they've been compiled, and its times.
pub data Plan { trigger: Cue, requirement: Compiled, quiet_ms: NonNegative }

pub fn Plan.parse(trigger: Str, requirement: Str, quiet_ms: Int) -> Plan fails BadStudy {
  Plan {
    trigger: Cue.parse(trigger) catch e { fail BadStudy.bad_trigger(e) },
    requirement: parser.parse(requirement) catch e { fail BadStudy.bad_requirement(e) },
    quiet_ms: NonNegative.of(quiet_ms) else fail BadStudy.negative_quiet_time,
  }
}

pub fn Plan.score(self, run: Recording) -> Scorecard fails BadRecording {
  trigger = @trigger.states(run)
  samples = Samples.of(run, @requirement.signals)

  firsts = events.beginnings(samples, trigger, @quiet_ms)
  outcomes = outcome.judge(@requirement, samples, firsts)
  var found = List<Event>()
  for i, judged in take outcomes {
    first = firsts[i]
    found.push(Event {
      first_sample: first,
      time_ms: samples.times[first],
      is_under_way: first == 0,
      outcome: judged,
    })
  }

  Scorecard { events: found }
}
