// Scores each event of a run separately.

import scan { ParseError }
import ./cue { Cue }
import ./events
import ./outcome
import ./parser { Compiled }
import ./reaction { Reaction }
import ./recording { BadRecording, Recording, Samples }
import ./scorecard { Event, Scorecard }

// What counts as reacting to an event, such as `brake > 0.5`, and how long to wait for it.
pub data Response { text: Text, limit_ms: Int }

// Why a study can't be compiled.
pub type BadStudy =
  | bad_trigger(ParseError)
  | bad_requirement(ParseError)
  | bad_response(ParseError)
  | negative_quiet_time
  | negative_limit

BadStudy is Shown {
  fn text(self) -> Text {
    match self {
      :bad_trigger(error) => bad_text("trigger", error)
      :bad_requirement(error) => bad_text("requirement", error)
      :bad_response(error) => bad_text("response", error)
      :negative_quiet_time => "the quiet time can't be negative"
      :negative_limit => "the response's time limit can't be negative"
    }
  }
}

fn bad_text(name: Str, error: ParseError) -> Text {
  "bad {name}, at line {error.line}, column {error.column}: {error.message}"
}

type NonNegative = Int where it >= 0

// A study's texts, once they've been compiled, and its times.
pub data Plan { trigger: Cue, requirement: Compiled, quiet_ms: NonNegative, stopwatch: Stopwatch? }

// A response, once it's been compiled.
pub data Stopwatch { response: Cue, limit_ms: NonNegative }

pub fn Plan.parse(trigger: Str, requirement: Str, quiet_ms: Int, response: Response?) -> Plan
    fails BadStudy {
  Plan {
    trigger: Cue.parse(trigger) catch e { fail BadStudy.bad_trigger(e) },
    requirement: parser.parse(requirement) catch e { fail BadStudy.bad_requirement(e) },
    quiet_ms: NonNegative.of(quiet_ms) else fail BadStudy.negative_quiet_time,
    stopwatch: response.map(given => Stopwatch {
      response: Cue.parse(given.text) catch e { fail BadStudy.bad_response(e) },
      limit_ms: NonNegative.of(given.limit_ms) else fail BadStudy.negative_limit,
    }),
  }
}

pub fn Plan.score(self, run: Recording) -> Scorecard fails BadRecording {
  trigger = @trigger.states(Samples.of(run, @trigger.compiled.signals))
  samples = Samples.of(run, @requirement.signals)

  firsts = events.beginnings(samples, trigger, @quiet_ms)
  reactions = @stopwatch.map(stopwatch => stopwatch.reactions(run, firsts))
  outcomes = outcome.judge(@requirement, samples, firsts)
  var found = List<Event>()
  for i, judged in take outcomes {
    first = firsts[i]
    found.push(Event {
      first_sample: first,
      time_ms: samples.times[first],
      is_under_way: first == 0,
      outcome: judged,
      reaction: reactions.map(each => each[i]),
    })
  }

  scorecard.sum_up(found)
}

fn Stopwatch.reactions(self, run: Recording, firsts: [Size]) -> List<Reaction> fails BadRecording {
  samples = Samples.of(run, @response.compiled.signals)
  states = @response.states(samples)
  List.filled_by(firsts.size, i => {
    next = firsts.get(i + 1) else samples.times.size
    reaction.measure(samples, states, @limit_ms, firsts[i], next)
  })
}
