// Scores each event of a run separately.

part proofs/study

import scan { ParseError }
import ./blips
import ./cue { Cue }
import ./events
import ./order { is_rising }
import ./outcome
import ./parser { Compiled }
import ./reaction { Reaction }
import ./recording { BadRecording, Recording, Samples }
import ./run { Run }
import ./scorecard { Event, Scorecard }

// What counts as reacting to an event, such as `brake > 0.5`, and how long to wait for it.
pub data Response { text: [u8], limit_ms: Int }

// Why a study can't be compiled.
pub type BadStudy =
  | bad_trigger(ParseError)
  | bad_requirement(ParseError)
  | bad_response(ParseError)
  | negative_quiet_time
  | negative_limit
  | negative_shortest_time

BadStudy is Shown {
  fn text(self) -> Text {
    match self {
      :bad_trigger(error) => bad_text("trigger", error)
      :bad_requirement(error) => bad_text("requirement", error)
      :bad_response(error) => bad_text("response", error)
      :negative_quiet_time => "the quiet time can't be negative"
      :negative_limit => "the response's time limit can't be negative"
      :negative_shortest_time => "the shortest time can't be negative"
    }
  }
}

fn bad_text(name: Str, error: ParseError) -> Text {
  "bad {name}, at line {error.line}, column {error.column}: {error.message}"
}

type NonNegative = Int where it >= 0

// A study's texts, once they've been compiled, and its times.
pub data Plan {
  trigger: Cue,
  requirement: Compiled,
  quiet_ms: NonNegative,
  stopwatch: Stopwatch?,
  shortest_ms: NonNegative,
}

// A response, once it's been compiled.
pub data Stopwatch { response: Cue, limit_ms: NonNegative }

pub fn Plan.parse(
  trigger: [u8],
  requirement: [u8],
  quiet_ms: Int,
  response: Response?,
  shortest_ms: Int,
) -> Plan fails BadStudy {
  claim if succeeds {
    result.quiet_ms == quiet_ms
      and result.shortest_ms == shortest_ms
      and (result.stopwatch is none) == (response is none)
  }

  claim if succeeds and response is some(given) and result.stopwatch is some(stopwatch) {
    stopwatch.limit_ms == given.limit_ms
  }

  Plan {
    trigger: Cue.parse(trigger) catch e { fail BadStudy.bad_trigger(e) },
    requirement: parser.parse(requirement) catch e { fail BadStudy.bad_requirement(e) },
    quiet_ms: NonNegative.of(quiet_ms) else fail BadStudy.negative_quiet_time,
    stopwatch: response.map(given => Stopwatch {
      response: Cue.parse(given.text) catch e { fail BadStudy.bad_response(e) },
      limit_ms: NonNegative.of(given.limit_ms) else fail BadStudy.negative_limit,
    }),
    shortest_ms: NonNegative.of(shortest_ms) else fail BadStudy.negative_shortest_time,
  }
}

pub spec fn Plan.can_read(self, run: Recording) -> Bool {
  run.is_readable(@trigger.compiled.signals)
    and run.is_readable(@requirement.signals)
    and if @stopwatch is some(stopwatch) {
      run.is_readable(stopwatch.response.compiled.signals)
    } else {
      true
    }
}

pub spec fn firsts_of(found: [Event]) -> [Size] { found.map(event => event.first_sample) }

// Whether this is the reaction to one of the events that begin at these samples. The first
// `sure` of them are known not to be blips.
pub spec fn Stopwatch.gives(
  self,
  measured: Reaction,
  samples: Samples,
  firsts: [Size],
  sure: Int,
  at: Int,
) -> Bool {
  0 <= at < firsts.size
    and reaction.is_reaction(
      measured,
      samples.times,
      @response.truths(samples),
      @limit_ms,
      firsts[at],
      if at + 1 < firsts.size { firsts[at + 1] } else { samples.times.size },
      at + 1 < sure,
    )
}

pub fn Plan.score(self, run: Recording) -> Scorecard fails BadRecording {
  // **Refusal.** A recording is refused if it can't be read for one of the texts, and for no other
  // reason.
  claim succeeds == @can_read(run)

  // **Events.** Every event is listed once, in order. One that may yet be a blip is kept apart.
  claim if succeeds and Samples.of(run, @trigger.compiled.signals) returns checked {
    events.are_beginnings(
      firsts_of(result.scored()),
      run.times_ms,
      blips.erased(run.times_ms, @trigger.truths(checked), @shortest_ms),
      @quiet_ms,
    )
  }

  claim if succeeds {
    every i in 0..result.scored().size {
      blips.is_in_doubt(run.times_ms, @shortest_ms, result.scored()[i].first_sample)
        == (i >= result.events.size)
    }
  }

  // **Real events.** From each one's first sample, the trigger holds throughout the shortest time.
  claim if succeeds and Samples.of(run, @trigger.compiled.signals) returns checked {
    every event in result.scored() {
      every sample in event.first_sample..run.times_ms.size {
        if run.times_ms[sample] - event.time_ms < @shortest_ms { @trigger.truths(checked)[sample] }
      }
    }
  }

  // **No shortest time.** There are then no blips, and events begin as the trigger was recorded.
  claim if succeeds
      and @shortest_ms == 0
      and Samples.of(run, @trigger.compiled.signals) returns checked {
    result.blips == 0
      and result.possible_event is none
      and events.are_beginnings(
        firsts_of(result.events),
        run.times_ms,
        @trigger.truths(checked),
        @quiet_ms,
      )
  }

  // **Blips.** Each is counted, and none is listed as an event.
  claim if succeeds and Samples.of(run, @trigger.compiled.signals) returns checked {
    result.blips == blips.count_before(
      run.times_ms,
      @trigger.truths(checked),
      @shortest_ms,
      run.times_ms.size,
    )
      and every event in result.scored() {
        not blips.is_in_blip(
          run.times_ms,
          @trigger.truths(checked),
          @shortest_ms,
          event.first_sample,
        )
      }
  }

  claim if succeeds {
    every event in result.scored() {
      event.first_sample < run.times_ms.size
        and event.time_ms == run.times_ms[event.first_sample]
        and event.is_under_way == (event.first_sample == 0)
        and (event.reaction is none) == (@stopwatch is none)
    }
  }

  // **Outcomes.** Each is the requirement's, judged from the event's first sample.
  claim if succeeds {
    every event in result.scored() { outcome.has_sign(event.outcome) }
  }

  claim if succeeds
      and result.scored().size > 0
      and Samples.of(run, @requirement.signals) returns checked {
    checked.tracks(@requirement.conditions) returns _
  }

  claim if succeeds
      and result.scored().size > 0
      and Samples.of(run, @requirement.signals) returns checked
      and checked.tracks(@requirement.conditions) returns tracks {
    every event in result.scored() {
      outcome.is_from(event.outcome, @requirement, Run.whole(checked, tracks), event.first_sample)
    }
  }

  // **Reactions.** Each is timed from its own event, and stops at the next.
  claim if succeeds
      and @stopwatch is some(stopwatch)
      and Samples.of(run, stopwatch.response.compiled.signals) returns checked {
    every i in 0..result.scored().size {
      result.scored()[i].reaction is some(measured)
        and stopwatch.gives(measured, checked, firsts_of(result.scored()), result.events.size, i)
    }
  }

  // **The run.** Its counts, its verdict and its worst event follow from its events.
  claim if succeeds { scorecard.adds_up(result) }

  var trigger = @trigger.states(Samples.of(run, @trigger.compiled.signals))
  samples = Samples.of(run, @requirement.signals)

  spec recorded = trigger
  blip_count = blips.erase(samples, edit trigger, @shortest_ms)
  firsts = events.beginnings(samples, trigger, @quiet_ms)
  proof events_last(samples.times, recorded, @shortest_ms, @quiet_ms, firsts)
  sure = blips.count_sure(samples, firsts, @shortest_ms)
  reactions = @stopwatch.map(stopwatch => stopwatch.reactions(run, firsts, sure))
  outcomes = outcome.judge(@requirement, samples, firsts)
  spec all_outcomes = outcomes
  var found = List<Event>()
  for i, judged in take outcomes {
    invariant found.size == i
    invariant every j in 0..i {
      found[j].first_sample == firsts[j]
        and found[j].time_ms == samples.times[firsts[j]]
        and found[j].is_under_way == (firsts[j] == 0)
        and identical(found[j].outcome, all_outcomes[j])
        and found[j].reaction == reactions.map(each => each[j])
    }

    first = firsts[i]
    found.push(Event {
      first_sample: first,
      time_ms: samples.times[first],
      is_under_way: first == 0,
      outcome: judged,
      reaction: reactions.map(each => each[i]),
    })
  }

  prove firsts_of(found) == firsts
  possible_event = if sure < found.size { found.pop() } else { none }
  scorecard.sum_up(found, blip_count, possible_event)
}

fn Stopwatch.reactions(self, run: Recording, firsts: [Size], sure: Size) -> List<Reaction>
    fails BadRecording {
  proved require is_rising(firsts), every first in firsts { first < run.times_ms.size }

  claim succeeds == run.is_readable(@response.compiled.signals)
  claim if succeeds { result.size == firsts.size }
  claim if succeeds and Samples.of(run, @response.compiled.signals) returns checked {
    every i in 0..firsts.size { @gives(result[i], checked, firsts, sure, i) }
  }

  samples = Samples.of(run, @response.compiled.signals)
  states = @response.states(samples)
  List.filled_by(firsts.size, i => {
    next = firsts.get(i + 1) else samples.times.size
    reaction.measure(samples, states, @limit_ms, firsts[i], next, i + 1 < sure)
  })
}
