// Scores each event of a run separately.

part study_rules, proofs/study

import scan { ParseError }
import ./blips
import ./cue { Cue }
import ./events { Onset }
import ./order { is_rising }
import ./outcome { Outcome }
import ./parser { Compiled }
import ./reaction { Reaction }
import ./recording { BadRecording, Recording, Samples }
import ./run { Run }
import ./scorecard { Event, Scorecard }

// What counts as reacting to an event, such as `brake > 0.5`, and how long to wait for it.
pub data Response { text: [u8], limit_ms: Int }

// Why a study can't be compiled.
pub type BadStudy =
  | bad_trigger(ParseError)
  | bad_requirement(ParseError)
  | bad_response(ParseError)
  | negative_quiet_time
  | negative_limit
  | negative_shortest_time

BadStudy is Shown {
  fn text(self) -> Text {
    match self {
      :bad_trigger(error) => bad_text("trigger", error)
      :bad_requirement(error) => bad_text("requirement", error)
      :bad_response(error) => bad_text("response", error)
      :negative_quiet_time => "the quiet time can't be negative"
      :negative_limit => "the response's time limit can't be negative"
      :negative_shortest_time => "the shortest time can't be negative"
    }
  }
}

fn bad_text(name: Str, error: ParseError) -> Text {
  "bad {name}, at line {error.line}, column {error.column}: {error.message}"
}

type NonNegative = Int where it >= 0

// A study's texts, once they've been compiled, and its times.
pub data Plan {
  trigger: Cue,
  requirement: Compiled,
  quiet_ms: NonNegative,
  stopwatch: Stopwatch?,
  shortest_ms: NonNegative,
}

// A response, once it's been compiled.
pub data Stopwatch { response: Cue, limit_ms: NonNegative }

pub fn Plan.parse(
  trigger: [u8],
  requirement: [u8],
  quiet_ms: Int,
  response: Response?,
  shortest_ms: Int,
) -> Plan fails BadStudy {
  claim if succeeds {
    result.quiet_ms == quiet_ms
      and result.shortest_ms == shortest_ms
      and (result.stopwatch is none) == (response is none)
  }

  claim if succeeds and response is some(given) and result.stopwatch is some(stopwatch) {
    stopwatch.limit_ms == given.limit_ms
  }

  Plan {
    trigger: Cue.parse(trigger) catch e { fail BadStudy.bad_trigger(e) },
    requirement: parser.parse(requirement) catch e { fail BadStudy.bad_requirement(e) },
    quiet_ms: NonNegative.of(quiet_ms) else fail BadStudy.negative_quiet_time,
    stopwatch: response.map(given => Stopwatch {
      response: Cue.parse(given.text) catch e { fail BadStudy.bad_response(e) },
      limit_ms: NonNegative.of(given.limit_ms) else fail BadStudy.negative_limit,
    }),
    shortest_ms: NonNegative.of(shortest_ms) else fail BadStudy.negative_shortest_time,
  }
}

// Scores each event of a run. src/study_rules.stet spells out what the claims say.
pub fn Plan.score(self, run: Recording) -> Scorecard fails BadRecording {
  claim succeeds == @can_read(run)

  claim if succeeds { scorecard.adds_up(result) }
  claim if succeeds and Samples.of(run, @trigger.compiled.signals) returns checked {
    @lists_events(result, checked)
      and @has_real_events(result, checked)
      and @counts_blips(result, checked)
      and @does_without_blips(result, checked)
  }

  claim if succeeds
      and result.scored().size > 0
      and Samples.of(run, @requirement.signals) returns checked {
    checked.tracks(@requirement.conditions) returns _
      and if checked.tracks(@requirement.conditions) returns tracks {
        @judges_events(result, Run.whole(checked, tracks))
      }
  }

  claim if succeeds { @times_events(result, run) }

  checked = @check(run)
  (onsets, blip_count) = @find_onsets(checked.trigger)
  reactions = if @stopwatch is some(stopwatch) and checked.response is some(samples) {
    stopwatch.reactions(samples, onsets)
  } else {
    none
  }

  outcomes = outcome.judge(@requirement, checked.requirement, onsets.map(onset => onset.sample))
  card = make_card(run.times_ms, onsets, outcomes, reactions, blip_count)
  prove firsts_of(card.scored()) == samples_of(onsets)
  card
}

// The samples that each of a study's texts reads.
data Checked { trigger: Samples, requirement: Samples, response: Samples? }

// Every refusal of a recording comes from here, in this order.
fn Plan.check(self, run: Recording) -> Checked fails BadRecording {
  Checked {
    trigger: Samples.of(run, @trigger.compiled.signals),
    requirement: Samples.of(run, @requirement.signals),
    response: @stopwatch.map(stopwatch => Samples.of(run, stopwatch.response.compiled.signals)),
  }
}

// Returns where each event begins, and how many blips there were.
fn Plan.find_onsets(self, samples: Samples) -> (List<Onset>, Size) {
  proved require samples.columns.size == @trigger.compiled.signals.size
  claim @are_onsets(result.0, samples)
  claim result.1
    == blips.count_before(samples.times, @trigger.truths(samples), @shortest_ms, samples.times.size)

  var trigger = @trigger.states(samples)
  blip_count = blips.erase(samples, edit trigger, @shortest_ms)
  firsts = events.beginnings(samples, trigger, @quiet_ms)
  proof events_last(samples.times, @trigger.truths(samples), @shortest_ms, @quiet_ms, firsts)
  onsets = firsts.map(sample => {
    Onset { sample, may_be_blip: blips.may_be_blip(samples, sample, @shortest_ms) }
  })

  prove samples_of(onsets) == firsts
  (onsets, blip_count)
}

// Times each event.
fn Stopwatch.reactions(self, samples: Samples, onsets: [Onset]) -> List<Reaction> {
  proved require samples.columns.size == @response.compiled.signals.size
  proved require are_in_order(onsets, samples.times.size)
  claim result.size == onsets.size
  claim every i in 0..onsets.size {
    @gives(result[i], samples, samples_of(onsets), count_sure(onsets), i)
  }

  states = @response.states(samples)
  List.filled_by(onsets.size, i => {
    reaction.measure(samples, states, @limit_ms, onsets[i].sample, onsets.get(i + 1))
  })
}

// There's an outcome for each onset, and if the study has a response, a reaction.
fn make_card(
  times: [Int],
  onsets: [Onset],
  take outcomes: List<Outcome>,
  reactions: List<Reaction>?,
  blip_count: Size,
) -> Scorecard {
  proved require are_in_order(onsets, times.size), outcomes.size == onsets.size
  proved require if reactions is some(each) { each.size == onsets.size }
  proved require every each in outcomes { outcome.has_sign(each) }
  claim result.scored().size == onsets.size and result.events.size == count_sure(onsets)
  claim every i in 0..onsets.size {
    is_event(
      result.scored()[i],
      times,
      onsets[i],
      (old outcomes)[i],
      reactions.map(each => each[i]),
    )
  }

  claim result.blips == blip_count and scorecard.adds_up(result)

  var found = List<Event>(), possible_event: Event? = none
  found.reserve(onsets.size)
  for i, judged in take outcomes {
    invariant found.size == min(i, count_sure(onsets))
    invariant (possible_event is none) == (i == found.size)

    onset = onsets[i]
    event = Event {
      first_sample: onset.sample,
      time_ms: times[onset.sample],
      is_under_way: onset.sample == 0,
      outcome: judged,
      reaction: reactions.map(each => each[i]),
    }

    if onset.may_be_blip { possible_event = event } else { found.push(event) }
  }

  scorecard.sum_up(found, blip_count, possible_event)
}
