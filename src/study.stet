// Scores each event of a run separately.

part proofs/study

import scan { ParseError }
import ./blips
import ./cue { Cue }
import ./events { Onset }
import ./order { is_rising }
import ./outcome { Outcome }
import ./parser { Compiled }
import ./reaction { Reaction }
import ./recording { BadRecording, Recording, Samples }
import ./run { Run }
import ./scorecard { Event, Scorecard }

// What counts as reacting to an event, such as `brake > 0.5`, and how long to wait for it.
pub data Response { text: [u8], limit_ms: Int }

// Why a study can't be compiled.
pub type BadStudy =
  | bad_trigger(ParseError)
  | bad_requirement(ParseError)
  | bad_response(ParseError)
  | negative_quiet_time
  | negative_limit
  | negative_shortest_time

BadStudy is Shown {
  fn text(self) -> Text {
    match self {
      :bad_trigger(error) => bad_text("trigger", error)
      :bad_requirement(error) => bad_text("requirement", error)
      :bad_response(error) => bad_text("response", error)
      :negative_quiet_time => "the quiet time can't be negative"
      :negative_limit => "the response's time limit can't be negative"
      :negative_shortest_time => "the shortest time can't be negative"
    }
  }
}

fn bad_text(name: Str, error: ParseError) -> Text {
  "bad {name}, at line {error.line}, column {error.column}: {error.message}"
}

type NonNegative = Int where it >= 0

// A study's texts, once they've been compiled, and its times.
pub data Plan {
  trigger: Cue,
  requirement: Compiled,
  quiet_ms: NonNegative,
  stopwatch: Stopwatch?,
  shortest_ms: NonNegative,
}

// A response, once it's been compiled.
pub data Stopwatch { response: Cue, limit_ms: NonNegative }

pub fn Plan.parse(
  trigger: [u8],
  requirement: [u8],
  quiet_ms: Int,
  response: Response?,
  shortest_ms: Int,
) -> Plan fails BadStudy {
  claim if succeeds {
    result.quiet_ms == quiet_ms
      and result.shortest_ms == shortest_ms
      and (result.stopwatch is none) == (response is none)
  }

  claim if succeeds and response is some(given) and result.stopwatch is some(stopwatch) {
    stopwatch.limit_ms == given.limit_ms
  }

  Plan {
    trigger: Cue.parse(trigger) catch e { fail BadStudy.bad_trigger(e) },
    requirement: parser.parse(requirement) catch e { fail BadStudy.bad_requirement(e) },
    quiet_ms: NonNegative.of(quiet_ms) else fail BadStudy.negative_quiet_time,
    stopwatch: response.map(given => Stopwatch {
      response: Cue.parse(given.text) catch e { fail BadStudy.bad_response(e) },
      limit_ms: NonNegative.of(given.limit_ms) else fail BadStudy.negative_limit,
    }),
    shortest_ms: NonNegative.of(shortest_ms) else fail BadStudy.negative_shortest_time,
  }
}

pub spec fn Plan.can_read(self, run: Recording) -> Bool {
  run.is_readable(@trigger.compiled.signals)
    and run.is_readable(@requirement.signals)
    and if @stopwatch is some(stopwatch) {
      run.is_readable(stopwatch.response.compiled.signals)
    } else {
      true
    }
}

pub spec fn firsts_of(found: [Event]) -> [Size] { found.map(event => event.first_sample) }

// Whether this is the reaction to one of the events that begin at these samples. The first
// `sure` of them are known not to be blips.
pub spec fn Stopwatch.gives(
  self,
  measured: Reaction,
  samples: Samples,
  firsts: [Size],
  sure: Int,
  at: Int,
) -> Bool {
  0 <= at < firsts.size
    and reaction.is_reaction(
      measured,
      samples.times,
      @response.truths(samples),
      @limit_ms,
      firsts[at],
      if at + 1 < firsts.size { firsts[at + 1] } else { samples.times.size },
      at + 1 < sure,
    )
}

pub fn Plan.score(self, run: Recording) -> Scorecard fails BadRecording {
  // **Refusal.** A recording is refused if it can't be read for one of the texts, and for no other
  // reason.
  claim succeeds == @can_read(run)

  // **Events.** Every event is listed once, in order. One that may yet be a blip is kept apart.
  claim if succeeds and Samples.of(run, @trigger.compiled.signals) returns checked {
    events.are_beginnings(
      firsts_of(result.scored()),
      run.times_ms,
      blips.erased(run.times_ms, @trigger.truths(checked), @shortest_ms),
      @quiet_ms,
    )
  }

  claim if succeeds {
    every i in 0..result.scored().size {
      blips.is_in_doubt(run.times_ms, @shortest_ms, result.scored()[i].first_sample)
        == (i >= result.events.size)
    }
  }

  // **Real events.** From each one's first sample, the trigger holds throughout the shortest time.
  claim if succeeds and Samples.of(run, @trigger.compiled.signals) returns checked {
    every event in result.scored() {
      every sample in event.first_sample..run.times_ms.size {
        if run.times_ms[sample] - event.time_ms < @shortest_ms { @trigger.truths(checked)[sample] }
      }
    }
  }

  // **No shortest time.** There are then no blips, and events begin as the trigger was recorded.
  claim if succeeds
      and @shortest_ms == 0
      and Samples.of(run, @trigger.compiled.signals) returns checked {
    result.blips == 0
      and result.possible_event is none
      and events.are_beginnings(
        firsts_of(result.events),
        run.times_ms,
        @trigger.truths(checked),
        @quiet_ms,
      )
  }

  // **Blips.** Each is counted, and none is listed as an event.
  claim if succeeds and Samples.of(run, @trigger.compiled.signals) returns checked {
    result.blips == blips.count_before(
      run.times_ms,
      @trigger.truths(checked),
      @shortest_ms,
      run.times_ms.size,
    )
      and every event in result.scored() {
        not blips.is_in_blip(
          run.times_ms,
          @trigger.truths(checked),
          @shortest_ms,
          event.first_sample,
        )
      }
  }

  claim if succeeds {
    every event in result.scored() {
      event.first_sample < run.times_ms.size
        and event.time_ms == run.times_ms[event.first_sample]
        and event.is_under_way == (event.first_sample == 0)
        and (event.reaction is none) == (@stopwatch is none)
    }
  }

  // **Outcomes.** Each is the requirement's, judged from the event's first sample.
  claim if succeeds {
    every event in result.scored() { outcome.has_sign(event.outcome) }
  }

  claim if succeeds
      and result.scored().size > 0
      and Samples.of(run, @requirement.signals) returns checked {
    checked.tracks(@requirement.conditions) returns _
  }

  claim if succeeds
      and result.scored().size > 0
      and Samples.of(run, @requirement.signals) returns checked
      and checked.tracks(@requirement.conditions) returns tracks {
    every event in result.scored() {
      outcome.is_from(event.outcome, @requirement, Run.whole(checked, tracks), event.first_sample)
    }
  }

  // **Reactions.** Each is timed from its own event, and stops at the next.
  claim if succeeds
      and @stopwatch is some(stopwatch)
      and Samples.of(run, stopwatch.response.compiled.signals) returns checked {
    every i in 0..result.scored().size {
      result.scored()[i].reaction is some(measured)
        and stopwatch.gives(measured, checked, firsts_of(result.scored()), result.events.size, i)
    }
  }

  // **The run.** Its counts, its verdict and its worst event follow from its events.
  claim if succeeds { scorecard.adds_up(result) }

  checked = @check(run)
  (onsets, blip_count) = @find_onsets(checked.trigger)
  reactions = if @stopwatch is some(stopwatch) and checked.response is some(samples) {
    stopwatch.reactions(samples, onsets)
  } else {
    none
  }

  outcomes = outcome.judge(@requirement, checked.requirement, onsets.map(onset => onset.sample))
  card = make_card(run.times_ms, onsets, outcomes, reactions, blip_count)
  prove firsts_of(card.scored()) == samples_of(onsets)
  card
}

// The samples that each of a study's texts reads.
data Checked { trigger: Samples, requirement: Samples, response: Samples? }

// Every refusal of a recording comes from here, in this order.
fn Plan.check(self, run: Recording) -> Checked fails BadRecording {
  Checked {
    trigger: Samples.of(run, @trigger.compiled.signals),
    requirement: Samples.of(run, @requirement.signals),
    response: @stopwatch.map(stopwatch => Samples.of(run, stopwatch.response.compiled.signals)),
  }
}

// Returns where each event begins, and how many blips there were.
fn Plan.find_onsets(self, samples: Samples) -> (List<Onset>, Size) {
  proved require samples.columns.size == @trigger.compiled.signals.size
  claim @are_onsets(result.0, samples)
  claim result.1
    == blips.count_before(samples.times, @trigger.truths(samples), @shortest_ms, samples.times.size)

  var trigger = @trigger.states(samples)
  blip_count = blips.erase(samples, edit trigger, @shortest_ms)
  firsts = events.beginnings(samples, trigger, @quiet_ms)
  proof events_last(samples.times, @trigger.truths(samples), @shortest_ms, @quiet_ms, firsts)
  onsets = firsts.map(sample => {
    Onset { sample, may_be_blip: blips.may_be_blip(samples, sample, @shortest_ms) }
  })

  prove samples_of(onsets) == firsts
  (onsets, blip_count)
}

// Times each event.
fn Stopwatch.reactions(self, samples: Samples, onsets: [Onset]) -> List<Reaction> {
  proved require samples.columns.size == @response.compiled.signals.size
  proved require are_in_order(onsets, samples.times.size)
  claim result.size == onsets.size
  claim every i in 0..onsets.size {
    @gives(result[i], samples, samples_of(onsets), count_sure(onsets), i)
  }

  states = @response.states(samples)
  List.filled_by(onsets.size, i => {
    reaction.measure(samples, states, @limit_ms, onsets[i].sample, onsets.get(i + 1))
  })
}

// There's an outcome for each onset, and if the study has a response, a reaction.
fn make_card(
  times: [Int],
  onsets: [Onset],
  take outcomes: List<Outcome>,
  reactions: List<Reaction>?,
  blip_count: Size,
) -> Scorecard {
  proved require are_in_order(onsets, times.size), outcomes.size == onsets.size
  proved require if reactions is some(each) { each.size == onsets.size }
  proved require every each in outcomes { outcome.has_sign(each) }
  claim result.scored().size == onsets.size and result.events.size == count_sure(onsets)
  claim every i in 0..onsets.size {
    is_event(
      result.scored()[i],
      times,
      onsets[i],
      (old outcomes)[i],
      reactions.map(each => each[i]),
    )
  }

  claim result.blips == blip_count and scorecard.adds_up(result)

  var found = List<Event>(), possible_event: Event? = none
  for i, judged in take outcomes {
    invariant found.size == min(i, count_sure(onsets))
    invariant (possible_event is none) == (i == found.size)
    invariant every j in 0..found.size {
      is_event(found[j], times, onsets[j], (old outcomes)[j], reactions.map(each => each[j]))
    }

    invariant if possible_event is some(event) {
      is_event(
        event,
        times,
        onsets[i - 1],
        (old outcomes)[i - 1],
        reactions.map(each => each[i - 1]),
      )
    }

    onset = onsets[i]
    event = Event {
      first_sample: onset.sample,
      time_ms: times[onset.sample],
      is_under_way: onset.sample == 0,
      outcome: judged,
      reaction: reactions.map(each => each[i]),
    }

    if onset.may_be_blip { possible_event = event } else { found.push(event) }
  }

  scorecard.sum_up(found, blip_count, possible_event)
}
