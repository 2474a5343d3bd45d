// The rules that a study's scorecard is proved to follow.

part of study

// **Refusal.** A recording is refused if it can't be read for one of the texts, and for no other
// reason.
pub spec fn Plan.can_read(self, run: Recording) -> Bool {
  run.is_readable(@trigger.compiled.signals)
    and run.is_readable(@requirement.signals)
    and if @stopwatch is some(stopwatch) {
      run.is_readable(stopwatch.response.compiled.signals)
    } else {
      true
    }
}

pub spec fn firsts_of(found: [Event]) -> [Size] { found.map(event => event.first_sample) }

// **Events.** Every event is listed once, in order. One that may yet be a blip is kept apart.
pub spec fn Plan.lists_events(self, card: Scorecard, samples: Samples) -> Bool {
  (times, scored) = (samples.times, card.scored())
  trigger = blips.erased(times, @trigger.truths(samples), @shortest_ms)
  events.are_beginnings(firsts_of(scored), times, trigger, @quiet_ms)
    and every i in 0..scored.size {
      scored[i].first_sample < times.size
        and scored[i].time_ms == times[scored[i].first_sample]
        and scored[i].is_under_way == (scored[i].first_sample == 0)
        and blips.is_in_doubt(times, @shortest_ms, scored[i].first_sample)
          == (i >= card.events.size)
    }
}

// **Real events.** From each one's first sample, the trigger holds throughout the shortest time.
pub spec fn Plan.has_real_events(self, card: Scorecard, samples: Samples) -> Bool {
  every event in card.scored() {
    every sample in event.first_sample..samples.times.size {
      if samples.times[sample] - event.time_ms < @shortest_ms { @trigger.truths(samples)[sample] }
    }
  }
}

// **Blips.** Each is counted, and none is listed as an event.
pub spec fn Plan.counts_blips(self, card: Scorecard, samples: Samples) -> Bool {
  (times, trigger) = (samples.times, @trigger.truths(samples))
  card.blips == blips.count_before(times, trigger, @shortest_ms, times.size)
    and every event in card.scored() {
      not blips.is_in_blip(times, trigger, @shortest_ms, event.first_sample)
    }
}

// **No shortest time.** There are then no blips, and events begin as the trigger was recorded.
pub spec fn Plan.does_without_blips(self, card: Scorecard, samples: Samples) -> Bool {
  if @shortest_ms > 0 { return true }

  card.blips == 0
    and card.possible_event is none
    and events.are_beginnings(
      firsts_of(card.events),
      samples.times,
      @trigger.truths(samples),
      @quiet_ms,
    )
}

// **Outcomes.** Each is the requirement's, judged from the event's first sample.
pub spec fn Plan.judges_events(self, card: Scorecard, run: Run) -> Bool {
  every event in card.scored() {
    outcome.has_sign(event.outcome)
      and outcome.is_from(event.outcome, @requirement, run, event.first_sample)
  }
}

// **Reactions.** If there's a response, each is timed from its own event, and stops at the next.
pub spec fn Plan.times_events(self, card: Scorecard, run: Recording) -> Bool {
  scored = card.scored()
  stopwatch = @stopwatch else return every event in scored { event.reaction is none }
  Samples.of(run, stopwatch.response.compiled.signals) returns samples
    and every i in 0..scored.size {
      scored[i].reaction is some(measured)
        and stopwatch.gives(measured, samples, firsts_of(scored), card.events.size, i)
    }
}

// Whether this is the reaction to one of the events that begin at these samples. The first
// `sure` of them are known not to be blips.
pub spec fn Stopwatch.gives(
  self,
  measured: Reaction,
  samples: Samples,
  firsts: [Size],
  sure: Int,
  at: Int,
) -> Bool {
  0 <= at < firsts.size
    and reaction.is_reaction(
      measured,
      samples.times,
      @response.truths(samples),
      @limit_ms,
      firsts[at],
      if at + 1 < firsts.size { firsts[at + 1] } else { samples.times.size },
      at + 1 < sure,
    )
}
