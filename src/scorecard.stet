// What a study makes of a run.

import ./outcome { Outcome }
import ./reaction { Reaction }

pub data Event {
  // The sample at which it began, counted from 0, and that sample's time.
  first_sample: Size,
  time_ms: Int,
  // Whether that's the recording's first sample, so that it may really have begun sooner.
  is_under_way: Bool,
  // The requirement, judged as if the recording began with the event. Its samples and moments are
  // still those of the whole recording.
  outcome: Outcome,
  // There's one if the study has a response, whatever the outcome.
  reaction: Reaction?,
}

// A run with no events is untested.
pub type RunVerdict = passed | failed | undecided | untested

pub data Scorecard {
  // In the order that they began.
  events: List<Event>,
  // How many events had each verdict.
  passed: Size,
  failed: Size,
  undecided: Size,
  // The run has failed if any event did. Otherwise it's undecided if any event is, or if its
  // passing depends on the possible event being a blip.
  verdict: RunVerdict,
  // The position in `events` of the failure with the lowest margin, or if none failed, of the pass
  // with the lowest. It's the earliest on a tie. There's none if no event passed or failed.
  worst: Size?,
  // How many stretches of the trigger were ignored for being shorter than the shortest time.
  blips: Size,
  // The event that the recording ended in, if it was too soon to tell it from a blip. It isn't
  // counted as either.
  possible_event: Event?,
}

// The card's events, and then its possible event if it has one.
pub spec fn Scorecard.scored(self) -> [Event] {
  if @possible_event is some(event) { @events + [event] } else { @events }
}

// Whether the counts, the verdict and the worst event are those of the card's events.
pub spec fn adds_up(card: Scorecard) -> Bool {
  events = card.events
  card.passed == events.count(event => event.outcome is :passed(_))
    and card.failed == events.count(event => event.outcome is :failed(_))
    and card.undecided == events.count(event => event.outcome is :undecided)
    and (card.verdict is :untested) == (events.size == 0)
    and (card.verdict is :failed) == (any event in events { event.outcome is :failed(_) })
    and (card.verdict is :passed)
      == (events.size > 0
        and (every event in events { event.outcome is :passed(_) })
        and if card.possible_event is some(event) { event.outcome is :passed(_) } else { true })
    and is_worst(card.worst, events)
}

spec fn is_worst(worst: Size?, events: [Event]) -> Bool {
  at = worst else return every event in events { event.outcome is :undecided }
  at < events.size and every i in 0..events.size {
    match (events[at].outcome, events[i].outcome) {
      (:failed(lowest), :failed(other)) | (:passed(lowest), :passed(other)) =>
        lowest.margin < other.margin or (lowest.margin == other.margin and at <= i)
      (:undecided, _) | (:passed(_), :failed(_)) => false
      else => true
    }
  }
}

pub fn sum_up(take events: List<Event>, blips: Size, take possible_event: Event?) -> Scorecard {
  proved require every event in events { outcome.has_sign(event.outcome) }
  claim identical(result.events, old events) and adds_up(result)
  claim result.blips == blips and identical(result.possible_event, old possible_event)

  passed = events.count(event => event.outcome is :passed(_))
  failed = events.count(event => event.outcome is :failed(_))
  undecided = events.count(event => event.outcome is :undecided)
  verdict: RunVerdict = if failed > 0 {
    :failed
  } else if undecided > 0 {
    :undecided
  } else if passed > 0 {
    if possible_event is some(event) and event.outcome is not :passed(_) {
      :undecided
    } else {
      :passed
    }
  } else {
    :untested
  }

  worst = find_worst(events)
  Scorecard { events, passed, failed, undecided, verdict, worst, blips, possible_event }
}

fn find_worst(events: [Event]) -> Size? {
  proved require every event in events { outcome.has_sign(event.outcome) }
  claim is_worst(result, events)

  var worst: Size? = none
  for at, event in events {
    if event.outcome is :undecided { continue }
    if worst is some(so_far) and not is_worse(event.outcome, events[so_far].outcome) { continue }
    worst = at
  }

  worst
}

// A failure is worse than a pass, even if both have a margin of zero.
fn is_worse(judged: Outcome, other: Outcome) -> Bool {
  match (judged, other) {
    (:failed(a), :failed(b)) | (:passed(a), :passed(b)) => a.margin < b.margin
    else => judged is :failed(_)
  }
}
