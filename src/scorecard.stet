// What a study makes of a run.

import ./outcome { Outcome }
import ./reaction { Reaction }

pub data Event {
  // The sample at which it began, counted from 0, and that sample's time.
  first_sample: Size,
  time_ms: Int,
  // Whether that's the recording's first sample, so that it may really have begun sooner.
  is_under_way: Bool,
  // The requirement, judged as if the recording began with the event. Its samples and moments are
  // still those of the whole recording.
  outcome: Outcome,
  // There's one if the study has a response, whatever the outcome.
  reaction: Reaction?,
}

pub data Scorecard {
  // In the order that they began.
  events: List<Event>,
}
