// How long a driver took to respond to an event.

import ./events { Onset }
import ./recording { Samples }

// How many milliseconds after an event began the response first held. There's no reaction if it
// didn't within the limit and before the next event. It's unknown if the recording ends too early
// to tell, or if the event was already under way.
pub type Reaction = after_ms(Int) | no_reaction | unknown

// Whether this is the reaction to the event that begins at the sample `first`. The next event
// begins at `next`, which is one past the last sample if there's none. If that one may yet be a
// blip, the reaction is only known if it's the same either way.
pub spec fn is_reaction(
  reaction: Reaction,
  times: [Int],
  response: [Bool],
  limit_ms: Int,
  first: Int,
  next: Int,
  is_next_sure: Bool,
) -> Bool {
  if not (0 <= first < next <= times.size and response.size == times.size) { return false }
  if first == 0 { return reaction is :unknown }

  is_missing = every sample in first..next {
    not response[sample] or times[sample] - times[first] > limit_ms
  }

  never_comes = times[times.size - 1] - times[first] >= limit_ms
    and every sample in next..times.size {
      not response[sample] or times[sample] - times[first] > limit_ms
    }

  is_too_late = (is_next_sure and next < times.size) or never_comes
  match reaction {
    :after_ms(ms) => ms <= limit_ms and any sample in first..next {
      response[sample]
        and ms == times[sample] - times[first]
        and every earlier in first..sample { not response[earlier] }
    }
    :no_reaction => is_missing and is_too_late
    :unknown => is_missing and not is_too_late
  }
}

// Times one event, given whether the response holds at each sample, and the next event if there's
// one. The wait goes on past a possible event, to see whether that makes any difference.
pub fn measure(
  samples: Samples,
  response: [Bool],
  limit_ms: Int,
  first: Size,
  next: Onset?,
) -> Reaction {
  spec next_sample = next?.sample else samples.times.size
  spec is_next_sure = next is some(onset) and not onset.may_be_blip

  proved require first < next_sample <= samples.times.size, response.size == samples.times.size
  claim is_reaction(result, samples.times, response, limit_ms, first, next_sample, is_next_sure)

  if first == 0 { return :unknown }

  times = samples.times
  stop = if next is some(onset) and not onset.may_be_blip { onset.sample } else { times.size }
  for sample in first..stop {
    delay = times[sample] - times[first]
    if response[sample] and delay <= limit_ms {
      return if next is some(onset) and onset.sample <= sample {
        :unknown
      } else {
        :after_ms(delay)
      }
    }

    if delay >= limit_ms { return :no_reaction }
  }

  if stop < times.size { :no_reaction } else { :unknown }
}
