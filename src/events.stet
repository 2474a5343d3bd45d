// Finds the events of a run, given whether its trigger holds at each sample.

import ./order { is_rising }
import ./recording { Samples }

// The sample at which an event begins. It's only a possible event if the recording ends too soon to
// tell it from a blip.
pub data Onset { sample: Size, may_be_blip: Bool }

// An event begins where the trigger holds, unless it held at the sample before, or went off less
// than the quiet time ago.
pub spec fn begins(times: [Int], trigger: [Bool], quiet_ms: Int, sample: Int) -> Bool {
  trigger.size == times.size
    and 0 <= sample < times.size
    and trigger[sample]
    and every earlier in 0..sample {
      if trigger[earlier] {
        earlier + 1 < sample and times[sample] - times[earlier + 1] >= quiet_ms
      }
    }
}

// Whether these are all the samples at which an event begins, once each and in order.
pub spec fn are_beginnings(firsts: [Size], times: [Int], trigger: [Bool], quiet_ms: Int) -> Bool {
  is_rising(firsts)
    and (every first in firsts { begins(times, trigger, quiet_ms, first) })
    and every sample in 0..times.size {
      if begins(times, trigger, quiet_ms, sample) {
        any first in firsts { first == sample }
      }
    }
}

// Returns the first sample of each event.
pub fn beginnings(samples: Samples, trigger: [Bool], quiet_ms: Int) -> List<Size> {
  proved require trigger.size == samples.times.size
  claim are_beginnings(result, samples.times, trigger, quiet_ms)

  times = samples.times
  var firsts = List<Size>(), last_on: Size? = none
  for sample, is_on in trigger {
    invariant if last_on is some(last) { last < sample and trigger[last] }
    invariant every earlier in 0..sample {
      if trigger[earlier] { last_on is some(last) and earlier <= last }
    }

    // No event has been missed so far.
    invariant every earlier in 0..sample {
      if begins(times, trigger, quiet_ms, earlier) {
        any first in firsts { first == earlier }
      }
    }

    if not is_on { continue }

    is_new = if last_on is some(last) {
      last + 1 < sample and times[sample] - times[last + 1] >= quiet_ms
    } else {
      true
    }

    if is_new { firsts.push(sample) }
    last_on = sample
  }

  firsts
}
