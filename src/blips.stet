// A blip is a stretch in which a study's trigger holds too briefly to be believed.

part proofs/blips

import ./order { is_rising }
import ./recording { Samples }

// Whether the trigger starts to hold at the sample `first`, and next stops at `stop`, less than the
// shortest time later. A stretch that the recording ends in hasn't stopped, so it isn't a blip.
pub spec fn is_blip(
  times: [Int],
  trigger: [Bool],
  shortest_ms: Int,
  first: Int,
  stop: Int,
) -> Bool {
  trigger.size == times.size
    and 0 <= first < stop < times.size
    and (first == 0 or not trigger[first - 1])
    and (every sample in first..stop { trigger[sample] })
    and not trigger[stop]
    and times[stop] - times[first] < shortest_ms
}

pub spec fn is_in_blip(times: [Int], trigger: [Bool], shortest_ms: Int, sample: Int) -> Bool {
  any stop in sample + 1..times.size {
    any first in 0..sample + 1 { is_blip(times, trigger, shortest_ms, first, stop) }
  }
}

// The trigger as if it hadn't held during blips.
pub spec fn erased(times: [Int], trigger: [Bool], shortest_ms: Int) -> [Bool] {
  claim result.size == trigger.size

  range_list(0, trigger.size)
    .map(sample => trigger[sample] and not is_in_blip(times, trigger, shortest_ms, sample))
}

// How many blips stop before the sample `limit`.
pub spec fn count_before(times: [Int], trigger: [Bool], shortest_ms: Int, limit: Int) -> Int {
  range_list(0, limit)
    .count(stop => any first in 0..stop { is_blip(times, trigger, shortest_ms, first, stop) })
}

// Turns the trigger off during each blip, and returns how many there were.
pub fn erase(samples: Samples, edit trigger: List<Bool>, shortest_ms: Int) -> Size {
  proved require trigger.size == samples.times.size
  claim trigger == erased(samples.times, old trigger, shortest_ms)
  claim result == count_before(samples.times, old trigger, shortest_ms, samples.times.size)

  times = samples.times
  spec recorded = trigger
  var count = 0, first = 0
  for sample in 0..times.size {
    invariant 0 <= first <= sample and trigger.size == times.size
    invariant first == 0 or not recorded[first - 1]
    invariant every each in first..sample { recorded[each] }
    invariant every each in first..times.size { trigger[each] == recorded[each] }
    invariant every each in 0..first {
      trigger[each] == (recorded[each] and not is_in_blip(times, recorded, shortest_ms, each))
    }

    if trigger[sample] { continue }

    // The trigger has held since `first`, and stops here.
    if first < sample and times[sample] - times[first] < shortest_ms {
      trigger[first..sample].fill(false)
      count += 1
    }

    first = sample + 1
  }

  count
}

// Whether a stretch that begins at this sample could still be a blip when the recording ends. The
// soonest that it could stop is a millisecond after the last sample.
pub spec fn is_in_doubt(times: [Int], shortest_ms: Int, first: Int) -> Bool {
  0 <= first < times.size and times[times.size - 1] + 1 - times[first] < shortest_ms
}

// Whether the recording ends too soon to tell the event that begins at this sample from a blip.
pub fn may_be_blip(samples: Samples, first: Size, shortest_ms: Int) -> Bool {
  proved require first < samples.times.size
  claim result == is_in_doubt(samples.times, shortest_ms, first)

  recorded_ms = samples.end() - samples.moment(first)
  recorded_ms + 1 < shortest_ms
}
