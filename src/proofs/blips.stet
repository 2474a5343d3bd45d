// Lemmas about blips.

part of blips

// Where the trigger starts to hold once its blips are erased, it goes on for the shortest time.
pub proof fn what_is_left_lasts(
  times: [Int],
  trigger: [Bool],
  shortest_ms: Int,
  first: Int,
  sample: Int,
) {
  require is_rising(times), trigger.size == times.size, 0 <= first <= sample < times.size
  require erased(times, trigger, shortest_ms)[first]
  require first == 0 or not erased(times, trigger, shortest_ms)[first - 1]
  require times[sample] - times[first] < shortest_ms
  decreases sample
  claim every each in first..sample + 1 { erased(times, trigger, shortest_ms)[each] }

  if first < sample {
    what_is_left_lasts(times, trigger, shortest_ms, first, sample - 1)
  }
}

// Recording for longer can only erase a stretch that the shorter recording ended in, and that was
// in doubt there.
pub proof fn erasing_stands(
  times: [Int],
  trigger: [Bool],
  more_times: [Int],
  more_trigger: [Bool],
  shortest_ms: Int,
  sample: Int,
) {
  require times.is_prefix_of(more_times), trigger.is_prefix_of(more_trigger)
  require trigger.size == times.size, more_trigger.size == more_times.size
  require is_rising(more_times), 0 <= sample < times.size
  require erased(more_times, more_trigger, shortest_ms)[sample]
    or not is_in_doubt(times, shortest_ms, sample)
  claim every each in 0..sample + 1 {
    erased(times, trigger, shortest_ms)[each] == erased(more_times, more_trigger, shortest_ms)[each]
  }

  // A blip that only stops in the longer recording would cover this sample, and put it in doubt.
  prove every stop in times.size..more_times.size {
    every first in 0..sample + 1 {
      not is_blip(more_times, more_trigger, shortest_ms, first, stop)
    }
  }
}
