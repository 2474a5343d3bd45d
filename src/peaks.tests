import ./sketches { draw }

test "a search starts partway through a step, and the last step never ends" {
  peaks = Peaks.of(draw([(3, 2), (3, 0), (1, 1)]))
  expect [1, 3, 99].map(start => peaks.first_reaching(1, start)) == [1, 6, 99]
  expect peaks.first_reaching(2, 3) is none
}

test "a search finds a lone peak on either side of a block's edge" {
  peak = each(1, block_size - 1, block_size, 2 * block_size - 1, 2 * block_size, 3 * block_size)
  var noise = Track.constant(0)
  for now in 0..=3 * block_size {
    noise.set_from(now, if now == peak { 5 } else { now % 2 })
  }

  peaks = Peaks.of(noise)
  expect [0, peak - 1, peak].all(start => peaks.first_reaching(5, start) == peak)
  expect peaks.first_reaching(6, 0) is none
  if peak < 3 * block_size { expect peaks.first_reaching(5, peak + 1) is none }
}
