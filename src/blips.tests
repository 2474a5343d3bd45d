import ./fixtures { recorded }

// The trigger has a character for each sample, which is # where it holds.
fn without_blips(times_ms: List<Int>, trigger: Str, shortest_ms: Int) -> Text {
  values = trigger.bytes.map(mark => if mark == '#' { 1.0 } else { 0.0 })
  run = recorded(times_ms, [("trigger", values)])
  samples = Samples.of(run, ["trigger"])
  var states = samples.columns[0].map(value => value != 0.0)
  count = erase(samples, edit states, shortest_ms)
  marks = states.map(is_on => if is_on { "#" } else { "." })
  "{marks.join("")} {count}"
}

test "a stretch lasts until the sample where it stops" {
  times: List<Int> = [0, 10, 20, 30, 40, 70]
  expect without_blips(times, ".##.#.", each(0, 20)) == ".##.#. 0"
  expect without_blips(times, ".##.#.", each(21, 30)) == "....#. 1"
  expect without_blips(times, ".##.#.", each(31, Int.max_value())) == "...... 2"
}

test "a stretch at the first sample is measured from there" {
  expect without_blips([-5, 5], "#.", 10) == "#. 0"
  expect without_blips([-5, 5], "#.", 11) == ".. 1"
}

test "stretches are never added together" {
  expect without_blips([0, 9, 10, 19, 20, 29], "#.#.#.", 10) == "...... 3"
}

test "a stretch that hasn't stopped is left alone" {
  expect without_blips([0, 1, 2, 3], "#.##", 10) == "..## 1"
  expect without_blips([], "", 10) == " 0"
}
