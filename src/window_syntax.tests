fn window(text: Str) -> Window {
  var input = scan.new(text)
  parse(edit input)
}

fn refusal(text: Str) -> Text {
  _ = window(text) catch e { return e.message }
  "accepted"
}

test window {
  ""                    => Window { from: 0, to: 1_000_000_000_000_000_000, reaches_end: false }
  "[0, 2000]"           => Window { from: 0, to: 2000, reaches_end: false }
  " [ 250ms , 1.001s ]" => Window { from: 250, to: 1001, reaches_end: false }
  "[7.0ms,0.00700s]"    => Window { from: 7, to: 7, reaches_end: false }
  "[1.5s, end]"         => Window { from: 1500, to: 1500, reaches_end: true }
}

test "any whole number of milliseconds can be written in seconds" (ms: Millis) {
  expect window("[{ms}, {ms / 1000}.{(ms % 1000).zero_pad(3)}s]") == Window { from: ms, to: ms }
}

test "a window that isn't a range of whole milliseconds is refused" {
  expect refusal("[2s, 1999]") == "this window ends before it starts"
  expect refusal("[0, {each("0.5", "1.5ms", "1.0005s")}]")
    == "a time has to be a whole number of milliseconds"

  expect refusal("[{each("-1", "", "s", "1.s", ".5s", "2m", "1e3", "1.2.3", "end")}, 5s]")
    == "expected a time, such as 250ms or 1.5s"

  expect refusal("[0, {each("1000000000000000001", "99999999999999999999s")}]")
    == "a time can't be over 1000000000000000000ms"

  expect window(each("[0 1]", "[0, 1", "[0, 1)")) fails scan.ParseError { .. }
}
