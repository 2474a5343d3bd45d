// Reads the window of an operator, such as `[0, 2s]`, `[250ms, 1.5s]` or `[0, end]`.

import scan { Scanner }
import ./sliding { Window }
import ./track { Millis, forever }

const time_bytes = ascii_set_where(c => c is 'a'..='z' | 'A'..='Z' | '0'..='9' | '.')

// If there's no window here, the operator has no deadline.
pub fn parse(edit input: Scanner) -> Window {
  if not input.eat_token("[") { return Window { from: 0, to: forever } }

  from = parse_time(edit input)
  input.expect_token(",")
  reaches_end = input.eat_keyword("end", time_bytes)
  to = if reaches_end { from } else { parse_time(edit input) }
  if to < from { fail input.error("this window ends before it starts") }

  input.expect_token("]")
  Window { from, to, reaches_end }
}

// This works on the digits, since floats would make 1.001s a little less than 1001 ms.
fn parse_time(edit input: Scanner) -> Millis {
  _ = input.skip_to_token()
  start = input.offset()
  word = input.eat_while(time_bytes)
  is_seconds = word.ends_with("s") and not word.ends_with("ms")
  (integer, decimals) = word.trim_suffix(if is_seconds { "s" } else { "ms" }).cut('.')
  if not is_digits(integer) or (decimals is some(digits) and not is_digits(digits)) {
    fail input.error_at(start, "expected a time, such as 250ms or 1.5s")
  }

  places = if is_seconds { 3 } else { 0 }
  fraction = (decimals else "").pad_end(places, '0')
  if fraction.bytes[places..].any(digit => digit != '0') {
    fail input.error_at(start, "a time has to be a whole number of milliseconds")
  }

  if "{integer}{fraction.first_bytes(places)}".to_int() is some(ms) and 0 <= ms <= forever {
    return ms
  }

  fail input.error_at(start, "a time can't be over {forever}ms")
}

fn is_digits(text: Str) -> Bool { not text.is_empty() and text.bytes.all(c => c.is_digit()) }
