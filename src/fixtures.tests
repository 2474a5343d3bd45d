// What the tests of several modules share: a way to write a recording, and to read a refusal.

import scan { ParseError }
import ./recording { Recording, Signal }

// Each signal is given by its name and its values.
pub fn recorded(times_ms: [Int], signals: [(Text, List<F64>)]) -> Recording {
  Recording { times_ms, signals: signals.map(((name, values)) => Signal { name, values }) }
}

// Says where and why a text is refused, or that it's accepted.
pub fn refusal_of<T>(parse: fn() -> T fails ParseError) -> Text {
  _ = parse() catch e { return "{e.line}:{e.column} {e.message}" }
  "accepted"
}
