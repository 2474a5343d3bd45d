import ./fixtures { refusal_of }
import ./sliding { Window }
import ./operators

fn is_same(text: Str, other: Str) -> Bool { parse(text) == parse(other) }

fn refusal(text: [u8]) -> Text { refusal_of(() => parse(text)) }

test "a requirement compiles to a formula, its conditions and their signals" {
  compiled = parse("always[0, 9s] (hazard implies car.speed<=-1.5e1 until[1,2] hazard) # Why.")
  staying_slow = Formula.until(:condition(1), Window { from: 1, to: 2 }, :condition(0))
  body = Formula.either(:negation(:condition(0)), staying_slow)
  expect compiled.formula == operators.always(Window { from: 0, to: 9000 }, body)
  expect compiled.conditions == [:flag(0), :comparison(:signal(1), :at_most, :number(-15.0))]
  expect compiled.labels == ["hazard", "car.speed <= -1.5e1"]
  expect compiled.signals == ["hazard", "car.speed"]
}

test "each symbol is its own relation" {
  expect parse("a < b or a <= b or a == b or a != b or a >= b or a > b").conditions
    == Relation.all.map(relation => Condition.comparison(:signal(0), relation, :signal(1)))
}

test "operators bind from not, the tightest, to implies" {
  expect is_same("not a until b and c or d implies e", "((((not a) until b) and c) or d) implies e")
  expect is_same("a implies b or c and d until not e", "a implies (b or (c and (d until (not e))))")
  expect is_same("a implies b implies c", "a implies (b implies c)")
  expect is_same("not a < 3", "not (a < 3)")
  expect is_same("always (a) and b", "(always (a)) and b")
}

test "a name may start with a keyword" {
  expect parse("notice or always_on and order").signals == ["notice", "always_on", "order"]
}

test refusal {
  ""                  => "1:1 expected a signal's name or a number"
  "a and\n  or b"     => "2:3 expected a signal's name or a number"
  "speed < 30mph"     => "1:9 expected a finite number, with no unit"
  "speed < 1e999"     => "1:9 expected a finite number, with no unit"
  "speed < -nan"      => "1:9 expected a finite number, with no unit"
  "1 < 2"             => "1:6 one side of a comparison has to be a signal"
  "30"                => "1:3 expected a comparison after this number"
  "a until b until c" => "1:16 use parentheses to say which `until` comes first"
}

test "the first byte that isn't UTF-8 is reported, whatever else is wrong" {
  start = each("", "\u{feff}", "?")
  expect refusal(concat([start, "a\r# ", [0xb0, 0xff]]))
    == "2:3 the byte 0xb0 isn't valid UTF-8 here, so save the text as UTF-8"
}

test "a byte-order mark is named" {
  expect refusal("\u{feff}a") == "1:1 this is a byte-order mark, so save the text without one"
  expect refusal([0xff, 0xfe, 'a', 0])
    == "1:1 this byte-order mark isn't UTF-8, so save the text as UTF-8 without one"
}

test "text that's left over or missing is refused" {
  text = each("a b", "0 < a < 9", "a = 1", "(a", "a)", "always a implies b", "eventually[0, 1] a")
  expect parse(text) fails scan.ParseError { .. }
}

test "nesting has a limit, and a chain of terms has none" {
  expect refusal("always (".repeat(99) + "a" + ")".repeat(99)) == "accepted"
  expect refusal("(".repeat(100) + "a") == "1:101 this is nested more than 100 deep"
  expect refusal("a {each("and", "or", "implies")} ".repeat(20_000) + "a") == "accepted"
}
