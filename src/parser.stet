// Compiles the text of a requirement. From the loosest to the tightest, the operators are
// `implies`, `or`, `and`, `until` and `not`.

import scan { Scanner }
import ./condition { Condition, Operand, Relation }
import ./formula { Formula }
import ./window_syntax
import ./operators

// A formula, and the lists that its positions refer to. A label is how a condition is written.
pub type Compiled {
  pub readonly formula: Formula,
  pub readonly conditions: List<Condition>,
  pub readonly labels: List<Text>,
  pub readonly signals: List<Text>,
}
  claim formula.is_well_formed(@formula, @conditions.size)
  claim every each in @conditions { each.is_well_formed(@signals.size) }

  // A label says which condition is meant.
  claim @labels.size == @conditions.size
  claim every j in 0..@labels.size {
    every i in 0..j { @labels[i] != @labels[j] }
  }

// Scoring recurses on the host's stack, so nesting has to have a limit.
const max_nesting = 100

const name_bytes = ascii_set_where(c => c is 'a'..='z' | 'A'..='Z' | '0'..='9' | '_' | '.')

const number_bytes =
  ascii_set_where(c => c is 'a'..='z' | 'A'..='Z' | '0'..='9' | '_' | '.' | '+' | '-')

const keywords: List<Text> = ["always", "eventually", "until", "implies", "and", "or", "not"]

// A symbol comes before any that it starts with.
const relations: List<(Text, Relation)> = [
  ("<=", :at_most),
  (">=", :at_least),
  ("==", :equal),
  ("!=", :unequal),
  ("<", :below),
  (">", :above),
]

type Parser {
  input: Scanner,
  is_timeless: Bool,
  conditions: List<Condition> = [],
  label_positions: Map<Text, Size> = Map(),
  signal_positions: Map<Text, Size> = Map(),
}
  claim @label_positions.size == @conditions.size
  claim every _, position in @label_positions { position < @conditions.size }
  claim every _, position in @signal_positions { position < @signal_positions.size }
  claim every each in @conditions { each.is_well_formed(@signal_positions.size) }

spec fn Parser.allows(self, part: Formula) -> Bool {
  formula.is_well_formed(part, @conditions.size) and (not @is_timeless or formula.is_timeless(part))
}

spec fn Parser.allows_all(self, parts: [Formula]) -> Bool {
  formula.are_well_formed(parts, @conditions.size)
    and (not @is_timeless or formula.are_timeless(parts))
}

// A parser never goes back in its text, forgets a condition or changes what it allows.
spec fn Parser.follows(self, earlier: Parser) -> Bool {
  @input.remaining() <= earlier.input.remaining()
    and @conditions.size >= earlier.conditions.size
    and @is_timeless == earlier.is_timeless
}

// A timeless text can't use `always`, `eventually` or `until`.
pub fn parse(text: [u8], is_timeless: Bool = false) -> Compiled fails scan.ParseError {
  claim if succeeds and is_timeless { formula.is_timeless(result.formula) }

  lines = with_line_feeds(decode(text))
  var parser = Parser { input: scan.new(lines, scan.Comments { line: "#" }), is_timeless }
  root = parser.implication() catch TooDeep(_) {
    fail parser.input.error("this is nested more than {max_nesting} deep")
  }

  parser.input.expect_end()
  Compiled {
    formula: root,
    conditions: parser.conditions,
    labels: parser.label_positions.keys(),
    signals: parser.signal_positions.keys(),
  }
}

// Texts arrive as bytes, since a host's call would stop at a Str that wasn't UTF-8, without saying
// where.
fn decode(bytes: [u8]) -> Str fails scan.ParseError {
  from bytes

  size = bytes.find_invalid_utf8() else bytes.size
  text = bytes[..size].utf8() else panic("the bytes are UTF-8 up to the first that isn't")
  if size < bytes.size {
    reason = if bytes.be16(0) is some(0xfeff | 0xfffe) {
      "this byte-order mark isn't UTF-8, so save the text as UTF-8 without one"
    } else {
      "the byte 0x{bytes[size].hex(2)} isn't valid UTF-8 here, so save the text as UTF-8"
    }

    fail scan.new(with_line_feeds(text)).error_at(size, reason)
  }

  if text.starts_with("\u{feff}") {
    fail scan.new(text).error("this is a byte-order mark, so save the text without one")
  }

  text
}

// The scanner only knows line feeds, so a comment would run past any other line break, and hide
// what came next. Spaces make up the size of each, so that an error's offset is still right.
fn with_line_feeds(text: Str) -> Text {
  text
    .replace("\r\n", " \n")
    .replace("\r", "\n")
    .replace("\u{b}", "\n")
    .replace("\u{c}", "\n")
    .replace("\u{85}", " \n")
    .replace("\u{2028}", "  \n")
    .replace("\u{2029}", "  \n")
}

fn Parser.implication(edit self) -> Formula {
  claim if succeeds { @allows(result) }
  claim @follows(old self)

  var premises = List<Formula>()
  loop {
    invariant @allows_all(premises) and @follows(old self)

    term = @disjunction()
    if not @eat("implies") { return operators.implication(premises, term) }
    premises.push(term)
  }
}

fn Parser.disjunction(edit self) -> Formula {
  claim if succeeds { @allows(result) }
  claim @follows(old self)

  var terms: List<Formula> = [@conjunction()]
  while @eat("or") {
    invariant @allows_all(terms) and @follows(old self)

    terms.push(@conjunction())
  }

  operators.any_of(terms)
}

fn Parser.conjunction(edit self) -> Formula {
  claim if succeeds { @allows(result) }
  claim @follows(old self)

  var terms: List<Formula> = [@until()]
  while @eat("and") {
    invariant @allows_all(terms) and @follows(old self)

    terms.push(@until())
  }

  operators.all_of(terms)
}

fn Parser.until(edit self) -> Formula {
  claim if succeeds { @allows(result) }
  claim @follows(old self)

  hold = @term()
  if not @eat_timed("until") { return hold }

  window = window_syntax.parse(edit @input)
  goal = @term()
  if @eat("until") {
    fail @input.error("use parentheses to say which `until` comes first")
  }

  operators.until(hold, window, goal)
}

// `always` and `eventually` need parentheses. Otherwise `always hazard implies braking` would
// quietly mean `(always hazard) implies braking`, which nearly every run passes.
fn Parser.term(edit self) -> Formula {
  max_depth max_nesting
  claim if succeeds { @allows(result) }
  claim @follows(old self)

  if @eat("not") { return operators.negation(@term()) }
  if @eat_timed("always") {
    return operators.always(window_syntax.parse(edit @input), @group())
  }

  if @eat_timed("eventually") {
    return operators.eventually(window_syntax.parse(edit @input), @group())
  }

  if @input.skip_to_token() == '(' { @group() } else { @condition() }
}

fn Parser.group(edit self) -> Formula {
  claim if succeeds { @allows(result) }
  claim @follows(old self)

  @input.expect_token("(")
  inner = @implication()
  @input.expect_token(")")
  inner
}

fn Parser.condition(edit self) -> Formula {
  claim if succeeds { @allows(result) }
  claim @follows(old self)

  (left, left_text) = @operand()
  for (symbol, relation) in relations {
    if not @input.eat_token(symbol) { continue }

    (right, right_text) = @operand()
    if left is :number(_) and right is :number(_) {
      fail @input.error("one side of a comparison has to be a signal")
    }

    return @add_condition("{left_text} {symbol} {right_text}", :comparison(left, relation, right))
  }

  :signal(signal) = left else fail @input.error("expected a comparison after this number")
  @add_condition(left_text, :flag(signal))
}

// A condition that's written twice is only scored once.
fn Parser.add_condition(edit self, label: Str, condition: Condition) -> Formula {
  proved require condition.is_well_formed(@signal_positions.size)

  position = @label_positions.get_or_insert(label, @conditions.size)
  if position == @conditions.size { @conditions.push(condition) }
  :condition(position)
}

// Returns the operand, and how it's written.
fn Parser.operand(edit self) -> (Operand, Text) {
  first = @input.skip_to_token()
  start = @input.offset()
  if first is some('0'..='9' | '.' | '+' | '-') {
    word: Text = @input.eat_while(number_bytes)
    if word.to_float() is some(number) and number.is_finite() { return (:number(number), word) }
    fail @input.error_at(start, "expected a finite number, with no unit")
  }

  name: Text = @input.eat_while(name_bytes)
  if name.is_empty() or keywords.has(name) {
    fail @input.error_at(start, "expected a signal's name or a number")
  }

  (:signal(@signal_positions.get_or_insert(name, @signal_positions.size)), name)
}

fn Parser.eat(edit self, keyword: Str) -> Bool { @input.eat_keyword(keyword, name_bytes) }

// Eats an operator that looks ahead.
fn Parser.eat_timed(edit self, keyword: Str) -> Bool {
  _ = @input.skip_to_token()
  start = @input.offset()
  if not @eat(keyword) { return false }
  if @is_timeless {
    fail @input.error_at(start, "a trigger or a response can't use `{keyword}`")
  }

  true
}
