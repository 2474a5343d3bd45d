// Draws random requirements and runs, small enough to be checked a millisecond at a time.

import drivescore { Recording }
import random { Rng }
import ../src/fixtures { recorded }

pub type Deadline = after(Int) | end | never_due
pub data Bounds { from: Int, deadline: Deadline }

// Two sides compared, or with no symbol a flag on the left. A side is a signal's name or a number.
pub data Check { left: Text, symbol: Text = "", right: Text = "" }

const signals: List<Text> = ["x", "y", "f"]

// How each number is written, and what that means.
pub const numbers: Map<Text, F64> = Map.of_pairs([
  ("0", 0.0),
  ("1", 1.0),
  ("2", 2.0),
  ("3", 3.0),
  ("4", 4.0),
  ("-0", -0.0),
  ("-1", -1.0),
  ("+1.5", 1.5),
  ("-.5", -0.5),
  ("0.1", 0.1),
  ("-15e-1", -1.5),
  ("1e308", 1e308),
  ("-1E+308", -1e308),
])

const odd_values: List<F64> = [
  F64.infinity(),
  -F64.infinity(),
  F64.max_value(),
  -F64.max_value(),
  -0.0,
  5e-324,
  0.1,
]

pub type Rule =
  | check(Check)
  | opposite(Rule)
  | both(Rule, Rule)
  | either(Rule, Rule)
  | implies(Rule, Rule)
  | always(Bounds, Rule)
  | eventually(Bounds, Rule)
  | until(Rule, Bounds, Rule)

pub fn Check.label(self) -> Text {
  if @symbol == "" { @left } else { "{@left} {@symbol} {@right}" }
}

pub fn Check.from_label(label: Str) -> Check {
  [left, symbol, right] = label.words().list() else return Check { left: label }
  Check { left, symbol, right }
}

pub fn Check.reads(self, signal: Str) -> Bool { @left == signal or @right == signal }

pub fn Rule.source(self) -> Text {
  match self {
    :check(check) => check.label()
    :opposite(rule) => "not ({rule.source()})"
    :both(left, right) => "({left.source()}) and ({right.source()})"
    :either(left, right) => "({left.source()}) or ({right.source()})"
    :implies(left, right) => "({left.source()}) implies ({right.source()})"
    :always(bounds, rule) => "always{bounds.source()} ({rule.source()})"
    :eventually(bounds, rule) => "eventually{bounds.source()} ({rule.source()})"
    :until(hold, bounds, goal) => "({hold.source()}) until{bounds.source()} ({goal.source()})"
  }
}

fn Bounds.source(self) -> Text {
  match @deadline {
    :after(to) => "[{@from}, {to}]"
    :end => "[{@from}, end]"
    :never_due => ""
  }
}

// How tightly each operator binds, as README.md lists them.
fn Rule.tightness(self) -> Int {
  match self {
    :implies(_, _) => 0
    :either(_, _) => 1
    :both(_, _) => 2
    :until(_, _, _) => 3
    :opposite(_) | :always(_, _) | :eventually(_, _) | :check(_) => 4
  }
}

// The same rule with no parentheses that it can do without, and with units on its times. It stands
// where only an operator that's at least this tight can go bare.
pub fn Rule.terse_source(self, tightness: Int = 0) -> Text {
  text = match self {
    :check(check) => "{check.left}{check.symbol}{check.right}"
    :opposite(rule) => "not {rule.terse_source(4)}"
    :both(left, right) => "{left.terse_source(2)} and {right.terse_source(2)}"
    :either(left, right) => "{left.terse_source(1)} # or not\nor {right.terse_source(1)}"
    :implies(left, right) => "{left.terse_source(1)} implies {right.terse_source(0)}"
    :always(bounds, rule) => "always{bounds.terse_source()}({rule.terse_source()})"
    :eventually(bounds, rule) => "eventually{bounds.terse_source()}({rule.terse_source()})"
    :until(hold, bounds, goal) =>
      "{hold.terse_source(4)} until{bounds.terse_source()} {goal.terse_source(4)}"
  }

  if @tightness() < tightness { "({text})" } else { text }
}

fn Bounds.terse_source(self) -> Text {
  match @deadline {
    :after(to) => "[{@from}ms,0.{to.zero_pad(3)}s]"
    :end => "[0.{@from.zero_pad(3)}s,end]"
    :never_due => ""
  }
}

// Whether this verdict could rest on an `always[a, end]` that passed, or on an `eventually[a, end]`
// or an `until[a, end]` that failed. A longer recording may overturn those.
pub fn Rule.rests_on_end(self, is_met: Bool) -> Bool {
  match self {
    :check(_) => false
    :opposite(rule) => rule.rests_on_end(not is_met)
    :both(left, right) | :either(left, right) =>
      left.rests_on_end(is_met) or right.rests_on_end(is_met)
    :implies(left, right) => left.rests_on_end(not is_met) or right.rests_on_end(is_met)
    :always(bounds, rule) => (is_met and bounds.deadline is :end) or rule.rests_on_end(is_met)
    :eventually(bounds, rule) =>
      (not is_met and bounds.deadline is :end) or rule.rests_on_end(is_met)
    :until(hold, bounds, goal) => (not is_met and bounds.deadline is :end)
      or hold.rests_on_end(is_met)
      or goal.rests_on_end(is_met)
  }
}

// A random rule has three windows inside one another at most, and one that has a deadline reaches
// 10 ms ahead at most. So nothing near one end of a gap this long can see anything near the other.
pub const long_gap = 64

pub fn random_rule(edit rng: Rng, depth: Int = 3) -> Rule {
  if depth == 0 or rng.below(8) == 0 { return :check(random_check(edit rng)) }

  (left, right) = (random_rule(edit rng, depth - 1), random_rule(edit rng, depth - 1))
  match rng.below(8) {
    0 => :opposite(left)
    1 => :both(left, right)
    2 => :either(left, right)
    3 => :implies(left, right)
    4 => :always(random_bounds(edit rng), left)
    5 => :eventually(random_bounds(edit rng), left)
    else => :until(left, random_bounds(edit rng), right)
  }
}

// A trigger or a response.
pub fn random_cue(edit rng: Rng, depth: Int = 2) -> Rule {
  if depth == 0 or rng.below(2) == 0 { return :check(random_check(edit rng)) }

  (left, right) = (random_cue(edit rng, depth - 1), random_cue(edit rng, depth - 1))
  match rng.below(4) {
    0 => :opposite(left)
    1 => :both(left, right)
    2 => :either(left, right)
    else => :implies(left, right)
  }
}

fn random_check(edit rng: Rng) -> Check {
  (signal, other) = (signals[rng.below(3)], signals[rng.below(3)])
  number = numbers.keys()[rng.below(numbers.size)]
  symbol = ["<", "<=", "==", "!=", ">=", ">"][rng.below(6)]
  match rng.below(6) {
    0 => Check { left: "f" }
    1 => Check { left: signal }
    2 => Check { left: signal, symbol, right: other }
    3 => Check { left: number, symbol, right: signal }
    else => Check { left: signal, symbol, right: number }
  }
}

fn random_bounds(edit rng: Rng) -> Bounds {
  from = rng.below(2) * rng.below(5)
  match rng.below(6) {
    0 => Bounds { from: 0, deadline: :never_due }
    1 => Bounds { from, deadline: :end }
    else => Bounds { from, deadline: :after(from + rng.below(7)) }
  }
}

pub fn random_run(edit rng: Rng) -> Recording {
  var run = recorded([], signals.map(name => (name, [])))
  add_samples(edit rng, edit run, 1 + rng.below(12))
  run
}

pub fn add_samples(edit rng: Rng, edit run: Recording, count: Int) {
  for _ in 0..count {
    gap = if rng.below(16) == 0 { 1 + rng.below(long_gap) } else { 1 + rng.below(3) }
    run.times_ms.push((run.times_ms.last() else rng.below(20) - 10) + gap)
    for edit signal in run.signals { signal.values.push(random_value(edit rng, signal.name)) }
  }
}

pub fn random_value(edit rng: Rng, signal: Str) -> F64 {
  if signal == "f" { return F64(rng.below(2)) }
  if rng.below(4) == 0 { return odd_values[rng.below(odd_values.size)] }
  F64(rng.below(13) - 4) / 2.0
}
