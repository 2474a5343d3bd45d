// Random requirements and runs, small enough to be checked a millisecond at a time.

import drivescore { Recording, Signal }
import random { Rng }

pub type Deadline = after(Int) | end | never_due
pub data Bounds { from: Int, deadline: Deadline }

// The signal `x` or `y` compared with a limit, or with no symbol the flag `f`.
pub data Check { signal: Text, symbol: Text, limit: F64 }

pub type Rule =
  | check(Check)
  | opposite(Rule)
  | both(Rule, Rule)
  | either(Rule, Rule)
  | implies(Rule, Rule)
  | always(Bounds, Rule)
  | eventually(Bounds, Rule)
  | until(Rule, Bounds, Rule)

pub fn Check.label(self) -> Text {
  if @symbol == "" { @signal } else { "{@signal} {@symbol} {@limit}" }
}

pub fn Check.from_label(label: Str) -> Check {
  [signal, symbol, limit] = label.words().list()
    else return Check { signal: label, symbol: "", limit: 0.0 }

  Check { signal, symbol, limit: limit.to_float() else panic("a label ends with its limit") }
}

pub fn Rule.source(self) -> Text {
  match self {
    :check(check) => check.label()
    :opposite(rule) => "not ({rule.source()})"
    :both(left, right) => "({left.source()}) and ({right.source()})"
    :either(left, right) => "({left.source()}) or ({right.source()})"
    :implies(left, right) => "({left.source()}) implies ({right.source()})"
    :always(bounds, rule) => "always{bounds.source()} ({rule.source()})"
    :eventually(bounds, rule) => "eventually{bounds.source()} ({rule.source()})"
    :until(hold, bounds, goal) => "({hold.source()}) until{bounds.source()} ({goal.source()})"
  }
}

fn Bounds.source(self) -> Text {
  match @deadline {
    :after(to) => "[{@from}, {to}]"
    :end => "[{@from}, end]"
    :never_due => ""
  }
}

// Whether this verdict could rest on an `always[a, end]` that passed, or on an `eventually[a, end]`
// or an `until[a, end]` that failed. A longer recording may overturn those.
pub fn Rule.rests_on_end(self, is_met: Bool) -> Bool {
  match self {
    :check(_) => false
    :opposite(rule) => rule.rests_on_end(not is_met)
    :both(left, right) | :either(left, right) =>
      left.rests_on_end(is_met) or right.rests_on_end(is_met)
    :implies(left, right) => left.rests_on_end(not is_met) or right.rests_on_end(is_met)
    :always(bounds, rule) => (is_met and bounds.deadline is :end) or rule.rests_on_end(is_met)
    :eventually(bounds, rule) =>
      (not is_met and bounds.deadline is :end) or rule.rests_on_end(is_met)
    :until(hold, bounds, goal) => (not is_met and bounds.deadline is :end)
      or hold.rests_on_end(is_met)
      or goal.rests_on_end(is_met)
  }
}

pub fn random_rule(edit rng: Rng, depth: Int = 3) -> Rule {
  if depth == 0 or rng.below(8) == 0 { return :check(random_check(edit rng)) }

  (left, right) = (random_rule(edit rng, depth - 1), random_rule(edit rng, depth - 1))
  match rng.below(8) {
    0 => :opposite(left)
    1 => :both(left, right)
    2 => :either(left, right)
    3 => :implies(left, right)
    4 => :always(random_bounds(edit rng), left)
    5 => :eventually(random_bounds(edit rng), left)
    else => :until(left, random_bounds(edit rng), right)
  }
}

fn random_check(edit rng: Rng) -> Check {
  signal = ["x", "y", "f"][rng.below(3)]
  symbol = if signal == "f" { "" } else { ["<", "<=", "==", "!=", ">=", ">"][rng.below(6)] }
  Check { signal, symbol, limit: F64(rng.below(5)) }
}

fn random_bounds(edit rng: Rng) -> Bounds {
  from = rng.below(2) * rng.below(5)
  match rng.below(6) {
    0 => Bounds { from: 0, deadline: :never_due }
    1 => Bounds { from, deadline: :end }
    else => Bounds { from, deadline: :after(from + rng.below(7)) }
  }
}

pub fn random_run(edit rng: Rng) -> Recording {
  signals = ["x", "y", "f"].map(name => Signal { name, values: [] })
  var run = Recording { times_ms: [], signals }
  add_samples(edit rng, edit run, 1 + rng.below(12))
  run
}

pub fn add_samples(edit rng: Rng, edit run: Recording, count: Int) {
  for _ in 0..count {
    run.times_ms.push((run.times_ms.last() else rng.below(20) - 10) + 1 + rng.below(3))
    for edit signal in run.signals { signal.values.push(random_value(edit rng, signal.name)) }
  }
}

pub fn random_value(edit rng: Rng, signal: Str) -> F64 {
  if signal == "f" { F64(rng.below(2)) } else { F64(rng.below(9)) / 2.0 }
}
