// The conditions that requirements are built from, such as `speed <= 30` or `hazard`.

import ./score { Score }

pub type Relation = below | at_most | equal | unequal | at_least | above

// A signal is given by its position in the requirement's list of signal names.
pub type Operand = signal(Size) | number(F64)

pub type Condition = flag(signal: Size) | comparison(Operand, Relation, Operand)

// Whether a condition could have come from a requirement that names this many signals.
pub spec fn Condition.is_well_formed(self, count: Int) -> Bool {
  match self {
    :flag(signal) => signal < count
    :comparison(left, _, right) => left.is_well_formed(count) and right.is_well_formed(count)
  }
}

pub spec fn Operand.is_well_formed(self, count: Int) -> Bool {
  match self {
    :signal(signal) => signal < count
    :number(number) => not number.is_nan()
  }
}

// A flag is set by any value but zero. It can't be nearly set, so its margin is infinite, which
// leaves a requirement's margin to its comparisons.
pub fn flag_score(value: F64) -> Score {
  claim score.holds(result) == (value != 0.0)

  if value != 0.0 { score.best } else { score.worst }
}

// The margin is the distance between the two sides.
pub fn comparison_score(left: F64, relation: Relation, right: F64) -> Score {
  require not left.is_nan(), not right.is_nan()
  claim score.holds(result) == relation.holds(left, right)
  claim score.margin(result).abs() == if left == right { 0.0 } else { (left - right).abs() }

  // The difference of two equal infinities would be NaN.
  distance = if left == right { 0.0 } else { (left - right).abs() }
  score.of(relation.holds(left, right), distance)
}

fn Relation.holds(self, left: F64, right: F64) -> Bool {
  match self {
    :below => left < right
    :at_most => left <= right
    :equal => left == right
    :unequal => left != right
    :at_least => left >= right
    :above => left > right
  }
}
