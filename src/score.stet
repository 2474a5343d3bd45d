// A score says both whether something holds, and by what margin. Scores are ordered from the widest
// miss to the widest pass, so "or" is `max` and "and" is `min`.
//
// A margin alone wouldn't do, since at a speed of 30, `speed <= 30` holds and `speed < 30` doesn't,
// both by a margin of zero. So a score that holds is the bit pattern of its margin, which sorts as
// the margin does, and one that doesn't hold is the mirror image of that, below zero.

// Holds by an infinite margin. This is the bit pattern of infinity.
pub const best = 0x7ff0_0000_0000_0000
pub const worst = -1 - best

pub type Score = Int where worst <= it <= best

// Returns the score of something that holds or doesn't, and is `distance` away from changing.
pub fn of(is_met: Bool, distance: F64) -> Score {
  require distance >= 0.0
  claim holds(result) == is_met
  claim margin(result) == if is_met { distance } else { -distance }

  bits = Score(distance.abs().bits())  // -0.0 would have its sign bit set.
  if is_met { bits } else { opposite(bits) }
}

pub fn holds(score: Score) -> Bool { score >= 0 }

// Returns the score of the negation.
pub fn opposite(score: Score) -> Score {
  claim holds(result) != holds(score)
  claim margin(result) == -margin(score)

  -1 - score
}

// Returns the score in favor of a verdict.
pub fn toward(is_met: Bool, score: Score) -> Score {
  if is_met { score } else { opposite(score) }
}

// Every score is wider than this level, so `coarse` keeps just its verdict.
pub const verdict_only = -1

// Keeps a score's verdict, and whether it's more, less or exactly `level` in favor of that.
pub fn coarse(score: Score, level: Score) -> Score {
  width = toward(holds(score), score)
  toward(holds(score), if width > level { best } else if width == level { level } else { 0 })
}

pub fn margin(score: Score) -> F64 {
  claim if holds(score) { result >= 0.0 } else { result <= 0.0 }

  // Subtracting from zero keeps a margin of zero from being printed as -0.
  if holds(score) { F64.from_bits(u64(score)) } else { 0.0 - F64.from_bits(u64(-1 - score)) }
}

// Comparing two scores compares their margins.
pub proof fn sorts_by_margin(low: Score, high: Score) {
  require low <= high
  claim margin(low) <= margin(high)
}
