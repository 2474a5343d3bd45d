// Writes each operator of a requirement as a formula. The claims say what README.md does, for
// every run, at every moment and by every margin.

import ./formula { Formula, Question, are_timeless, is_timeless, is_well_formed }
import ./sliding { Window }

pub fn negation(take part: Formula) -> Formula {
  claim every count: Size {
    if is_well_formed(old part, count) { is_well_formed(result, count) }
  }

  claim is_timeless(result) == is_timeless(old part)
  claim every asked: Question { asked.holds(result) != asked.opposite().holds(old part) }

  match take part {
    :negation(inner) => inner
    other => :negation(other)
  }
}

pub fn until(take hold: Formula, window: Window, take goal: Formula) -> Formula {
  claim every count: Size {
    if (old hold is :truth or is_well_formed(old hold, count)) and is_well_formed(old goal, count) {
      is_well_formed(result, count)
    }
  }

  claim every asked: Question {
    asked.holds(result) == any arrival in asked.opens(window)..=asked.closes(window) {
      asked.holds_at(old goal, arrival)
        and every moment in asked.now..arrival { asked.holds_at(old hold, moment) }
    }
  } by {
    formula.until_means_arriving(asked, old hold, window, old goal)
  }

  :until(hold, window, goal)
}

pub fn eventually(window: Window, take goal: Formula) -> Formula {
  claim every count: Size {
    if is_well_formed(old goal, count) { is_well_formed(result, count) }
  }

  claim every asked: Question {
    asked.holds(result) == any moment in asked.opens(window)..=asked.closes(window) {
      asked.holds_at(old goal, moment)
    }
  }

  // Whatever the window, a longer recording can't take back a goal that was reached.
  claim if not formula.mentions_end(old goal) { not formula.rests_on_end(result, true) }

  until(:truth, window, goal)
}

pub fn always(window: Window, take body: Formula) -> Formula {
  claim every count: Size {
    if is_well_formed(old body, count) { is_well_formed(result, count) }
  }

  claim every asked: Question {
    asked.holds(result) == every moment in asked.opens(window)..=asked.closes(window) {
      asked.holds_at(old body, moment)
    }
  }

  // Whatever the window, a longer recording can't take back a violation.
  claim if not formula.mentions_end(old body) { not formula.rests_on_end(result, false) }

  :negation(eventually(window, negation(body)))
}

// The tree is balanced, so that a long chain of terms doesn't make it deep.
pub fn any_of(take terms: List<Formula>) -> Formula {
  require terms.size > 0
  claim every count: Size {
    if formula.are_well_formed(old terms, count) { is_well_formed(result, count) }
  }

  claim if are_timeless(old terms) { is_timeless(result) }
  claim every asked: Question {
    asked.holds(result) == any term in old terms { asked.holds(term) }
  }

  if terms.size == 1 { return terms.remove(0) }
  later = terms.split_off(terms.size / 2)
  :either(any_of(terms), any_of(later))
}

pub fn all_of(take terms: List<Formula>) -> Formula {
  require terms.size > 0
  claim every count: Size {
    if formula.are_well_formed(old terms, count) { is_well_formed(result, count) }
  }

  claim if are_timeless(old terms) { is_timeless(result) }
  claim every asked: Question {
    asked.holds(result) == every term in old terms { asked.holds(term) }
  }

  negation(any_of(negations(terms)))
}

// `a implies b implies c` is `not a or not b or c`.
pub fn implication(take premises: List<Formula>, take conclusion: Formula) -> Formula {
  claim every count: Size {
    if formula.are_well_formed(old premises, count) and is_well_formed(old conclusion, count) {
      is_well_formed(result, count)
    }
  }

  claim if are_timeless(old premises) and is_timeless(old conclusion) { is_timeless(result) }
  claim every asked: Question {
    asked.holds(result)
      == (asked.holds(old conclusion)
        or any premise in old premises { not asked.opposite().holds(premise) })
  }

  any_of(negations(premises) + [conclusion])
}

fn negations(take terms: List<Formula>) -> List<Formula> {
  claim result.size == (old terms).size
  claim every count: Size {
    if formula.are_well_formed(old terms, count) { formula.are_well_formed(result, count) }
  }

  claim if are_timeless(old terms) { are_timeless(result) }
  claim every i in 0..result.size {
    every asked: Question {
      asked.holds(result[i]) != asked.opposite().holds((old terms)[i])
    }
  }

  for edit term in terms { term = negation(replace(edit term, :truth)) }
  terms
}
