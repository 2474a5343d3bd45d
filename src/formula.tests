import ./sketches { falling_track }
import ./operators

// Decides a formula whose one condition has the falling track.
fn decide_at(formula: Formula, end: Millis) -> Score? {
  decide(formula, View { tracks: [falling_track()], known: end, end }, [0])[0]?.score
}

fn first(millis: Millis) -> Window { Window { from: 0, to: millis } }

fn both(left: Formula, right: Formula) -> Formula {
  operators.negation(:either(operators.negation(left), operators.negation(right)))
}

test "always passes once its window is over, and fails as soon as it's broken" {
  expect decide_at(operators.always(first(5), :condition(0)), 4) is none
  expect decide_at(operators.always(first(5), :condition(0)), 5) == 1
  expect decide_at(operators.always(first(99), :condition(0)), 5) is none
  expect decide_at(operators.always(first(99), :condition(0)), 6) == -2
}

test "eventually passes as soon as it's met, and fails once its window is over" {
  expect decide_at(operators.eventually(first(99), :condition(0)), 0) == 2
  expect decide_at(operators.eventually(first(5), operators.negation(:condition(0))), 4) is none
  expect decide_at(operators.eventually(first(5), operators.negation(:condition(0))), 5) == -2
}

test "one side can decide for a side that's undecided" {
  undecided = operators.always(first(99), :condition(0))
  expect decide_at(:either(undecided, :condition(0)), 4) == 2
  expect decide_at(both(undecided, operators.negation(:condition(0))), 4) == -3
  expect decide_at(both(undecided, :condition(0)), 4) is none
}
