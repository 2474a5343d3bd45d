import ./sketches { draw }

// Decides a formula whose one condition scores 2, then 1 from 3 ms, and then -2 from 6 ms.
fn decide_at(formula: Formula, end: Millis) -> Score? {
  decide(formula, View { tracks: [draw([(3, 2), (3, 1), (1, -2)])], known: end, end })
}

fn first(millis: Millis) -> Window { Window { from: 0, to: millis } }

fn both(left: Formula, right: Formula) -> Formula {
  negation(:either(negation(left), negation(right)))
}

test "always passes once its window is over, and fails as soon as it's broken" {
  expect decide_at(always(first(5), :condition(0)), 4) is none
  expect decide_at(always(first(5), :condition(0)), 5) == 1
  expect decide_at(always(first(99), :condition(0)), 5) is none
  expect decide_at(always(first(99), :condition(0)), 6) == -2
}

test "eventually passes as soon as it's met, and fails once its window is over" {
  expect decide_at(eventually(first(99), :condition(0)), 0) == 2
  expect decide_at(eventually(first(5), negation(:condition(0))), 4) is none
  expect decide_at(eventually(first(5), negation(:condition(0))), 5) == -2
}

test "one side can decide for a side that's undecided" {
  undecided = always(first(99), :condition(0))
  expect decide_at(:either(undecided, :condition(0)), 4) == 2
  expect decide_at(both(undecided, negation(:condition(0))), 4) == -3
  expect decide_at(both(undecided, :condition(0)), 4) is none
}
