fn compare(left: F64, relation: Relation, right: F64) -> (Bool, F64) {
  result = comparison_score(left, relation, right)
  (score.holds(result), score.margin(result))
}

fn below_at_and_above_30(relation: Relation) -> List<(Bool, F64)> {
  [28.0, 30.0, 33.0].map(speed => compare(speed, relation, 30.0))
}

test "each relation has its own verdict at the limit, and the distance as its margin" {
  expect below_at_and_above_30(:below) == [(true, 2.0), (false, 0.0), (false, -3.0)]
  expect below_at_and_above_30(:at_most) == [(true, 2.0), (true, 0.0), (false, -3.0)]
  expect below_at_and_above_30(:equal) == [(false, -2.0), (true, 0.0), (false, -3.0)]
  expect below_at_and_above_30(:unequal) == [(true, 2.0), (false, 0.0), (true, 3.0)]
  expect below_at_and_above_30(:at_least) == [(false, -2.0), (true, 0.0), (true, 3.0)]
  expect below_at_and_above_30(:above) == [(false, -2.0), (false, 0.0), (true, 3.0)]
}

test "infinite and huge values compare as usual" {
  infinity = F64.infinity()
  expect compare(infinity, :above, 2.0) == (true, infinity)
  expect compare(infinity, :at_least, infinity) == (true, 0.0)
  expect compare(F64.max_value(), :below, -F64.max_value()) == (false, -infinity)
}

test "any value but zero sets a flag" {
  expect flag_score(each(1.0, -0.25)) == score.best
  expect flag_score(each(0.0, -0.0)) == score.worst
}
