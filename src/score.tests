test "the extreme scores have infinite margins" {
  expect of(true, F64.infinity()) == best and margin(best) == F64.infinity()
  expect of(false, F64.infinity()) == worst and margin(worst) == -F64.infinity()
}

test "a narrow miss sorts below a narrow pass, though both have a margin of zero" {
  expect of(false, 0.0) < of(true, 0.0)
  expect margin(of(false, 0.0)).bits() == 0 and margin(of(true, -0.0)).bits() == 0
}
