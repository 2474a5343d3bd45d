test "spans that overlap or touch are joined, and empty ones are left out" {
  var moments = Moments.new()
  for (first, last) in [(1, 4), (2, 3), (5, 6), (9, 8), (8, 8)] { moments.add(first, last) }
  expect moments.spans == [Span { first: 1, last: 6 }, Span { first: 8, last: 8 }]
}
