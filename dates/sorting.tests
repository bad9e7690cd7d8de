import ./days { all_time }

fn middle_of(spans: [(Int, Int)]) -> Day {
  middle(Days.of(spans.map(((first, last)) => Span { first, last })))
}

test "of two days that are equally near halfway, the middle is the earlier" {
  // Days before 1970 are negative.
  first = each(all_time.first, -2, -1, 0, all_time.last - 1)
  expect middle_of([(first, first + 1)]) == first
}

test "if halfway is in a gap, the middle is the nearer day beside it, or else the earlier" {
  expect middle_of([(0, 3), (8, 10)]) == 3
  expect middle_of([(0, 2), (7, 10)]) == 7
  expect middle_of([(0, 3), (7, 10)]) == 3

  // Halfway is 5.5, which would be as near to 3 if it were rounded first.
  expect middle_of([(0, 3), (7, 11)]) == 7
}
