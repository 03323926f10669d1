expect ranks([[2], [1, 2], [1], [1, 1, 9]]) == [3, 2, 0, 1]

// The items are few, so that lists often begin alike.
test "a list's rank is how many come before it" (drawn: List<(u8, List<u8>)>) {
  lists = Set.of(drawn.map(((first, rest)) => ([first] + rest).map(item => u32(item % 3)))).keys()
  expect ranks(lists) == lists.map(list => lists.count(other => other < list))
}
