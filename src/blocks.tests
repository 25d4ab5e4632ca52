import ./helpers { SmallSpan, as_block_set, as_plain_set, each_block, in_run_1 }

test "ranges that overlap or touch are merged, but never across runs" {
  set = BlockSet.of([
    Span { run: 2, first: 10, last: 12 },
    Span { run: 1, first: 6, last: 9 },
    Span { run: 1, first: 1, last: 5 },
    Span { run: 1, first: 2, last: 3 },
  ])
  expect set.spans == [Span { run: 1, first: 1, last: 9 }, Span { run: 2, first: 10, last: 12 }]
}

test "taking blocks out of a range splits it" {
  expect in_run_1([(1, 20)]).without(in_run_1([(0, 2), (5, 5), (18, 30)]))
    == in_run_1([(3, 4), (6, 17)])
}

test "a range may reach the largest number" {
  top = Int.max_value()
  everything = in_run_1([(0, top), (top, top)])
  expect everything.count() == i128(top) + 1
  expect everything.without(in_run_1([(1, top - 1)])) == in_run_1([(0, 0), (top, top)])
  expect everything.without(everything).is_empty()
}

test "a BlockSet agrees with a plain set of blocks" (
  left: List<SmallSpan>,
  right: List<SmallSpan>,
) {
  (a, b) = (as_block_set(left), as_block_set(right))
  (plain_a, plain_b) = (as_plain_set(left), as_plain_set(right))
  expect each_block(a) == plain_a
  expect a.count() == plain_a.size
  expect each_block(a.without(b)) == plain_a.difference(plain_b)
  expect a.has_all(b) == plain_a.has_all(plain_b)
  expect a.has_any(b) == plain_a.has_any(plain_b)
}
