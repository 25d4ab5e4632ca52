import ./helpers { SmallSpan, as_block_set, in_run_1 }

test "a list is written in order, with its ranges merged" {
  expect format(parse(`{"10": [[4, 4]], "9": [[7, 9], [1, 2], [3, 5]], "8": []}`)) == """
    \{
      "9": [[1, 5], [7, 9]],
      "10": [[4, 4]]
    }

    """
  expect format(parse(`{}`)) == `{}` + "\n"
}

// Keeping only one of the entries, as many JSON readers do, could hide an overlap.
test "a run that's named twice never loses blocks" {
  expect parse(`{"1": [[1, 2]], "01": [[4, 5]]}`) == in_run_1([(1, 2), (4, 5)])
  expect parse(`{"1": [[1, 2]], "1": [[4, 5]]}`) fails json.Error { cause: :duplicate_name, .. }
}

test "a malformed list is refused" {
  source: Str = each(
    "",
    `[]`,
    `null`,
    `{"1": [[1, 2]]`,
    `{"one": [[1, 2]]}`,
    `{"": [[1, 2]]}`,
    `{"-1": [[1, 2]]}`,
    `{"9223372036854775808": [[1, 2]]}`,
    `{"1": null}`,
    `{"1": [1, 2]}`,
    `{"1": [[1]]}`,
    `{"1": [[1, 2, 3]]}`,
    `{"1": [[2, 1]]}`,
    `{"1": [[-1, 2]]}`,
    `{"1": [[1, 2.5]]}`,
    `{"1": [[1, 9223372036854775808]]}`,
  )
  expect parse(source) fails json.Error { .. }
}

test "what's written reads back the same" (spans: List<SmallSpan>) {
  set = as_block_set(spans)
  expect parse(format(set)) == set
}

test "what's written reads back the same, however large its numbers" (spans: List<Span>) {
  set = BlockSet.of(spans)
  expect parse(format(set)) == set
}
