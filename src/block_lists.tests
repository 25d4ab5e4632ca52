import ./helpers { SmallSpan, WrongList, as_block_set, in_run_1 }

test "a list is written in order, with its ranges merged" {
  expect format(parse(`{"10": [[4, 4]], "9": [[7, 9], [1, 2], [3, 5]], "8": []}`)) == """
    \{
      "9": [[1, 5], [7, 9]],
      "10": [[4, 4]]
    }

    """
  expect format(parse(`{}`)) == `{}` + "\n"
}

// Keeping only one of the entries, as many JSON readers do, could hide an overlap.
test "a run that's named twice never loses blocks" {
  expect parse(`{"1": [[1, 2]], "01": [[4, 5]]}`) == in_run_1([(1, 2), (4, 5)])
  expect parse(`{"1": [[1, 2]], "1": [[4, 5]]}`) fails json.Error { cause: :duplicate_name, .. }
}

test "a malformed list is refused" {
  source: Str = each(
    "",
    `[]`,
    `null`,
    `{"1": [[1, 2]]`,
    `{"one": [[1, 2]]}`,
    `{"": [[1, 2]]}`,
    `{"-1": [[1, 2]]}`,
    `{"9223372036854775808": [[1, 2]]}`,
    `{"1": null}`,
    `{"1": [1, 2]}`,
    `{"1": [[1]]}`,
    `{"1": [[1, 2, 3]]}`,
    `{"1": [[2, 1]]}`,
    `{"1": [[-1, 2]]}`,
    `{"1": [[1, 2.5]]}`,
    `{"1": [[1, 9223372036854775808]]}`,
  )
  expect parse(source) fails json.Error { .. }
}

fn complaint(source: Str) -> Text {
  _ = parse(source) catch e { return "{e}" }
  ""
}

test "any mistake in a run's ranges gives the run's number" (list: WrongList) {
  message = complaint(list.source())
  expect message.contains("{list.run}") and message.lines().size == 1
}

test "any key that isn't a run's number is shown, on one line" (key: Text) {
  message = complaint("\{{json.quote(key)}: [[1, 5]]}")
  if key.bytes.all(byte => byte.is_digit()) and key.to_int() is not none {
    expect message == ""
    return
  }

  expect message != "" and not message.chars.any(char => char.is_unsafe_to_print())

  // A message escapes these characters, and cuts a text at 1,000 bytes.
  is_escaped = key.chars.any(char => char.is_unsafe_to_print() or char is '"' | '\\')
  expect is_escaped or message.contains(key.first_bytes(1000))
}

test "what's written reads back the same" (spans: List<SmallSpan>) {
  set = as_block_set(spans)
  expect parse(format(set)) == set
}

test "what's written reads back the same, however large its numbers" (spans: List<Span>) {
  set = BlockSet.of(spans)
  expect parse(format(set)) == set
}
