import ./helpers { SmallSpan, as_block_set, as_plain_set, in_run_1 }

test "files that only touch don't overlap, and one shared block is enough" {
  var coverage = Coverage.new()
  coverage.add(0, in_run_1([(11, 20)]))
  coverage.add(1, in_run_1([(1, 5), (30, 30)]))
  expect coverage.find_overlap(in_run_1([(6, 10), (21, 29), (31, 99)])) is none
  expect coverage.find_overlap(in_run_1([(6, 11)])) == 0
  expect coverage.find_overlap(in_run_1([(6, 10), (21, 99)])) == 1
  expect coverage.find_overlap(BlockSet.of([Span { run: 0, first: 1, last: 99 }])) is none
}

test "a Coverage agrees with a plain list of files" (files: List<List<SmallSpan>>) {
  var coverage = Coverage.new(), added = List<Set<Block>>()
  for file in files {
    plain = as_plain_set(file)
    if coverage.find_overlap(as_block_set(file)) is some(other) {
      expect added[other].has_any(plain)
    } else {
      expect not added.any(other => other.has_any(plain))
      coverage.add(added.size, as_block_set(file))
      added.push(plain)
    }
  }
}
