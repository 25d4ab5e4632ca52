import ./helpers { in_run_1 }
import ./outputs { Attempt }

fn tree_and_hist() -> List<Kind> { kinds.parse(["tree=t*", "hist=h*"]) }

// The available files of a job that succeeded, each with its first and last block.
fn written_by(job: Str, minute: Int, files: [(Str, Int, Int)]) -> List<Output> {
  submitted = Moment.epoch() + 1m * minute
  attempt = Attempt { task: "t", job, number: 0, submitted, state: :succeeded }
  files.map(((name, first, last)) => Output {
    name,
    attempt,
    listing: :available(in_run_1([(first, last)])),
  })
}

fn flaw_of(files: [(Str, Int, Int)]) -> Reason? {
  find_flaw(written_by("1", 0, files), tree_and_hist())
}

test "a complete set's kinds may split its blocks in different ways" {
  expect flaw_of([("h", 1, 9), ("t", 1, 9)]) is none
  expect flaw_of([("ha", 1, 2), ("tb", 6, 9), ("hb", 3, 9), ("ta", 1, 5)]) is none
}

test "a set's first flaw is given, for the first kind that has it" {
  expect flaw_of([]) == :kind_missing("tree")
  expect flaw_of([("ta", 1, 5), ("tb", 5, 9)]) == :kind_missing("hist")
  expect flaw_of([("ha", 1, 5), ("hb", 5, 9), ("t", 1, 8)]) == :kind_overlaps("hist")
  expect flaw_of([("ha", 1, 9), ("hb", 1, 9), ("ta", 1, 9), ("tb", 1, 9)]) == :kind_overlaps("tree")
}

test "the kinds differ if either has a block that the other lacks" {
  expect flaw_of([("h", 1, 9), ("t", 1, each(8, 10))]) == :kinds_differ
  expect flaw_of([("h", 1, 9), ("t", 2, 10)]) == :kinds_differ
  expect flaw_of([("h", 1, 9), ("ta", 1, 4), ("tb", 6, 9)]) == :kinds_differ
}
