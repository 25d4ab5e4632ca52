import ./helpers { holding, in_run_1, output }

fn tree_and_hist() -> List<Kind> { kinds.parse(["tree=t*", "hist=h*"]) }

// The available files of a job that succeeded, each with its first and last block.
fn written_by(job: Str, minute: Int, files: [(Str, Int, Int)]) -> List<Output> {
  files.map(((name, first, last)) => output(name, holding(first, last), job, minute: minute))
}

fn flaw_of(files: [(Str, Int, Int)]) -> Reason? {
  find_flaw(written_by("1", 0, files), tree_and_hist())
}

test "a complete set's kinds may split its blocks in different ways" {
  expect flaw_of([("h", 1, 9), ("t", 1, 9)]) is none
  expect flaw_of([("ha", 1, 2), ("tb", 6, 9), ("hb", 3, 9), ("ta", 1, 5)]) is none
}

test "a set's first flaw is given, for the first kind that has it" {
  expect flaw_of([]) == :kind_missing("tree")
  expect flaw_of([("ta", 1, 5), ("tb", 5, 9)]) == :kind_missing("hist")
  expect flaw_of([("ha", 1, 5), ("hb", 5, 9), ("t", 1, 8)]) == :kind_overlaps("hist")
  expect flaw_of([("ha", 1, 9), ("hb", 1, 9), ("ta", 1, 9), ("tb", 1, 9)]) == :kind_overlaps("tree")
}

test "the kinds differ if either has a block that the other lacks" {
  expect flaw_of([("h", 1, 9), ("t", 1, each(8, 10))]) == :kinds_differ
  expect flaw_of([("h", 1, 9), ("t", 2, 10)]) == :kinds_differ
  expect flaw_of([("h", 1, 9), ("ta", 1, 4), ("tb", 6, 9)]) == :kinds_differ
}

fn select_from(outputs: [Output], allows_others: Bool = false, keep: [Text] = []) -> Selection {
  select(
    outputs,
    Approval { blocks: in_run_1([(1, 20), (22, 30)]), allows_others },
    tree_and_hist(),
    Set.of(keep),
  )
}

fn names(made: Selection) -> List<Text> { made.selected.map(file => "{file.name}").sorted() }

fn reason_for(name: Str, made: Selection) -> Reason? {
  made.skipped.first_where(skip => skip.output.name == name)?.reason
}

test "a set gives way whole, to a file that shares a block with it" {
  made = select_from(
    written_by("1", 0, [("h1", 5, 20), ("t1a", 5, 10), ("t1b", 11, 20)])
      + written_by("2", 5, [("h2", 1, 5), ("t2a", 1, 2), ("t2b", 3, 5)])
  )
  expect names(made) == ["h2", "t2a", "t2b"] and made.rerun == in_run_1([(6, 20), (22, 30)])
  expect reason_for(each("h1", "t1a", "t1b"), made) == :set_overlaps("t2b")
}

test "a set that's incomplete or was passed over doesn't stand in an older one's way" {
  made = select_from(
    written_by("1", 0, [("h1", 1, 5), ("t1", 1, 5)])
      + written_by("2", 1, [("h2", 5, 9), ("t2", 5, 9)])
      + written_by("3", 2, [("h3", 9, 20), ("t3", 9, 20)])
      + written_by("4", 3, [("t4", 1, 20)])
  )
  expect names(made) == ["h1", "h3", "t1", "t3"]
}

test "a file that's unusable or of no kind keeps its own reason, and doesn't spoil the set" {
  made = select_from(written_by("1", 0, [("h", 1, 9), ("t", 1, 9), ("t2", 1, 21), ("log", 1, 21)]))
  expect names(made) == ["h", "t"]
  expect reason_for("t2", made) == :unapproved_blocks and reason_for("log", made) == :no_kind
}

test "a tie goes to the set with the first name, among the files that are in the sets" {
  outputs = written_by("1", 0, [("a.log", 1, 9), ("h0", 40, 50), ("t1", 1, 9), ("h2", 1, 9)])
    + written_by("2", 0, [("t2", 1, 9), ("h1", 1, 9)])
  expect names(select_from(each(outputs, outputs.reversed()))) == ["h1", "t2"]
}

test "the files of two attempts never make one set, however alike the attempts are" {
  var outputs = written_by("1", 0, [("h", 1, 9), ("t", 1, 9)])
  one = outputs[0].attempt
  outputs[1].attempt = each(
    Attempt { ..one, task: "other" },
    Attempt { ..one, job: "other" },
    Attempt { ..one, number: 1 },
    Attempt { ..one, submitted: one.submitted + 1us },
  )
  expect select_from(outputs).selected.is_empty()
}

test "where unapproved blocks are allowed, two sets still can't share one" {
  outputs = written_by("1", 0, [("h1", 1, 21), ("t1", 1, 21)])
    + written_by("2", 1, [("h2", 21, 30), ("t2", 21, 30)])
  made = select_from(outputs, allows_others: true)
  expect names(made) == ["h2", "t2"] and made.rerun == in_run_1([(1, 20)])
}

// Each has a log, which is of no kind, and a tree that's unusable.
fn first_try_and_retry() -> List<Output> {
  written_by("1", 0, [("h1", 1, 9), ("t1", 1, 9), ("t1x", 40, 50), ("log1", 1, 9)])
    + written_by("2", 5, [("h2", 1, 9), ("t2", 1, 9), ("t2x", 40, 50), ("log2", 1, 9)])
}

test "listing any file of a set selects all of it, ahead of a newer set" {
  keep: [Text] = each(["h1"], ["t1"], ["h1", "t1"])
  made = select_from(first_try_and_retry(), keep: keep)
  expect names(made) == ["h1", "t1"] and reason_for(each("h2", "t2"), made) == :set_overlaps("t1")
}

test "of two listed sets that overlap, the newer is selected, however little of it is listed" {
  made = select_from(first_try_and_retry(), keep: ["h1", "t1", "h2"])
  expect names(made) == ["h2", "t2"] and reason_for(each("h1", "t1"), made) == :set_overlaps("t2")
}

test "a listed file that's unusable or of no kind does nothing for its attempt's set" {
  expect names(select_from(first_try_and_retry(), keep: ["t1x", "log1"])) == ["h2", "t2"]
  expect names(select_from(first_try_and_retry(), keep: ["t1", "t2x", "log2"])) == ["h1", "t1"]
}

test "a listed set that's incomplete is skipped, and doesn't stand in another's way" {
  outputs = written_by("1", 0, [("t1", 1, 9)]) + written_by("2", 5, [("h2", 1, 9), ("t2", 1, 9)])
  made = select_from(outputs, keep: ["t1"])
  expect names(made) == ["h2", "t2"] and reason_for("t1", made) == :kind_missing("hist")
}
