import ./helpers { SmallSpan, as_block_set, holding, in_run_1, output }

fn first_hundred() -> Approval { Approval { blocks: in_run_1([(1, 100)]) } }

fn Selection.names(self) -> List<Text> { @selected.map(file => file.name) }

fn Selection.reasons(self) -> List<Reason> { @skipped.map(skip => skip.reason) }

test "with no outputs, every approved block is run again" {
  expect select([], first_hundred()).rerun == in_run_1([(1, 100)])
}

test "half of a split job displaces the older whole, and the other half is run again" {
  selection = select(
    [output("whole", holding(1, 100)), output("half", holding(1, 50), minute: 5)],
    first_hundred(),
  )
  expect selection.names() == ["half"]
  expect selection.reasons() == [:overlaps("half")]
  expect selection.rerun == in_run_1([(51, 100)])
}

test "a newer file that can't be used doesn't displace an older one" {
  selection = select(
    [
      output("old", holding(1, 100)),
      output("failed", holding(1, 100), minute: 5, state: :failed),
      output("never stored", :unknown, minute: 4),
      output("lost", :unavailable, minute: 3),
      output("bad data", holding(101, 110), minute: 2),
      output("mixed", holding(100, 101), minute: 1),
    ],
    first_hundred(),
  )
  expect selection.names() == ["old"]
  expect selection.reasons()
    == [:job_not_successful, :not_in_catalog, :unavailable, :no_approved_blocks, :unapproved_blocks]
  expect selection.rerun.is_empty()
}

test "a file that was passed over doesn't stand in an older one's way" {
  files = [
    output("a", holding(1, 10)),
    output("b", holding(10, 20), minute: 1),
    output("c", holding(20, 30), minute: 2),
  ]
  expect select(files, first_hundred()).names() == ["c", "a"]
}

test "a tie in time goes to the higher attempt number, and then to the first name" {
  retried = [output("a", holding(1, 9)), output("b", holding(1, 9), number: 1)]
  expect select(retried, first_hundred()).names() == ["b"]
  tied = [output("b", holding(1, 9)), output("a", holding(1, 9))]
  expect select(tied, first_hundred()).names() == ["a"]
}

test "where unapproved blocks are allowed, two files still can't share one" {
  approval = Approval { blocks: in_run_1([(1, 4), (6, 9)]), allows_others: true }
  selection = select([output("a", holding(1, 5), minute: 1), output("b", holding(5, 9))], approval)
  expect selection.names() == ["a"]
  expect selection.rerun == in_run_1([(6, 9)])
}

fn select_keeping(files: [Output], names: [Text]) -> Selection {
  select(files, first_hundred(), Set.of(names))
}

test "a listed file displaces a newer one, which then doesn't stand in another's way" {
  files = [
    output("a", holding(1, 10)),
    output("b", holding(11, 20), minute: 1),
    output("wide", holding(1, 30), minute: 2),
  ]
  selection = select_keeping(files, ["a"])
  expect selection.names() == ["a", "b"] and selection.reasons() == [:overlaps("a")]
  expect selection.rerun == in_run_1([(21, 100)])
}

test "of two listed files that overlap, only the newer or the first by name is selected" {
  files = [
    output("b", holding(10, 20), minute: 1),
    output("c", holding(1, 10), minute: each(0, 1)),
    output("retry", holding(1, 20), minute: 2),
  ]
  selection = select_keeping(files, ["c", "b"])
  expect selection.names() == ["b"] and selection.reasons() == [:overlaps("b"), :overlaps("b")]
}

test "listing a file that can't be used changes nothing" {
  unusable = each(
    output("listed", holding(1, 9), state: :failed),
    output("listed", holding(1, 9), state: :running),
    Output { ..output("listed", holding(1, 9)), was_left_out: true },
    output("listed", :unknown),
    output("listed", :unavailable),
    output("listed", holding(101, 110)),
    output("listed", holding(1, 101)),
  )
  files = [unusable, output("retry", holding(1, 9), minute: 5)]
  expect select_keeping(files, ["listed"]) == select(files, first_hundred())
}

type Minute = Int where 0 <= it <= 3
data SmallFile { minute: Minute, span: SmallSpan, extra: SmallSpan? }

fn history_of(files: [SmallFile]) -> List<Output> {
  var history = List<Output>()
  for at, file in files {
    var spans: List<SmallSpan> = [file.span]
    if file.extra is some(extra) { spans.push(extra) }
    history.push(output("file {at}", :available(as_block_set(spans)), minute: file.minute))
  }

  history
}

test "one rerun of the listed blocks finishes the work, and displaces nothing" (
  files: List<SmallFile>,
  approved: List<SmallSpan>,
  allows_others: Bool,
) {
  approval = Approval { blocks: as_block_set(approved), allows_others }
  var history = history_of(files)
  first = select(history, approval)
  expect first.selected.size + first.skipped.size == history.size
  expect select(history.reversed(), approval) == first

  history.push(output("rerun", :available(first.rerun), minute: 9))
  second = select(history, approval)
  expect second.rerun.is_empty()
  expect second.names().filter(name => name != "rerun") == first.names()
}

test "files that were selected and are kept stay selected, whatever comes later" (
  files: List<SmallFile>,
  later: List<SmallFile>,
) {
  approval = Approval { blocks: in_run_1([(0, 100)]), allows_others: true }
  analysed = select(history_of(files), approval).names()
  expect Set.of(select(history_of(files + later), approval, Set.of(analysed)).names())
    .has_all(Set.of(analysed))
}
