import ./helpers { SmallSpan, as_block_set, in_run_1 }
import ./outputs { Attempt, Listing, State }

fn output(
  name: Str,
  minute: Int,
  listing: Listing,
  state: State = :succeeded,
  number: Int = 0,
) -> Output {
  submitted = Moment.epoch() + 1m * minute
  Output { name, attempt: Attempt { task: "t", job: "job", number, submitted, state }, listing }
}

fn holding(first: Int, last: Int) -> Listing { :available(in_run_1([(first, last)])) }

fn first_hundred() -> Approval { Approval { blocks: in_run_1([(1, 100)]) } }

fn Selection.names(self) -> List<Text> { @selected.map(file => file.name) }

fn Selection.reasons(self) -> List<Reason> { @skipped.map(skip => skip.reason) }

test "with no outputs, every approved block is run again" {
  expect select([], first_hundred()).rerun == in_run_1([(1, 100)])
}

test "half of a split job displaces the older whole, and the other half is run again" {
  selection = select(
    [output("whole", 0, holding(1, 100)), output("half", 5, holding(1, 50))],
    first_hundred(),
  )
  expect selection.names() == ["half"]
  expect selection.reasons() == [:overlaps("half")]
  expect selection.rerun == in_run_1([(51, 100)])
}

test "a newer file that can't be used doesn't displace an older one" {
  selection = select(
    [
      output("old", 0, holding(1, 100)),
      output("failed", 5, holding(1, 100), state: :failed),
      output("never stored", 4, :unknown),
      output("lost", 3, :unavailable),
      output("bad data", 2, holding(101, 110)),
      output("mixed", 1, holding(100, 101)),
    ],
    first_hundred(),
  )
  expect selection.names() == ["old"]
  expect selection.reasons()
    == [:job_not_successful, :not_in_catalog, :unavailable, :no_approved_blocks, :unapproved_blocks]
  expect selection.rerun.is_empty()
}

test "a file that was passed over doesn't stand in an older one's way" {
  files = [
    output("a", 0, holding(1, 10)),
    output("b", 1, holding(10, 20)),
    output("c", 2, holding(20, 30)),
  ]
  expect select(files, first_hundred()).names() == ["c", "a"]
}

test "a tie in time goes to the higher attempt number, and then to the first name" {
  retried = [output("a", 0, holding(1, 9)), output("b", 0, holding(1, 9), number: 1)]
  expect select(retried, first_hundred()).names() == ["b"]
  tied = [output("b", 0, holding(1, 9)), output("a", 0, holding(1, 9))]
  expect select(tied, first_hundred()).names() == ["a"]
}

test "where unapproved blocks are allowed, two files still can't share one" {
  approval = Approval { blocks: in_run_1([(1, 4), (6, 9)]), allows_others: true }
  selection = select([output("a", 1, holding(1, 5)), output("b", 0, holding(5, 9))], approval)
  expect selection.names() == ["a"]
  expect selection.rerun == in_run_1([(6, 9)])
}

fn select_keeping(files: [Output], names: [Text]) -> Selection {
  select(files, first_hundred(), Set.of(names))
}

test "a listed file displaces a newer one, which then doesn't stand in another's way" {
  files = [
    output("a", 0, holding(1, 10)),
    output("b", 1, holding(11, 20)),
    output("wide", 2, holding(1, 30)),
  ]
  selection = select_keeping(files, ["a"])
  expect selection.names() == ["a", "b"] and selection.reasons() == [:overlaps("a")]
  expect selection.rerun == in_run_1([(21, 100)])
}

test "of two listed files that overlap, only the newer or the first by name is selected" {
  files = [
    output("b", 1, holding(10, 20)),
    output("c", each(0, 1), holding(1, 10)),
    output("retry", 2, holding(1, 20)),
  ]
  selection = select_keeping(files, ["c", "b"])
  expect selection.names() == ["b"] and selection.reasons() == [:overlaps("b"), :overlaps("b")]
}

test "listing a file that can't be used changes nothing" {
  unusable = each(
    output("listed", 0, holding(1, 9), state: :failed),
    output("listed", 0, holding(1, 9), state: :running),
    Output { ..output("listed", 0, holding(1, 9)), was_left_out: true },
    output("listed", 0, :unknown),
    output("listed", 0, :unavailable),
    output("listed", 0, holding(101, 110)),
    output("listed", 0, holding(1, 101)),
  )
  files = [unusable, output("retry", 5, holding(1, 9))]
  expect select_keeping(files, ["listed"]) == select(files, first_hundred())
}

type Minute = Int where 0 <= it <= 3
data SmallFile { minute: Minute, span: SmallSpan, extra: SmallSpan? }

fn history_of(files: [SmallFile]) -> List<Output> {
  var history = List<Output>()
  for at, file in files {
    var spans: List<SmallSpan> = [file.span]
    if file.extra is some(extra) { spans.push(extra) }
    history.push(output("file {at}", file.minute, :available(as_block_set(spans))))
  }

  history
}

test "one rerun of the listed blocks finishes the work, and displaces nothing" (
  files: List<SmallFile>,
  approved: List<SmallSpan>,
  allows_others: Bool,
) {
  approval = Approval { blocks: as_block_set(approved), allows_others }
  var history = history_of(files)
  first = select(history, approval)
  expect first.selected.size + first.skipped.size == history.size
  expect select(history.reversed(), approval) == first

  history.push(output("rerun", 9, :available(first.rerun)))
  second = select(history, approval)
  expect second.rerun.is_empty()
  expect second.names().filter(name => name != "rerun") == first.names()
}

test "files that were selected and are kept stay selected, whatever comes later" (
  files: List<SmallFile>,
  later: List<SmallFile>,
) {
  approval = Approval { blocks: in_run_1([(0, 100)]), allows_others: true }
  analysed = select(history_of(files), approval).names()
  expect Set.of(select(history_of(files + later), approval, Set.of(analysed)).names())
    .has_all(Set.of(analysed))
}
