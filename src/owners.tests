// How an attempt ended shows in the owners of its files, so these test attempts.stet too.
import ./outputs { State }

fn entry(job: Str, number: Int, state: State, outputs: List<Name>, task: Str = "zpeak") -> Entry {
  Entry { attempt: Attempt { task, job, number, submitted: Moment.epoch(), state }, outputs }
}

fn owners_in(take entries: List<Entry>) -> Map<Name, Owner> { of_files(Attempts.of(entries)) }

fn is_any_unfinished(take entries: List<Entry>) -> Bool { Attempts.of(entries).is_any_unfinished() }

// Each file's owner's state, with the entries read both forward and backward.
fn states(take entries: List<Entry>) -> Map<Name, State> {
  if each(false, true) { entries.reverse() }
  Map.of_pairs(owners_in(entries).map((name, owner) => (name, owner.attempt.state)))
}

test "a file belongs to the newest attempt that names it, and a tie goes to a failure" {
  entries: List<Entry> = [
    entry("1", 0, :failed, ["retried"]),
    entry("1", 1, :succeeded, ["retried"]),
    entry("2", 0, :succeeded, ["overwritten", "kept"]),
    entry("2", 1, :killed, ["overwritten"]),
    entry("3", 0, :failed, ["tied"]),
    entry("4", 0, :succeeded, ["tied"]),
  ]
  expect states(entries) == Map.of_pairs([
    ("retried", State.succeeded),
    ("overwritten", State.killed),
    ("kept", State.succeeded),
    ("tied", State.failed),
  ])
}

test "an attempt that's recorded as unfinished and as finished has finished" {
  ending = each(State.succeeded, State.failed, State.killed)
  entries: List<Entry> = [
    entry("1", 0, each(State.queued, State.running), ["a"]),
    entry("1", 0, ending, ["a"]),
  ]
  expect states(entries)["a"] == ending
  expect not is_any_unfinished(entries) and not is_any_unfinished(entries.reversed())
}

test "an attempt that's recorded as a success and as a failure hasn't succeeded" {
  ending = each(State.failed, State.killed)
  expect states([entry("1", 0, :succeeded, ["a"]), entry("1", 0, ending, ["a"])])["a"] == ending
  expect states([entry("1", 0, :succeeded, ["a", "b"]), entry("1", 0, ending, ["a"])])["b"]
    == ending
}

test "a success doesn't finish another job, another attempt or another task's job" {
  running = entry("1", 1, :running, ["a"])
  resubmitted = Attempt { ..running.attempt, submitted: Moment.epoch() - 1m, state: :succeeded }
  other = each(
    entry("2", 1, :succeeded, ["a"]),
    entry("1", 0, :succeeded, ["a"]),
    entry("1", 1, :succeeded, ["a"], task: "recovery"),
    Entry { attempt: resubmitted, outputs: ["a"] },
  )
  expect states([running, other])["a"] == :running
  expect is_any_unfinished([running, other])
}

test "a file that a retry only named while it ran doesn't go back to the older attempt" {
  (ending, was_left_out) = each((State.succeeded, true), (State.failed, false))
  entries: List<Entry> = [
    entry("1", 0, :succeeded, ["a"]),
    entry("1", 1, :running, ["a"]),
    entry("1", 1, ending, []),
  ]
  expect owners_in(each(entries, entries.reversed()))["a"]
    == Owner { attempt: entries[2].attempt, was_left_out }
}

test "in a tie, a success that left the file out ranks by the state in which it named it" {
  (early, success) = (entry("2", 0, :running, ["a"]), entry("2", 0, :succeeded, []))
  loser = each(
    entry("3", 0, :succeeded, ["a"]),
    entry("1", 0, :failed, ["a"]),
    entry("2", 0, :queued, ["a"], task: "zz"),
  )
  expect owners_in([early, success, loser])["a"]
    == Owner { attempt: success.attempt, was_left_out: true }
  winner = each(entry("3", 0, :queued, ["a"]), entry("2", 0, :running, ["a"], task: "zz"))
  expect owners_in([early, success, winner])["a"] == Owner { attempt: winner.attempt }
}

test "a file is rewritten just if a second attempt succeeded with it" {
  first = entry("1", 0, :succeeded, ["a", "b"])
  (others, is_rewritten): (List<Entry>, Bool) = each(
    ([entry("1", 1, :succeeded, ["a", "b"])], true),
    ([entry("2", 0, :succeeded, ["a"])], true),
    ([entry("1", 0, :succeeded, ["a"], task: "recovery")], true),
    ([first], false),
    ([entry("1", 1, :failed, ["a"])], false),
    ([entry("1", 1, :running, ["a"]), entry("1", 1, :succeeded, [])], false),
    ([entry("1", 1, :succeeded, ["a"]), entry("1", 1, :killed, [])], false),
  )
  expect rewritten(Set.of<Text>(["a"]), Attempts.of(others + [first])).keys()
    == if is_rewritten { ["a"] } else { [] }
}

// A minute after the others.
fn late_success(job: Str) -> Entry {
  var success = entry(job, 0, :succeeded, ["a"])
  success.attempt.submitted += 1m
  success
}

test "an early retry that hasn't succeeded with a file gets it as if it were newest" {
  retry: List<Entry> = each(
    [entry("1", 2, each(State.queued, State.running, State.failed, State.killed), ["a"])],
    [entry("1", 2, :running, ["a"]), entry("1", 2, each(State.succeeded, State.failed), [])],
    [entry("1", 2, :succeeded, ["a"]), entry("1", 2, :killed, [])],
  )
  others: List<Entry> = [
    late_success("1"),
    late_success(each("0", "2")),  // Which of two tied jobs sorts first doesn't matter.
    entry("1", 1, :failed, ["a"]),
    entry("1", 3, :succeeded, ["a"]),
    entry("1", 4, :failed, ["b"]),
  ]
  expect owners_in(each(others + retry, (others + retry).reversed()))["a"] == owners_in(retry)["a"]
}

test "an early attempt spoils nothing unless it's an unsuccessful retry of the newest" {
  early: List<Entry> = each(
    [entry("1", 0, :failed, ["a"])],
    [entry("1", 1, :failed, ["a"], task: "recovery")],
    [entry("2", 0, :succeeded, ["a"]), entry("2", 1, :failed, ["a"])],
    [entry("1", 1, :running, ["a"]), entry("1", 1, :succeeded, ["a"])],
  )
  expect owners_in(early + [late_success("1")])["a"] == Owner { attempt: late_success("1").attempt }
}
