// Works out from the job history which attempt each file belongs to.
//
// The history can change while it's paged, so an attempt may be listed more than once, in different
// states. An attempt never starts again once it has finished, so a finished entry is the later one,
// in whichever order they came. An attempt has failed if any of its entries says so.
import ./outputs { Attempt, AttemptId, Name }

// One mention of an attempt in the history, with the files that it names.
pub data Entry { attempt: Attempt, outputs: List<Name> }

// The attempt that a file belongs to. `was_left_out` is true if it only named the file while it was
// unfinished, and then succeeded.
pub data Writer { attempt: Attempt, was_left_out: Bool = false }

data Mention { name: Name, attempt: Attempt }

pub fn writers(entries: [Entry]) -> Map<Name, Writer> {
  // It has each file that an entry names, and no other.
  claim every entry in entries {
    every name in entry.outputs { result.has(name) }
  }

  claim every name, writer in result {
    is_writer(writer.attempt, writer.was_left_out, name, entries)
  }

  // A file that a failed attempt may have written last never counts as a success's output.
  claim every name, writer in result {
    every entry in entries {
      if entry.outputs.has(name) and entry.attempt.is_at_least_as_new(writer.attempt) {
        not (writer.attempt.state == :succeeded
          and not writer.was_left_out
          and has_failed(entry.attempt, entries))
      }
    }
  }

  // Nor does one that a retry of that success may have left half written, whatever their times.
  claim every name, writer in result {
    every entry in entries {
      if entry.outputs.has(name) and is_retry_of(entry.attempt, writer.attempt) {
        writer.attempt.state != :succeeded
          or writer.was_left_out
          or succeeded_with(entry.attempt, name, entries)
      }
    }
  }

  ended = Set.of(late_endings(entries).map(entry => entry.attempt.id()))
  newest = newest_mentions(entries)
  retries = highest_numbered(spoiling_retries(entries, newest))
  var by_file = Map<Name, Writer>()
  for name, mention in newest {
    attempt = retries.get(name) else mention

    // An attempt that ended by failing already has that state.
    by_file[name] = if not attempt.is_finished() and ended.has(attempt.id()) {
      Writer { attempt: Attempt { ..attempt, state: :succeeded }, was_left_out: true }
    } else {
      Writer { attempt }
    }
  }

  by_file
}

// A retry may write over an earlier attempt's file, so a file belongs to the newest attempt that
// names it. Unless that failed, it's returned in the state in which it named the file.
fn newest_mentions(entries: [Entry]) -> Map<Name, Attempt> {
  // It has each file that an entry names, and no other.
  claim every entry in entries {
    every name in entry.outputs { result.has(name) }
  }

  claim every name, writer in result { is_newest_mention(writer, name, entries) }

  outdated = finished_since(entries)
  failed = failures(entries)
  var by_file = Map<Name, Attempt>()
  for at, entry in entries {
    invariant every name, writer in by_file { is_current(writer, name, entries) }
    invariant every done in entries[..at] {
      every name in done.outputs { is_weighed(done.attempt, name, by_file, entries) }
    }

    attempt = failed.get(entry.attempt.id()) else entry.attempt
    for next, name in entry.outputs {
      invariant every file, writer in by_file { is_current(writer, file, entries) }
      invariant every done in entries[..at] {
        every file in done.outputs { is_weighed(done.attempt, file, by_file, entries) }
      }

      invariant every file in entry.outputs[..next] { is_weighed(attempt, file, by_file, entries) }

      if not attempt.is_finished() and outdated.has((attempt.id(), name)) { continue }
      edit writer = by_file.get_or_insert(name, attempt)
      if precedence(attempt) > precedence(writer) { writer = attempt }
    }
  }

  by_file
}

// A job's retry comes after it, whatever their times say. So a newest attempt's success is spoiled
// by a higher-numbered attempt of its job that names the file, and hasn't succeeded with it.
fn spoiling_retries(entries: [Entry], newest: Map<Name, Attempt>) -> List<Mention> {
  proved require every entry in entries {
    every name in entry.outputs { newest.has(name) }
  }

  proved require every name, writer in newest { is_newest_mention(writer, name, entries) }

  claim every retry in result {
    is_unsuccessful(retry, entries)
      and newest.get(retry.name) is some(writer)
      and writer.state == :succeeded
      and follows_newest(retry.attempt, retry.name, entries)
  }

  claim every entry in entries {
    every name in entry.outputs {
      if newest[name].state == :succeeded and spoils(entry, name, entries) {
        is_among(entry.attempt, name, result)
      }
    }
  }

  jobs = newest_jobs(entries, newest)
  prove every name, writer in newest {
    every retry: Attempt {
      follows_newest(retry, name, entries)
        == (retry.number > writer.number and jobs.has((name, retry.task, retry.job)))
    }
  } by {
    newest_are_tied(writer, name, entries)
  }

  unsuccessful_mentions(entries).filter(retry => {
    writer = newest[retry.name]
    writer.state == :succeeded
      and retry.attempt.number > writer.number
      and jobs.has((retry.name, retry.attempt.task, retry.attempt.job))
  })
}

proof fn newest_are_tied(writer: Attempt, name: Name, entries: [Entry]) {
  require is_newest_mention(writer, name, entries)
  claim every entry in entries {
    if entry.outputs.has(name) {
      is_newest(entry.attempt, name, entries) == (entry.attempt.recency() == writer.recency())
    }
  }
}

// Has each file with the task and job of its newest attempt, or of each that ties for newest.
fn newest_jobs(entries: [Entry], newest: Map<Name, Attempt>) -> Set<(Name, Text, Name)> {
  claim every (name, task, job) in result {
    any entry in entries {
      entry.outputs.has(name)
        and entry.attempt.task == task
        and entry.attempt.job == job
        and newest.get(name) is some(writer)
        and entry.attempt.recency() == writer.recency()
    }
  }

  claim every entry in entries {
    every name in entry.outputs {
      if newest.get(name) is some(writer) and entry.attempt.recency() == writer.recency() {
        result.has((name, entry.attempt.task, entry.attempt.job))
      }
    }
  }

  var jobs = Set<(Name, Text, Name)>()
  for entry in entries {
    attempt = entry.attempt
    for name in entry.outputs {
      if attempt.recency() == newest[name].recency() { jobs.add((name, attempt.task, attempt.job)) }
    }
  }

  jobs
}

// Each attempt that names a file and hasn't succeeded with it, in the state that `newest_mentions`
// would give it.
fn unsuccessful_mentions(entries: [Entry]) -> List<Mention> {
  claim every mention in result { is_unsuccessful(mention, entries) }
  claim every entry in entries {
    every name in entry.outputs {
      succeeded_with(entry.attempt, name, entries) or is_among(entry.attempt, name, result)
    }
  }

  outdated = finished_since(entries)
  failed = failures(entries)
  var mentions = List<Mention>()
  for entry in entries {
    attempt = failed.get(entry.attempt.id()) else entry.attempt
    if attempt.state == :succeeded { continue }
    for name in entry.outputs {
      if not attempt.is_finished() and outdated.has((attempt.id(), name)) { continue }
      mentions.push(Mention { name, attempt })
    }
  }

  mentions
}

fn highest_numbered(mentions: [Mention]) -> Map<Name, Attempt> {
  claim every name, attempt in result { mentions.has(Mention { name, attempt }) }
  claim every mention in mentions {
    result.get(mention.name) is some(highest) and highest.number >= mention.attempt.number
  }

  var by_file = Map<Name, Attempt>()
  for mention in mentions {
    attempt = mention.attempt
    edit highest = by_file.get_or_insert(mention.name, attempt)
    if (attempt.number, precedence(attempt)) > (highest.number, precedence(highest)) {
      highest = attempt
    }
  }

  by_file
}

// The attempts that are listed as failed or killed. Such an entry needn't list the attempt's files.
fn failures(entries: [Entry]) -> Map<AttemptId, Attempt> {
  claim every entry in entries {
    if is_failure(entry.attempt) { result.has(entry.attempt.id()) }
  }

  claim every id, failure in result {
    failure.id() == id and is_failure(failure) and any entry in entries { entry.attempt == failure }
  }

  var by_id = Map<AttemptId, Attempt>()
  for entry in entries {
    attempt = entry.attempt
    if attempt.state is not :failed | :killed { continue }
    edit failure = by_id.get_or_insert(attempt.id(), attempt)
    if precedence(attempt) > precedence(failure) { failure = attempt }
  }

  by_id
}

// The finished entries of the attempts that are also listed as unfinished.
fn late_endings(entries: [Entry]) -> List<Entry> {
  claim every ending in result { entries.has(ending) and not is_unfinished(ending.attempt) }
  claim every early in entries {
    every ending in entries {
      if is_unfinished(early.attempt) and are_one_attempt(ending.attempt, early.attempt) {
        is_unfinished(ending.attempt) or result.has(ending)
      }
    }
  }

  var unfinished = Set<AttemptId>()
  for entry in entries {
    if not entry.attempt.is_finished() { unfinished.add(entry.attempt.id()) }
  }

  entries.filter(entry => entry.attempt.is_finished() and unfinished.has(entry.attempt.id()))
}

// The files that those attempts name once they've finished. A file that only the unfinished entry
// names may be half written, so it isn't here.
fn finished_since(entries: [Entry]) -> Set<(AttemptId, Name)> {
  claim every entry in entries {
    every name in entry.outputs {
      if is_unfinished(entry.attempt) {
        result.has((entry.attempt.id(), name)) == is_outdated(entry.attempt, name, entries)
      }
    }
  }

  Set.of(
    late_endings(entries).flat_map(entry => entry.outputs.map(name => (entry.attempt.id(), name)))
  )
}

// Of two equally new attempts, either could have written last, so one that didn't succeed decides.
// The rest only makes the choice independent of the entries' order.
fn precedence(attempt: Attempt) -> ((Moment, Int), Bool, Str, Int, Str) {
  (attempt.recency(), attempt.state != :succeeded, attempt.job, Int(attempt.state), attempt.task)
}

// True if some attempt is only ever listed as queued or running.
pub fn is_any_unfinished(entries: [Entry]) -> Bool {
  claim result == any entry in entries {
    every other in entries {
      if are_one_attempt(other.attempt, entry.attempt) { is_unfinished(other.attempt) }
    }
  }

  ended = Set.of(late_endings(entries).map(entry => entry.attempt.id()))
  entries.any(entry => not entry.attempt.is_finished() and not ended.has(entry.attempt.id()))
}

// The files among `names` that more than one attempt succeeded with.
pub fn rewritten(names: Set<Text>, entries: [Entry]) -> Set<Name> {
  claim every name: Name {
    result.has(name) == (names.has(name) and is_rewritten(name, entries))
  }

  failed = failures(entries)
  successes = entries.filter(entry => {
    entry.attempt.state == :succeeded
      and entry.outputs.any(name => names.has(name))
      and not failed.has(entry.attempt.id())
  })

  prove every entry in entries {
    failed.has(entry.attempt.id()) == has_failed(entry.attempt, entries)
  }

  named_by_several(successes).filter(name => names.has(name))
}

fn named_by_several(entries: [Entry]) -> Set<Name> {
  claim every name: Name {
    result.has(name) == any one in entries {
      one.outputs.has(name) and any other in entries {
        other.outputs.has(name) and not are_one_attempt(one.attempt, other.attempt)
      }
    }
  }

  one_writer = last_to_name(entries)
  Set.of(entries.flat_map(entry => {
    entry.outputs.filter(name => one_writer[name] != entry.attempt.id())
  }))
}

fn last_to_name(entries: [Entry]) -> Map<Name, AttemptId> {
  claim every name, id in result {
    any entry in entries { entry.attempt.id() == id and entry.outputs.has(name) }
  }

  claim every entry in entries {
    every name in entry.outputs { result.has(name) }
  }

  var by_file = Map<Name, AttemptId>()
  for entry in entries {
    for name in entry.outputs { by_file[name] = entry.attempt.id() }
  }

  by_file
}

// ## The terms of the claims

// True if two different attempts succeeded with the file.
pub spec fn is_rewritten(name: Name, entries: [Entry]) -> Bool {
  any one in entries {
    is_success_with(one, name, entries) and any other in entries {
      is_success_with(other, name, entries) and not are_one_attempt(one.attempt, other.attempt)
    }
  }
}

spec fn is_success_with(entry: Entry, name: Name, entries: [Entry]) -> Bool {
  entry.attempt.state == :succeeded
    and not has_failed(entry.attempt, entries)
    and entry.outputs.has(name)
}

spec fn succeeded_with(attempt: Attempt, name: Name, entries: [Entry]) -> Bool {
  any entry in entries {
    are_one_attempt(entry.attempt, attempt) and is_success_with(entry, name, entries)
  }
}

spec fn is_retry_of(retry: Attempt, first: Attempt) -> Bool {
  retry.task == first.task and retry.job == first.job and retry.number > first.number
}

// True if no attempt that names the file is newer than this one.
spec fn is_newest(attempt: Attempt, name: Name, entries: [Entry]) -> Bool {
  every entry in entries {
    if entry.outputs.has(name) { attempt.is_at_least_as_new(entry.attempt) }
  }
}

spec fn follows_newest(retry: Attempt, name: Name, entries: [Entry]) -> Bool {
  any first in entries {
    first.outputs.has(name)
      and is_retry_of(retry, first.attempt)
      and is_newest(first.attempt, name, entries)
  }
}

// True if the entry is of a retry of the file's newest attempt, and names the file without success.
spec fn spoils(entry: Entry, name: Name, entries: [Entry]) -> Bool {
  entry.outputs.has(name)
    and follows_newest(entry.attempt, name, entries)
    and not succeeded_with(entry.attempt, name, entries)
}

spec fn is_unsuccessful(mention: Mention, entries: [Entry]) -> Bool {
  is_current(mention.attempt, mention.name, entries) and mention.attempt.state != :succeeded
}

spec fn is_among(attempt: Attempt, name: Name, mentions: [Mention]) -> Bool {
  any mention in mentions {
    mention.name == name and are_one_attempt(mention.attempt, attempt)
  }
}

// True if the file belongs to this attempt, and both its state and `was_left_out` are right.
pub spec fn is_writer(writer: Attempt, was_left_out: Bool, name: Name, entries: [Entry]) -> Bool {
  has_true_state(writer, entries)
    and was_left_out == succeeded_without(writer, name, entries)
    and if writer.state == :succeeded and not was_left_out {
      is_newest_mention(writer, name, entries)
        and every entry in entries { not spoils(entry, name, entries) }
    } else {
      is_last_spoiler(writer, name, entries)
        or if was_left_out {
          is_newest(writer, name, entries)
        } else {
          is_newest_mention(writer, name, entries)
        }
    }
}

// True if the file's newest attempts succeeded with it, and this is the highest-numbered retry of
// theirs that spoils it.
spec fn is_last_spoiler(retry: Attempt, name: Name, entries: [Entry]) -> Bool {
  (any entry in entries {
    entry.attempt.state == :succeeded and is_newest_mention(entry.attempt, name, entries)
  })
    and (any entry in entries {
      are_one_attempt(entry.attempt, retry) and spoils(entry, name, entries)
    })
    and every entry in entries {
      if spoils(entry, name, entries) { entry.attempt.number <= retry.number }
    }
}

// True if the attempt succeeded, and names the file, but only while it's unfinished.
pub spec fn succeeded_without(attempt: Attempt, name: Name, entries: [Entry]) -> Bool {
  attempt.state == :succeeded
    and (any entry in entries {
      are_one_attempt(entry.attempt, attempt) and entry.outputs.has(name)
    })
    and every entry in entries {
      if are_one_attempt(entry.attempt, attempt) and entry.outputs.has(name) {
        is_unfinished(entry.attempt)
      }
    }
}

// True if the attempt is listed in this state, which is a failure if it's ever listed as one, and
// is only queued or running if it's never listed as finished.
pub spec fn has_true_state(attempt: Attempt, entries: [Entry]) -> Bool {
  (any entry in entries { entry.attempt == attempt })
    and is_failure(attempt) == has_failed(attempt, entries)
    and every entry in entries {
      if is_unfinished(attempt) and are_one_attempt(entry.attempt, attempt) {
        is_unfinished(entry.attempt)
      }
    }
}

// True if the attempt names the file, no newer one does, and it only counts as a success if all the
// equally new ones that name the file ended as one.
spec fn is_newest_mention(writer: Attempt, name: Name, entries: [Entry]) -> Bool {
  is_current(writer, name, entries) and every entry in entries {
    if entry.outputs.has(name) {
      writer.is_at_least_as_new(entry.attempt)
        and (is_outdated(entry.attempt, name, entries) or outranks(writer, entry.attempt, entries))
    }
  }
}

// True if `writer` is newer than `other`, or is as new and doesn't hide that `other` didn't
// succeed.
spec fn outranks(writer: Attempt, other: Attempt, entries: [Entry]) -> Bool {
  writer.is_at_least_as_new(other)
    and if writer.state == :succeeded and other.is_at_least_as_new(writer) {
      other.state == :succeeded and not has_failed(other, entries)
    }
}

// True if the history lists the attempt in this state with this file, and nothing supersedes that.
// If it failed, any of its entries may be the one with the file.
spec fn is_current(attempt: Attempt, name: Name, entries: [Entry]) -> Bool {
  (any entry in entries { entry.attempt == attempt })
    and (any entry in entries {
      are_one_attempt(entry.attempt, attempt)
        and entry.outputs.has(name)
        and (entry.attempt.state == attempt.state or is_failure(attempt))
    })
    and is_failure(attempt) == has_failed(attempt, entries)
    and not is_outdated(attempt, name, entries)
}

spec fn is_outdated(attempt: Attempt, name: Name, entries: [Entry]) -> Bool {
  is_unfinished(attempt) and any later in entries {
    are_one_attempt(later.attempt, attempt)
      and not is_unfinished(later.attempt)
      and later.outputs.has(name)
  }
}

spec fn has_failed(attempt: Attempt, entries: [Entry]) -> Bool {
  any entry in entries {
    are_one_attempt(entry.attempt, attempt) and is_failure(entry.attempt)
  }
}

spec fn is_failure(attempt: Attempt) -> Bool { attempt.state is :failed | :killed }

spec fn is_unfinished(attempt: Attempt) -> Bool { attempt.state is :queued | :running }

pub spec fn are_one_attempt(a: Attempt, b: Attempt) -> Bool {
  a.task == b.task and a.job == b.job and a.number == b.number and a.submitted == b.submitted
}

// True if the file's writer so far has been compared with this attempt, or needn't be.
spec fn is_weighed(
  attempt: Attempt,
  name: Name,
  by_file: Map<Name, Attempt>,
  entries: [Entry],
) -> Bool {
  is_outdated(attempt, name, entries)
    or (by_file.get(name) is some(writer) and outranks(writer, attempt, entries))
}
