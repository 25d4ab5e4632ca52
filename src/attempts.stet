// Works out from the job history which attempt each file belongs to.
//
// The history can change while it's paged, so an attempt may be listed more than once, in different
// states. An attempt never starts again once it has finished, so a finished entry is the later one,
// in whichever order they came.
import ./outputs { Attempt, AttemptId, Name }

// One mention of an attempt in the history, with the files that it names.
pub data Entry { attempt: Attempt, outputs: List<Name> }

// A retry may write over an earlier attempt's file, so a file belongs to the newest attempt that
// names it.
pub fn writers(entries: [Entry]) -> Map<Name, Attempt> {
  outdated = finished_since(entries)
  var by_file = Map<Name, Attempt>()
  for entry in entries {
    attempt = entry.attempt
    for name in entry.outputs {
      if not attempt.is_finished() and outdated.has((attempt.id(), name)) { continue }
      edit writer = by_file.get_or_insert(name, attempt)
      if precedence(attempt) > precedence(writer) { writer = attempt }
    }
  }

  by_file
}

// The attempts that are listed both as unfinished and as finished, with each file that they name
// once finished. A file that only the unfinished entry names may be half written, so it isn't here.
fn finished_since(entries: [Entry]) -> Set<(AttemptId, Name)> {
  unfinished = ever_unfinished(entries)
  var files = Set<(AttemptId, Name)>()
  for entry in entries {
    if entry.attempt.is_finished() and unfinished.has(entry.attempt.id()) {
      for name in entry.outputs { files.add((entry.attempt.id(), name)) }
    }
  }

  files
}

fn ever_unfinished(entries: [Entry]) -> Set<AttemptId> {
  var ids = Set<AttemptId>()
  for entry in entries {
    if not entry.attempt.is_finished() { ids.add(entry.attempt.id()) }
  }

  ids
}

// Of two equally new attempts, either could have written last, so one that didn't succeed decides.
// The rest only makes the choice independent of the entries' order.
fn precedence(attempt: Attempt) -> ((Moment, Int), Bool, Str, Int, Str) {
  (attempt.recency(), attempt.state != :succeeded, attempt.job, Int(attempt.state), attempt.task)
}

pub fn is_any_unfinished(entries: [Entry]) -> Bool {
  var waiting = ever_unfinished(entries)
  for entry in entries {
    if entry.attempt.is_finished() { _ = waiting.swap_remove(entry.attempt.id()) }
  }

  not waiting.is_empty()
}
