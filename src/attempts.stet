// Works out from the job history how each attempt ended, and how far it got with each of its files.
//
// The history can change while it's paged, so an attempt may have several entries, in different
// states. An attempt never starts again once it has finished, so a finished entry is the later one,
// in whichever order they came. An attempt has failed if any of its entries says so.
import ./outputs { Attempt, AttemptId, Name, State }

// One record of an attempt in the history, with the files that it names.
pub data Entry { attempt: Attempt, outputs: List<Name> }

// The whole history, with what an entry can't say of its attempt by itself.
pub type Attempts {
  pub readonly entries: List<Entry>,
  // How each finished attempt ended, unless all of its entries say that it succeeded.
  endings: Map<AttemptId, Attempt>,
  // The files that those attempts name in an entry that says that they succeeded.
  confirmed: Set<(AttemptId, Name)>,
}
  claim are_endings(@endings, @entries) and are_confirmed(@confirmed, @entries)

pub fn Attempts.of(take entries: List<Entry>) -> Attempts {
  claim identical(result.entries, old entries)

  finished = deciding_entries(entries)
  Attempts { endings: worst_endings(finished), confirmed: successful_outputs(finished), entries }
}

// The finished entries of each attempt that has an entry that isn't a success. Most attempts have
// none, and leaving those out saves time and memory.
fn deciding_entries(entries: [Entry]) -> List<Entry> {
  claim every ending in result { entries.has(ending) and not is_unfinished(ending.attempt) }
  claim every other in entries {
    every ending in entries {
      if other.attempt.state != :succeeded and are_one_attempt(ending.attempt, other.attempt) {
        is_unfinished(ending.attempt) or result.has(ending)
      }
    }
  }

  var in_doubt = Set<AttemptId>()
  for entry in entries {
    if entry.attempt.state != :succeeded { in_doubt.add(entry.attempt.id()) }
  }

  entries.filter(entry => entry.attempt.is_finished() and in_doubt.has(entry.attempt.id()))
}

// A kill is worse than a failure, and a failure is worse than a success.
fn worst_endings(finished: [Entry]) -> Map<AttemptId, Attempt> {
  claim every id, worst in result {
    worst.id() == id and any entry in finished { entry.attempt == worst }
  }

  claim every entry in finished {
    result.get(entry.attempt.id()) is some(worst) and Int(worst.state) >= Int(entry.attempt.state)
  }

  var endings = Map<AttemptId, Attempt>()
  for entry in finished {
    edit worst = endings.get_or_insert(entry.attempt.id(), entry.attempt)
    if Int(entry.attempt.state) > Int(worst.state) { worst = entry.attempt }
  }

  endings
}

fn successful_outputs(finished: [Entry]) -> Set<(AttemptId, Name)> {
  claim every (id, name) in result {
    any entry in finished {
      entry.attempt.id() == id and entry.attempt.state == :succeeded and entry.outputs.has(name)
    }
  }

  claim every entry in finished {
    every name in entry.outputs {
      if entry.attempt.state == :succeeded { result.has((entry.attempt.id(), name)) }
    }
  }

  var outputs = Set<(AttemptId, Name)>()
  for entry in finished {
    if entry.attempt.state != :succeeded { continue }
    for name in entry.outputs { outputs.add((entry.attempt.id(), name)) }
  }

  outputs
}

// Returns an entry's attempt as it ended, or as it's given if it hasn't.
fn Attempts.as_ended(self, attempt: Attempt) -> read Attempt {
  proved require any entry in @entries { entry.attempt == attempt }
  claim are_one_attempt(result, attempt) and has_true_state(result, @entries)
  claim if is_unfinished(result) { result == attempt }

  @endings.get(attempt.id()) else attempt
}

// True if some attempt has no entry that says that it finished.
pub fn Attempts.is_any_unfinished(self) -> Bool {
  claim result == any entry in @entries {
    every other in @entries {
      if are_one_attempt(other.attempt, entry.attempt) { is_unfinished(other.attempt) }
    }
  }

  @entries.any(entry => not @as_ended(entry.attempt).is_finished())
}

// A file, and an attempt that names it, in the state that the whole history gives that attempt.
pub data Mention {
  name: read Name,
  attempt: read Attempt,
  // How far the attempt got with this file. That's its own state, except that a success is still
  // queued or running for a file that it only named before it finished.
  progress: State,
}

pub fn Mention.is_success(self) -> Bool { @progress == :succeeded }

pub fn Mention.was_left_out(self) -> Bool { @attempt.state == :succeeded and not @is_success() }

// Returns each file's mentions, or only those of some files. An attempt may have several for a
// file.
pub fn Attempts.mentions_by_file(self, only: Set<Text>? = none) -> Map<Name, List<Mention>> {
  from self
  claim every name, mentions in result {
    is_asked_for(name, only) and are_mentions_of(name, mentions, @entries)
  }

  claim every entry in @entries {
    every name in entry.outputs {
      if is_asked_for(name, only) { result.has(name) }
    }
  }

  var mentions = @mentions()
  if only is some(wanted) { mentions.retain(mention => wanted.has(mention.name)) }
  mentions.group_by(mention => mention.name)
}

fn Attempts.mentions(self) -> List<Mention> {
  claim every mention in result { is_true(mention, @entries) }
  claim every entry in @entries {
    every name in entry.outputs {
      is_outdated(entry, name, @entries) or is_among(entry.attempt, name, result)
    }
  }

  var mentions = List<Mention>()
  for at, entry in @entries {
    invariant every mention in mentions { is_true(mention, @entries) }
    invariant every done in @entries[..at] {
      every name in done.outputs {
        is_outdated(done, name, @entries) or is_among(done.attempt, name, mentions)
      }
    }

    attempt = @as_ended(entry.attempt)
    succeeded_later = attempt.state == :succeeded and not entry.attempt.is_finished()
    progress = if succeeded_later { entry.attempt.state } else { attempt.state }
    for next, name in entry.outputs {
      invariant every mention in mentions { is_true(mention, @entries) }
      invariant every done in @entries[..at] {
        every file in done.outputs {
          is_outdated(done, file, @entries) or is_among(done.attempt, file, mentions)
        }
      }

      invariant every file in entry.outputs[..next] {
        is_outdated(entry, file, @entries) or is_among(entry.attempt, file, mentions)
      }

      // The entry of the success speaks for any file that it names too.
      if succeeded_later and @confirmed.has((attempt.id(), name)) { continue }
      mentions.push(Mention { name, attempt, progress })
    }
  }

  mentions
}

// ## The terms of the claims

pub spec fn are_one_attempt(a: Attempt, b: Attempt) -> Bool {
  a.task == b.task and a.job == b.job and a.number == b.number and a.submitted == b.submitted
}

spec fn is_failure(attempt: Attempt) -> Bool { attempt.state is :failed | :killed }

spec fn is_unfinished(attempt: Attempt) -> Bool { attempt.state is :queued | :running }

pub spec fn has_failed(attempt: Attempt, entries: [Entry]) -> Bool {
  any entry in entries {
    are_one_attempt(entry.attempt, attempt) and is_failure(entry.attempt)
  }
}

// True if the attempt has an entry in this state, which is a failure if any of its entries is, and
// is only queued or running if none of them is finished.
pub spec fn has_true_state(attempt: Attempt, entries: [Entry]) -> Bool {
  (any entry in entries { entry.attempt == attempt })
    and is_failure(attempt) == has_failed(attempt, entries)
    and every entry in entries {
      if is_unfinished(attempt) and are_one_attempt(entry.attempt, attempt) {
        is_unfinished(entry.attempt)
      }
    }
}

// True if one of the attempt's entries names the file. While it's unfinished, that has to be an
// entry in this very state.
pub spec fn names_file(attempt: Attempt, name: Name, entries: [Entry]) -> Bool {
  any entry in entries {
    are_one_attempt(entry.attempt, attempt)
      and entry.outputs.has(name)
      and (entry.attempt.state == attempt.state or not is_unfinished(attempt))
  }
}

pub spec fn is_success_with(entry: Entry, name: Name, entries: [Entry]) -> Bool {
  entry.attempt.state == :succeeded
    and not has_failed(entry.attempt, entries)
    and entry.outputs.has(name)
}

pub spec fn succeeded_with(attempt: Attempt, name: Name, entries: [Entry]) -> Bool {
  any entry in entries {
    are_one_attempt(entry.attempt, attempt) and is_success_with(entry, name, entries)
  }
}

// True if the attempt succeeded, and names the file, but only while it's unfinished.
pub spec fn succeeded_without(attempt: Attempt, name: Name, entries: [Entry]) -> Bool {
  attempt.state == :succeeded
    and (any entry in entries {
      are_one_attempt(entry.attempt, attempt) and entry.outputs.has(name)
    })
    and every entry in entries {
      if are_one_attempt(entry.attempt, attempt) and entry.outputs.has(name) {
        is_unfinished(entry.attempt)
      }
    }
}

spec fn is_asked_for(name: Name, only: Set<Text>?) -> Bool {
  if only is some(wanted) { wanted.has(name) }
}

// True if these are true mentions of the file, and each attempt that names it has one.
pub spec fn are_mentions_of(name: Name, mentions: [Mention], entries: [Entry]) -> Bool {
  (every mention in mentions { mention.name == name and is_true(mention, entries) })
    and every entry in entries {
      if entry.outputs.has(name) { is_among(entry.attempt, name, mentions) }
    }
}

spec fn is_true(mention: Mention, entries: [Entry]) -> Bool {
  opaque

  has_true_state(mention.attempt, entries)
    and names_file(mention.attempt, mention.name, entries)
    and mention.is_success() == succeeded_with(mention.attempt, mention.name, entries)
    and mention.was_left_out() == succeeded_without(mention.attempt, mention.name, entries)
}

spec fn is_among(attempt: Attempt, name: Name, mentions: [Mention]) -> Bool {
  any mention in mentions {
    mention.name == name and are_one_attempt(mention.attempt, attempt)
  }
}

// True if each attempt that's there is as it ended, and each entry of the others is right as it is.
spec fn are_endings(endings: Map<AttemptId, Attempt>, entries: [Entry]) -> Bool {
  every entry in entries {
    if endings.get(entry.attempt.id()) is some(ended) {
      are_one_attempt(ended, entry.attempt)
        and not is_unfinished(ended)
        and has_true_state(ended, entries)
    } else {
      has_true_state(entry.attempt, entries)
    }
  }
}

// True if an unfinished entry's file is there just if a success of that attempt names it too.
spec fn are_confirmed(confirmed: Set<(AttemptId, Name)>, entries: [Entry]) -> Bool {
  every early in entries {
    every name in early.outputs {
      if is_unfinished(early.attempt) {
        confirmed.has((early.attempt.id(), name)) == is_outdated(early, name, entries)
      }
    }
  }
}

spec fn is_outdated(early: Entry, name: Name, entries: [Entry]) -> Bool {
  is_unfinished(early.attempt) and any later in entries {
    are_one_attempt(later.attempt, early.attempt)
      and later.attempt.state == :succeeded
      and later.outputs.has(name)
  }
}
