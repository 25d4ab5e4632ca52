// Works out which attempt each file belongs to. Several may name one file, and a later one may have
// written over what an earlier one left there.
part proofs/owners

import ./attempts {
  Attempts, Entry, Mention, are_one_attempt, has_failed, is_success_with, succeeded_with,
}
import ./outputs { Attempt, Name }

// The attempt that a file belongs to. `was_left_out` is true if it only named the file while it was
// unfinished, and then succeeded.
pub data Owner { attempt: Attempt, was_left_out: Bool = false }

pub fn of_files(attempts: Attempts) -> Map<Name, Owner> {
  spec entries = attempts.entries

  // It has each file that an entry names, and no other.
  claim every entry in entries {
    every name in entry.outputs { result.has(name) }
  }

  claim every name, owner in result { is_owner(owner.attempt, owner.was_left_out, name, entries) }

  // A file that a failed attempt may have written last never counts as a success's output.
  claim every name, owner in result {
    every entry in entries {
      if entry.outputs.has(name) and entry.attempt.is_at_least_as_new(owner.attempt) {
        not (owner.attempt.state == :succeeded
          and not owner.was_left_out
          and has_failed(entry.attempt, entries))
      }
    }
  }

  // Nor does one that a retry of that success may have left half written, whatever their times.
  claim every name, owner in result {
    every entry in entries {
      if entry.outputs.has(name) and is_retry_of(entry.attempt, owner.attempt) {
        owner.attempt.state != :succeeded
          or owner.was_left_out
          or succeeded_with(entry.attempt, name, entries)
      }
    }
  }

  var owners = Map<Name, Owner>()
  for name, mentions in attempts.mentions_by_file() {
    // The prover can find this by itself, but only after a long search.
    invariant every file, owner in owners {
      is_owner(owner.attempt, owner.was_left_out, file, entries)
    }

    last = last_to_write(mentions)
    proof last_is_owner(last, name, mentions, entries)
    owners[name] = Owner { attempt: last.attempt, was_left_out: last.was_left_out() }
  }

  // The last two claims follow from this.
  prove every name, owner in owners {
    if owner.attempt.state == :succeeded and not owner.was_left_out {
      all_later_succeeded(owner.attempt, name, entries)
    }
  } by {
    success_is_undisturbed(owner.attempt, name, entries)
  }

  owners
}

// A file belongs to the newest attempt that names it. But a job's retry comes after it, whatever
// their times say, so a success gives way to the highest-numbered retry that hasn't succeeded.
fn last_to_write(mentions: [Mention]) -> Mention {
  claim mentions.has(result) and is_last(result, mentions)

  newest = mentions.max_by(precedence) else panic("some attempt names the file")
  if not newest.is_success() { return newest }

  // Most files have only successes, and this spares them the search.
  if mentions.all(one => one.is_success()) { return newest }
  retries = unsuccessful_retries(newest.attempt, mentions)
  retries.max_by(retry => (retry.attempt.number, precedence(retry))) else newest
}

// If jobs tie for newest, a retry of any of them counts.
fn unsuccessful_retries(newest: Attempt, mentions: [Mention]) -> List<Mention> {
  from mentions
  claim result == mentions.filter(
    retry => not retry.is_success() and any first in mentions {
      first.attempt.recency() == newest.recency() and is_retry_of(retry.attempt, first.attempt)
    }
  )

  tied = mentions.filter(one => one.attempt.recency() == newest.recency())
  jobs = Set.of(tied.map(job_of))
  mentions.filter(one => {
    not one.is_success() and one.attempt.number > newest.number and jobs.has(job_of(one))
  })
}

fn job_of(mention: Mention) -> (Text, Name) { (mention.attempt.task, mention.attempt.job) }

// Of two equally new attempts, either could have written last, so one that didn't succeed decides.
// The rest only makes the choice independent of the entries' order.
fn precedence(mention: Mention) -> ((Moment, Int), Bool, Str, Int, Str) {
  attempt = mention.attempt
  (attempt.recency(), not mention.is_success(), attempt.job, Int(mention.progress), attempt.task)
}

// The files among `names` that more than one attempt succeeded with.
pub fn rewritten(names: Set<Text>, attempts: Attempts) -> Set<Name> {
  claim every name: Name {
    result.has(name) == (names.has(name) and is_rewritten(name, attempts.entries))
  }

  by_file = attempts.mentions_by_file(only: names)
  prove every name, mentions in by_file {
    are_two_successes(mentions) == is_rewritten(name, attempts.entries)
  } by {
    two_successes_rewrite(name, mentions, attempts.entries)
  }

  prove every name: Name {
    if names.has(name) and is_rewritten(name, attempts.entries) {
      by_file.has(name) and are_two_successes(by_file[name])
    }
  }

  Set.of(by_file.keys().filter(name => has_two_successes(by_file[name])))
}

fn has_two_successes(mentions: [Mention]) -> Bool {
  claim result == are_two_successes(mentions)

  // If two successes are of different attempts, they can't both be of the first one's.
  first = mentions.first_where(one => one.is_success()) else return false
  mentions.any(other => other.is_success() and other.attempt.id() != first.attempt.id())
}

// ## The terms of the claims

// True if the file belongs to this attempt, and both its state and `was_left_out` are right.
pub spec fn is_owner(owner: Attempt, was_left_out: Bool, name: Name, entries: [Entry]) -> Bool {
  attempts.has_true_state(owner, entries)
    and attempts.names_file(owner, name, entries)
    and was_left_out == attempts.succeeded_without(owner, name, entries)
    and (owns_as_newest(owner, name, entries) or owns_as_retry(owner, name, entries))
}

// True if no newer attempt names the file, and no retry spoils it. It only counts as a success's if
// all the equally new attempts succeeded with it.
spec fn owns_as_newest(owner: Attempt, name: Name, entries: [Entry]) -> Bool {
  opaque

  is_newest(owner, name, entries)
    and succeeded_with(owner, name, entries) == newest_succeeded_with(name, entries)
    and every entry in entries { not spoils(entry, name, entries) }
}

// True if this is the highest-numbered retry that spoils the file.
spec fn owns_as_retry(owner: Attempt, name: Name, entries: [Entry]) -> Bool {
  opaque

  (any entry in entries {
    are_one_attempt(entry.attempt, owner) and spoils(entry, name, entries)
  })
    and every entry in entries {
      if spoils(entry, name, entries) { entry.attempt.number <= owner.number }
    }
}

// True if the file's newest attempts succeeded with it, and the entry is of a retry of one of them
// that names the file without success.
spec fn spoils(entry: Entry, name: Name, entries: [Entry]) -> Bool {
  newest_succeeded_with(name, entries)
    and entry.outputs.has(name)
    and follows_newest(entry.attempt, name, entries)
    and not succeeded_with(entry.attempt, name, entries)
}

spec fn newest_succeeded_with(name: Name, entries: [Entry]) -> Bool {
  every entry in entries {
    if entry.outputs.has(name) and is_newest(entry.attempt, name, entries) {
      succeeded_with(entry.attempt, name, entries)
    }
  }
}

// True if no attempt that names the file is newer than this one.
spec fn is_newest(attempt: Attempt, name: Name, entries: [Entry]) -> Bool {
  every entry in entries {
    if entry.outputs.has(name) { attempt.is_at_least_as_new(entry.attempt) }
  }
}

spec fn follows_newest(retry: Attempt, name: Name, entries: [Entry]) -> Bool {
  any first in entries {
    first.outputs.has(name)
      and is_retry_of(retry, first.attempt)
      and is_newest(first.attempt, name, entries)
  }
}

spec fn is_retry_of(retry: Attempt, first: Attempt) -> Bool {
  retry.task == first.task and retry.job == first.job and retry.number > first.number
}

// True if two different attempts succeeded with the file.
pub spec fn is_rewritten(name: Name, entries: [Entry]) -> Bool {
  any one in entries {
    is_success_with(one, name, entries) and any other in entries {
      is_success_with(other, name, entries) and not are_one_attempt(one.attempt, other.attempt)
    }
  }
}
