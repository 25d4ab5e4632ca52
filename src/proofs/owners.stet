// The code looks at one file's mentions, and its claims are about the whole history. This has the
// same rules in terms of mentions, and why the two agree.
part of owners

spec fn is_last(last: Mention, mentions: [Mention]) -> Bool {
  if is_spoiler(last, mentions) {
    every other in mentions {
      if is_spoiler(other, mentions) { other.attempt.number <= last.attempt.number }
    }
  } else {
    is_newest_among(last, mentions)
      and last.is_success() == newest_are_successes(mentions)
      and every other in mentions { not is_spoiler(other, mentions) }
  }
}

spec fn is_spoiler(retry: Mention, mentions: [Mention]) -> Bool {
  newest_are_successes(mentions) and not retry.is_success() and any first in mentions {
    is_newest_among(first, mentions) and is_retry_of(retry.attempt, first.attempt)
  }
}

spec fn newest_are_successes(mentions: [Mention]) -> Bool {
  every one in mentions {
    if is_newest_among(one, mentions) { one.is_success() }
  }
}

spec fn is_newest_among(one: Mention, mentions: [Mention]) -> Bool {
  every other in mentions { one.attempt.is_at_least_as_new(other.attempt) }
}

proof fn last_is_owner(last: Mention, name: Name, mentions: [Mention], entries: [Entry]) {
  require attempts.are_mentions_of(name, mentions, entries)
  require mentions.has(last) and is_last(last, mentions)
  claim is_owner(last.attempt, last.was_left_out(), name, entries)

  prove every one in mentions {
    one.is_success() == succeeded_with(one.attempt, name, entries)
      and attempts.names_file(one.attempt, name, entries)
  }

  prove every one in mentions {
    is_newest_among(one, mentions) == is_newest(one.attempt, name, entries)
  }

  prove newest_are_successes(mentions) == newest_succeeded_with(name, entries)
  prove every one in mentions {
    every entry in entries {
      if entry.outputs.has(name) and are_one_attempt(entry.attempt, one.attempt) {
        is_spoiler(one, mentions) == spoils(entry, name, entries)
      }
    }
  }
}

// True if each attempt that may have written the file after this one succeeded with it.
spec fn all_later_succeeded(first: Attempt, name: Name, entries: [Entry]) -> Bool {
  every entry in entries {
    may_be_later = entry.attempt.is_at_least_as_new(first) or is_retry_of(entry.attempt, first)
    if may_be_later and entry.outputs.has(name) {
      succeeded_with(entry.attempt, name, entries) and not has_failed(entry.attempt, entries)
    }
  }
}

proof fn success_is_undisturbed(owner: Attempt, name: Name, entries: [Entry]) {
  require owner.state == :succeeded and is_owner(owner, false, name, entries)
  claim all_later_succeeded(owner, name, entries)

  // It didn't leave the file out.
  prove succeeded_with(owner, name, entries)

  // A retry only owns a file that it hasn't succeeded with.
  prove owns_as_newest(owner, name, entries)
}

spec fn are_two_successes(mentions: [Mention]) -> Bool {
  opaque

  any one in mentions {
    one.is_success() and any other in mentions {
      other.is_success() and not are_one_attempt(one.attempt, other.attempt)
    }
  }
}

proof fn two_successes_rewrite(name: Name, mentions: [Mention], entries: [Entry]) {
  require attempts.are_mentions_of(name, mentions, entries)
  claim are_two_successes(mentions) == is_rewritten(name, entries)
}
