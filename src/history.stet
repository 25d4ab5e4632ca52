// The grid's job history, which says what was tried and which files each try meant to write.
import error
import json { Json }
import web
import ./attempts { Entry }
import ./outputs { Attempt, Name, State }
import ./rate_limits { ActivityTracker, ServerActivity }
import ./services

pub type History { api: web.Client }

type AttemptNumber = Int where it >= 0

// If silence about a success's outputs meant "none", its blocks would be run again.
pub data Record is Json {
  job: Name,
  attempt: AttemptNumber,
  submitted: Moment,
  state: State,
  outputs: List<Name>?,
} where state != :succeeded or outputs is not none, "succeeded, so it has to list its outputs"

// `next` is none if it's missing, and some(none) if it's null. If silence meant "the last page", a
// server with another name for the field would seem to have only one.
data Page is Json { jobs: List<Record>, next: Text?? }
  where next is not none, "each page has to have `next`, which is null on the last"

pub fn at(url: Url, auth: web.Auth? = none) -> History {
  History { api: services.client(url, auth) }
}

// The client won't send a name that a server might take for another path, such as ./a or %2e%2e.
pub fn can_ask_for(task: Str) -> Bool {
  not task.is_empty()
    and task.split('/').all(part => part.is_empty() or web.path_safe(part) == part)
}

// Returns an entry for each of a task's records, or fails. A page may be empty without being the
// last.
pub fn History.entries(self, task: Str) -> List<Entry> {
  claim if succeeds { were_read_to_the_end([task]) and matches_pages_read(result) }

  var entries = List<Entry>(), cursors = Set<Text>(), cursor: Text? = none
  loop {
    invariant matches_pages_read(entries)
    invariant cursor is none or was_read(task, none)
    invariant every History.page(_, asked, _) returned read {
      asked == task
        and read.next is some(some(place))
        and (place == cursor or was_read(task, place))
    }

    page = @page(task, cursor)
    entries.append(page.jobs.map(record => record.as_entry(task)))
    some(some(next)) = page.next else return entries
    if cursors.has(next) { fail error.new(502, "its pages go round in a circle") }
    cursors.add(next)
    cursor = next
  }
}

fn History.page(self, task: Str, cursor: Text?) -> Page {
  path: Url = if cursor is some(place) {
    "/tasks/{task}/jobs?cursor={place}"
  } else {
    "/tasks/{task}/jobs"
  }

  // Pages are read one at a time, so no other call can be answered while this one waits.
  with ServerActivity = ActivityTracker.new() { services.fetch(@api, path).parse_json<Page>() }
}

fn Record.as_entry(self, task: Str) -> Entry {
  Entry {
    attempt: Attempt { task, job: @job, number: @attempt, submitted: @submitted, state: @state },
    outputs: @outputs else [],
  }
}

// ## The terms of the claims

// True if each task's first page was read, and so was each page that another led to, and each page
// that led to no other said that it was the last.
pub spec fn were_read_to_the_end(tasks: [Text]) -> Bool {
  (every task in tasks { was_read(task, none) and was_last_page_read(task) })
    and every History.page(_, task, _) returned page {
      page.next is some(said) and if said is some(place) { was_read(task, place) }
    }
}

spec fn was_read(task: Str, cursor: Text?) -> Bool {
  any History.page(_, asked, place) returned _ { asked == task and place == cursor }
}

spec fn was_last_page_read(task: Str) -> Bool {
  any History.page(_, asked, _) returned page { asked == task and page.next is some(none) }
}

// True if there's an entry for each record of each page that was read, and no other entry.
pub spec fn matches_pages_read(entries: [Entry]) -> Bool {
  (every History.page(_, task, _) returned page {
    every record in page.jobs {
      any entry in entries { is_entry_for(entry, record, task) }
    }
  })
    and every entry in entries {
      any History.page(_, task, _) returned page {
        any record in page.jobs { is_entry_for(entry, record, task) }
      }
    }
}

spec fn is_entry_for(entry: Entry, record: Record, task: Str) -> Bool {
  attempt = entry.attempt
  attempt.task == task
    and attempt.job == record.job
    and attempt.number == record.attempt
    and attempt.submitted == record.submitted
    and attempt.state == record.state
    and if record.outputs is some(names) {
      entry.outputs == names
    } else {
      record.state != :succeeded and entry.outputs.is_empty()
    }
}
