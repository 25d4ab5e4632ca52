// The grid's job history, which says what was tried and which files each try meant to write.
import error
import json { Json }
import web
import ./attempts { Entry }
import ./outputs { Attempt, Name, State }
import ./services

pub type History { api: web.Client }

type AttemptNumber = Int where it >= 0

// If silence about a success's outputs meant "none", its blocks would be run again.
pub data Record is Json {
  job: Name,
  attempt: AttemptNumber,
  submitted: Moment,
  state: State,
  outputs: List<Name>?,
} where state != :succeeded or outputs is not none, "succeeded, so it has to list its outputs"

data Page is Json { jobs: List<Record>, next: Text? }

pub fn at(url: Url, auth: web.Auth? = none) -> History {
  History { api: services.client(url, auth) }
}

// Returns an entry for each of a task's records, or fails. A page may be empty without being the
// last.
pub fn History.entries(self, task: Str) -> List<Entry> {
  var entries = List<Entry>(), cursors = Set<Text>(), cursor: Text? = none
  loop {
    page = @page(task, cursor)
    entries.append(page.jobs.map(record => record.as_entry(task)))
    next = page.next else return entries
    if cursors.has(next) { fail error.new(502, "its pages go round in a circle") }
    cursors.add(next)
    cursor = next
  }
}

fn History.page(self, task: Str, cursor: Text?) -> Page {
  path: Url = if cursor is some(place) {
    "/tasks/{task}/jobs?cursor={place}"
  } else {
    "/tasks/{task}/jobs"
  }

  @api.request(path, services.read_request()).parse_json<Page>()
}

fn Record.as_entry(self, task: Str) -> Entry {
  Entry {
    attempt: Attempt { task, job: @job, number: @attempt, submitted: @submitted, state: @state },
    outputs: @outputs else [],
  }
}
