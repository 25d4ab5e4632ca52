// The grid's job history, which says what was tried and which files each try meant to write.
import error
import json { Json }
import web
import ./outputs { Attempt, Name, State }
import ./services

pub type History { api: web.Client }

type AttemptNumber = Int where it >= 0

// If silence about a success's outputs meant "none", its blocks would be run again.
pub data Record is Json {
  job: Name,
  attempt: AttemptNumber,
  submitted: Moment,
  state: State,
  outputs: List<Name>?,
} where state != :succeeded or outputs is not none, "succeeded, so it has to list its outputs"

data Page is Json { jobs: List<Record>, next: Text? }

pub fn at(url: Url, auth: web.Auth? = none) -> History {
  History { api: services.client(url, auth) }
}

// Returns all of a task's records, or fails. A page may be empty without being the last.
pub fn History.records(self, task: Str) -> List<Record> {
  var records = List<Record>(), cursors = Set<Text>(), cursor: Text? = none
  loop {
    page = @page(task, cursor)
    records.extend(page.jobs)
    next = page.next else return records
    if cursors.has(next) { fail error.new(502, "its pages go round in a circle") }
    cursors.add(next)
    cursor = next
  }
}

fn History.page(self, task: Str, cursor: Text?) -> Page {
  path: Url = if cursor is some(place) {
    "/tasks/{task}/jobs?cursor={place}"
  } else {
    "/tasks/{task}/jobs"
  }

  @api.request(path, services.read_request()).parse_json<Page>()
}

fn Record.as_attempt(self) -> Attempt {
  Attempt { job: @job, number: @attempt, submitted: @submitted, state: @state }
}

// A retry may write over an earlier attempt's file, so a file belongs to the newest attempt that
// names it.
pub fn writers(records: [Record]) -> Map<Name, Attempt> {
  var by_file = Map<Name, Attempt>()
  for record in records {
    attempt = record.as_attempt()
    for name in record.outputs else [] {
      edit writer = by_file.get_or_insert(name, attempt)
      if precedence(attempt) > precedence(writer) { writer = attempt }
    }
  }

  by_file
}

// Of two equally new attempts, either could have written last, so one that didn't succeed decides.
// The rest only makes the choice independent of the records' order.
fn precedence(attempt: Attempt) -> ((Moment, Int), Bool, Str, Int) {
  (attempt.recency(), attempt.state != :succeeded, attempt.job, Int(attempt.state))
}
