// A job history and a file catalog, as they behave on a good day unless a test asks for trouble.
import json
import server/scenarios { FakeResponse, PeerRequest, Peers }
import ./history { Record }
import ./outputs { Name, State }

const page_size = 2

// What goes wrong with each catalog call that asks about a certain file.
pub type Trouble = slow | refused | left_out | cut_short

// A server answers the first `calls` in each period of `seconds`, and gives the rest 429.
pub data RateLimit { calls: Int, seconds: Int = 1, retry_after: Int? = 1 }

// `files` has the blocks of each file that the catalog knows, as JSON, or none if it's unavailable.
pub shared data Grid {
  tasks: Map<Text, List<Record>> = Map(),
  files: Map<Text, Text?> = Map(),
  troubles: Map<Text, Trouble> = Map(),
  end_mark: Text = `, "next": null`,  // what follows the jobs on a task's last page
  rate_limits: Map<Text, RateLimit> = Map(),
  calls_by_period: Map<(Text, Int), Int> = Map(),
  due: Map<Text, Moment> = Map(),  // when each call that got a 429 may be made again
}

pub fn record(
  job: Str,
  state: State,
  take outputs: List<Name>?,
  attempt: Int = 0,
  minute: Int = 0,
) -> Record {
  Record { job, attempt, submitted: Moment.epoch() + 1m * minute, state, outputs }
}

pub fn Grid.add_record(edit self, task: Str, take record: Record) {
  @tasks.get_or_insert(task, []).push(record)
}

pub fn Grid.set_blocks(edit self, file: Str, blocks: Str) { @files[file] = blocks }

pub fn Grid.set_unavailable(edit self, file: Str) { @files[file] = none }

pub fn Grid.set_unknown(edit self, file: Str) { _ = @files.swap_remove(file) }

pub fn Grid.set_trouble(edit self, file: Str, trouble: Trouble) { @troubles[file] = trouble }

pub fn Grid.set_end_mark(edit self, mark: Str) { @end_mark = mark }

pub fn Grid.set_rate_limit(edit self, peer: Str, limit: RateLimit) { @rate_limits[peer] = limit }

fn Grid.refusal(edit self, request: PeerRequest) -> FakeResponse? {
  limit = try @rate_limits.get(request.peer)
  call = "{request.route} {request.query} {request.body}"
  expect request.at >= (@due.get(call) else request.at)

  edit count =
    @calls_by_period.get_or_insert((request.peer, request.at.seconds() / limit.seconds), 0)
  count += 1
  if count <= limit.calls { return none }
  seconds = limit.retry_after else return FakeResponse { status: 429 }
  @due[call] = request.at + 1s * seconds
  FakeResponse { status: 429, headers: [("retry-after", "{seconds}")] }
}

pub Grid is Peers {
  fn respond(edit self, request: PeerRequest) -> FakeResponse {
    if @refusal(request) is some(refusal) { return refusal }
    match request.route {
      ["GET", "tasks", task, "jobs"] if request.peer == "jobs" => {
        records = @tasks.get(task) else return FakeResponse { status: 404 }
        start = (request.query.get("cursor") else "0").to_int()
          else return FakeResponse { status: 400 }
        FakeResponse { body: page(records, start, @end_mark) }
      }
      ["POST", "files", "lookup"] if request.peer == "catalog" => {
        names = json.parse(request.body).at("names").list(f: name => name.text()) catch _ {
          return FakeResponse { status: 400 }
        }

        expect names.size <= 100
        answered = names.reversed().filter(name => @troubles.get(name) != :left_out)
        body = json.object().raw_list("files", answered.map(name => listing(@files, name))).finish()
        match names.filter_map(name => @troubles.get(name)).first() {
          none | some(:left_out) => FakeResponse { body }
          some(:slow) => FakeResponse { body, delay_ms: 20_000 }
          some(:refused) => FakeResponse { status: 503 }
          some(:cut_short) => FakeResponse { body: body.trim_suffix("]}") }
        }
      }
      else => FakeResponse { status: 404 }
    }
  }
}

fn page(records: [Record], start: Int, end_mark: Str) -> Text {
  end = min(start + page_size, records.size)
  next = if end < records.size { ", \"next\": \"{end}\"" } else { end_mark }
  "\{\"jobs\": {json.encode(copy records[start..end])}{next}}"
}

fn listing(files: Map<Text, Text?>, name: Str) -> Text {
  rest = match files.get(name) {
    none => `"status": "unknown"`
    some(none) => `"status": "unavailable"`
    some(some(blocks)) => `"status": "available", "blocks": ` + blocks
  }

  "\{\"name\": {json.quote(name)}, {rest}}"
}
