fn record(job: Str, attempt: Int, state: State, outputs: List<Name>) -> Record {
  Record { job, attempt, submitted: Moment.epoch(), state, outputs }
}

fn page(records: List<Record>, next: Text? = none) -> web.SendResult {
  web.reply(200, json.encode(Page { jobs: records, next }))
}

fn read_task() -> List<Entry> { at("https://jobs.example").entries("z peak") }

test "pages are followed to the last, past an empty one and a passing failure" {
  (first, second) = (record("1", 0, :failed, []), record("1", 1, :succeeded, ["a"]))
  var http = web.FakeHttp {
    replies: [page([first], "a&b"), page([], "c"), web.reply(500), page([second])],
  }

  with Http = edit http {
    expect read_task() == [first.as_entry("z peak"), second.as_entry("z peak")]
  }

  jobs = "https://jobs.example/tasks/z%20peak/jobs"
  expect http.sent.map(sent => "{sent.url}")
    == [jobs, "{jobs}?cursor=a%26b", "{jobs}?cursor=c", "{jobs}?cursor=c"]
}

test "pages that go round in a circle are refused" {
  with Http = web.FakeHttp { replies: [page([], "a"), page([], "b"), page([], "a")] } {
    expect read_task() fails error.Error { status: 502, .. }
  }
}

test "a page that's missing doesn't pass for the end of the history" {
  with Http = web.FakeHttp { replies: [page([], "a"), web.reply(404)] } {
    expect read_task() fails error.Error { cause: :missing, .. }
  }
}

test "a malformed page is refused" {
  good = `{"jobs":[{"job":"1","attempt":0,"submitted":"2027-01-05T10:00:00Z","state":"failed","outputs":["a"]}]}`
  (from, to): (Str, Str) = each(
    (`"jobs"`, `"error"`),
    (`"failed"`, `"done"`),
    (`:0,`, `:-1,`),
    (`2027-01-05T`, ""),
    (`"a"`, `"a\nb"`),
    (`"a"`, `"a\u2028b"`),
    (`"a"`, `"a\udce9"`),
    (`"a"`, `""`),
    (`]}]}`, `]}`),
    (`{"jobs":`, `{"jobs":null,"other":`),
    (`]}]}`, `]}],"next":2}`),
    (`]}]}`, `]}],"jobs":[]}`),
    (`["a"]`, `["a"],"outputs":[]`),
    (`["a"]`, `["a",null]`),
    (`"a"`, `"a\tb"`),
    (`"state":"failed",`, ""),
    (`"attempt":0,`, ""),
  )
  with Http = web.FakeHttp {
    replies: [web.reply(200, good), web.reply(200, good.replace(from, to))],
  } {
    expect read_task().size == 1
    expect read_task() fails _
  }
}

test "a job that succeeded has to say what it wrote, even if that's nothing" {
  state = each(State.all)
  outputs: Str = each("", `,"outputs":null`, `,"outputs":[]`)
  fields = `"job":"1","attempt":0,"submitted":"2027-01-05T10:00:00Z"`
  body = "\{\"jobs\":[\{{fields},\"state\":\"{state}\"{outputs}}]}"
  with Http = web.FakeHttp { replies: [web.reply(200, body)] } {
    if state == :succeeded and not outputs.ends_with("[]") {
      expect read_task() fails _
    } else {
      expect read_task().map(entry => entry.outputs.size) == [0]
    }
  }
}
