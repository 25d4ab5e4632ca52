import time
import ./fake_grid { record }

fn page(records: List<Record>, next: Text? = none) -> web.SendResult {
  web.reply(200, json.encode(Page { jobs: records, next: some(next) }))
}

fn read_task() -> List<Entry> { at("https://jobs.example").entries("z peak") }

test "pages are followed to the last, past an empty one and a passing failure" {
  (first, second) = (record("1", :failed, []), record("1", :succeeded, ["a"], attempt: 1))
  var http = web.FakeHttp {
    replies: [page([first], "a&b"), page([], "c"), web.reply(500), page([second])],
  }

  with Http = edit http {
    expect read_task() == [first.as_entry("z peak"), second.as_entry("z peak")]
  }

  jobs = "https://jobs.example/tasks/z%20peak/jobs"
  expect http.sent.map(sent => "{sent.url}")
    == [jobs, "{jobs}?cursor=a%26b", "{jobs}?cursor=c", "{jobs}?cursor=c"]
}

test "a server that's busy or failing is tried five times" {
  (status, failures): (u16, Int) = (each(500, 502, 503, 504), each(4, 5))
  var http = web.FakeHttp { replies: List.filled_by(failures, _ => web.reply(status)) + [page([])] }
  with Http = edit http {
    if failures < 5 { expect read_task().is_empty() } else { expect read_task() fails _ }
  }

  expect http.sent.size == 5
}

test "pages that go round in a circle are refused" {
  with Http = web.FakeHttp { replies: [page([], "a"), page([], "b"), page([], "a")] } {
    expect read_task() fails error.Error { status: 502, .. }
  }
}

test "a page that's missing doesn't pass for the end of the history" {
  with Http = web.FakeHttp { replies: [page([], "a"), web.reply(404)] } {
    expect read_task() fails error.Error { cause: :missing, .. }
  }
}

// What a page says after its jobs. `CURSOR` stands for one that no other page has.
table Link     | text: Str {
  more         | `,"next":"CURSOR"`
  last         | `,"next":null`
  silent       | ""
  renamed_more | `,"next_cursor":"CURSOR"`
  renamed_last | `,"Next":null`
  nested       | `,"paging":{"next":null}`
  negative     | `,"next":false`
}

data DrawnPage { is_empty: Bool, link: Link }

test "a history is read just if its pages lead to one that says it's the last" (
  pages: List<DrawnPage>,
) {
  var http = web.FakeHttp {}
  for number, drawn in pages {
    jobs: List<Record> = if drawn.is_empty { [] } else { [record("{number}", :succeeded, ["a"])] }

    link = drawn.link.text.replace("CURSOR", "{number}")
    http.replies.push(web.reply(200, "\{\"jobs\":{json.encode(jobs)}{link}}"))
  }

  with Http = edit http {
    if pages.find_where(drawn => drawn.link != :more) is some(end) and pages[end].link == :last {
      expect read_task().size == pages[..end + 1].count(drawn => not drawn.is_empty)
    } else {
      expect read_task() fails _
    }
  }
}

test "a malformed page is refused" {
  good = `{"jobs":[{"job":"1","attempt":0,"submitted":"2027-01-05T10:00:00Z","state":"failed","outputs":["a"]}],"next":null}`
  (from, to): (Str, Str) = each(
    (`"jobs"`, `"error"`),
    (`"failed"`, `"done"`),
    (`:0,`, `:-1,`),
    (`2027-01-05T`, ""),
    (`"a"`, `"a\nb"`),
    (`"a"`, `"a\u2028b"`),
    (`"a"`, `"a\udce9"`),
    (`"a"`, `""`),
    (`null}`, `null`),
    (`{"jobs":`, `{"jobs":null,"other":`),
    (`null`, `2`),
    (`null`, `null,"jobs":[]`),
    (`null`, `"a","next":null`),
    (`["a"]`, `["a"],"outputs":[]`),
    (`["a"]`, `["a",null]`),
    (`"a"`, `"a\tb"`),
    (`"state":"failed",`, ""),
    (`"attempt":0,`, ""),
  )
  with Http = web.FakeHttp {
    replies: [web.reply(200, good), web.reply(200, good.replace(from, to))],
  } {
    expect read_task().size == 1
    expect read_task() fails _
  }
}

// Half of a character, in UTF-16.
type Surrogate = Int where 0xd800 <= it <= 0xdfff
type CodeUnit = plain(u16) | half(Surrogate)

fn as_utf16(text: Str) -> List<Int> {
  var units = List<Int>()
  for char in text.chars {
    beyond = Int(char) - 0x10000
    if beyond < 0 {
      units.push(Int(char))
    } else {
      units.extend([0xd800 + beyond / 0x400, 0xdc00 + beyond % 0x400])
    }
  }

  units
}

test "a name is read just as it was sent, or refused" (drawn: List<CodeUnit>) {
  units = drawn.map(unit => match unit {
    :plain(code) => Int(code)
    :half(code) => Int(code)
  })

  name = units.map(unit => "\\u{unit.hex(4)}").join("")
  body = json.encode(Page { jobs: [record("1", :succeeded, ["NAME"])], next: some(none) })
  with Http = web.FakeHttp { replies: [web.reply(200, body.replace("NAME", name))] } {
    entries = read_task() catch e {
      expect "{e}".contains("outputs[0]")
      return
    }

    expect as_utf16(entries[0].outputs[0]) == units
  }
}

test "a name needn't be ASCII" {
  success = record("1", :succeeded, ["Z → 𝜇𝜇.root"])
  with Http = web.FakeHttp { replies: [page([success])] } {
    expect read_task() == [success.as_entry("z peak")]
  }
}

test "a job that succeeded has to say what it wrote, even if that's nothing" {
  state = each(State.all)
  outputs: Str = each("", `,"outputs":null`, `,"outputs":[]`)
  fields = `"job":"1","attempt":0,"submitted":"2027-01-05T10:00:00Z"`
  body = "\{\"jobs\":[\{{fields},\"state\":\"{state}\"{outputs}}],\"next\":null}"
  with Http = web.FakeHttp { replies: [web.reply(200, body)] } {
    if state == :succeeded and not outputs.ends_with("[]") {
      expect read_task() fails _
    } else {
      expect read_task().map(entry => entry.outputs.size) == [0]
    }
  }
}

expect can_ask_for(each("zpeak", "270105_1000:ada_z.v2", "/ZPeak/Run2027", "z peak", "50%"))

fn too_many(retry_after: Str) -> web.SendResult {
  web.reply(429, headers: [("retry-after", retry_after)])
}

test "a 429 neither uses up a call's five tries nor gives it new ones" {
  failures = each(4, 5)
  var http = web.FakeHttp {}
  for _ in 0..failures {
    http.replies.extend([too_many("10"), too_many("10"), web.reply(503)])
  }

  http.replies.push(page([]))
  with Http = edit http {
    if failures < 5 { expect read_task().is_empty() } else { expect read_task() fails _ }
  }

  expect http.sent.size == if failures < 5 { 13 } else { 15 }
}

test "a call waits as long as a 429 asks, and at least a second" {
  (refusal, wait) = each(
    (too_many("120"), 2m),
    (too_many(time.format_http(Clock.now() + 30s)), 30s),
    (too_many("0"), 1s),
    (too_many("soon"), 1s),
    (web.reply(429), 1s),
    (web.SendResult.truncated(429, :bad_gzip), 2m),
  )
  began = Clock.monotonic()
  with Http = web.FakeHttp { replies: [refusal, page([])] } { expect read_task().is_empty() }
  expect wait <= Clock.monotonic() - began <= wait + 1s
}

test "a 429 that asks for more than two minutes ends the call at once" {
  began = Clock.monotonic()
  with Http = web.FakeHttp { replies: [too_many(each("121", "99999999999999999999")), page([])] } {
    expect read_task() fails _
  }

  expect Clock.monotonic() - began < 1s
}
