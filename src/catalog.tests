import ./blocks { BlockSet, Span }
import ./helpers { WrongList, in_run_1 }

fn answer(files: [Str]) -> web.SendResult { web.reply(200, "\{\"files\": [{files.join(",")}]}") }

fn ask(names: [Name]) -> List<Listing> {
  at("https://catalog.example").look_up(names).map(given => given.listing)
}

fn complaint(names: [Name]) -> Text {
  _ = ask(names) catch e { return "{e}" }
  ""
}

const lost_a = `{"name": "a", "status": "unavailable", "blocks": {"1": [[1, 9]]}}`

test "answers are matched by name, in whatever order they come" {
  reply = answer([
    `{"name": "c", "status": "unknown"}`,
    lost_a,
    `{"name": "b", "status": "available", "blocks": {"1": [[3, 4]]}}`,
  ])
  var http = web.FakeHttp { replies: [web.reply(503), reply] }
  with Http = edit http {
    expect ask(["a", "b", "c"]) == [:unavailable, :available(in_run_1([(3, 4)])), :unknown]
  }

  expect http.sent.size == 2
}

data Stored { status: Status, spans: List<Span> }

// Even a file that isn't available has its blocks listed, which mustn't make it count.
test "each file is read with its own status and all of its blocks" (files: List<Stored>) {
  var entries = List<Text>(), expected = Map<Text, Listing>()
  for number, file in files {
    contents = BlockSet.of(file.spans)
    entries.push(
      "\{\"blocks\": {block_lists.format(contents)}, \"status\": \"{file.status}\", \"name\": \"f{number}\"}"
    )
    expected["f{number}"] = match file.status {
      :available => :available(contents)
      :unavailable => :unavailable
      :unknown => :unknown
    }
  }

  expect read_reply(json.parse("\{\"files\": [{entries.join(",")}]}").root()) == expected
}

test "with no names, the catalog isn't called" {
  var http = web.FakeHttp {}
  with Http = edit http { expect ask([]).is_empty() }
  expect http.sent.is_empty()
}

test "an answer that isn't clear about every file is refused, and the file is named" {
  other: Str = each(
    `{"name": "c", "status": "unknown"}`,
    `{"name": "b", "status": "unknown"}, {"name": "b", "status": "available", "blocks": {}}`,
    `{"name": "b"}`,
    `{"name": "b", "status": "staging"}`,
    `{"name": "b", "status": null}`,
    `{"name": "b", "status": "available"}`,
    `{"name": "b", "status": "available", "blocks": null}`,
    `{"name": "b", "status": "available", "blocks": []}`,
    `{"name": "b", "status": "available", "blocks": {"1": [[2, 1]]}}`,
  )
  with Http = web.FakeHttp { replies: [answer([lost_a, other])] } {
    expect complaint(["a", "b"]).words().has("b")
  }
}

test "any mistake in a file's ranges names the file and the run" (list: WrongList) {
  wrong = "\{\"name\": \"b\", \"status\": \"available\", \"blocks\": {list.source()}}"
  with Http = web.FakeHttp { replies: [answer([lost_a, wrong])] } {
    message = complaint(["a", "b"])
    expect message.words().has("b") and message.contains("{list.run}") and message.lines().size == 1
  }
}

test "a key that's repeated is refused, even if it isn't a run's" {
  unclear = `{"name": "a", "status": "unavailable", "status": "available", "blocks": {}}`
  with Http = web.FakeHttp { replies: [answer([unclear])] } {
    expect ask(["a"]) fails json.Error { cause: :duplicate_name, .. }
  }
}

test "a 404, as from a wrong address, doesn't mean that the files are gone" {
  with Http = web.FakeHttp {} { expect ask(["a"]) fails error.Error { cause: :missing, .. } }
}
