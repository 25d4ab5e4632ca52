// The JSON form of a set of blocks, which gives each run's ranges: {"7": [[1, 40], [45, 45]]}.
// The approved list, the catalog and the rerun list all use it.
part proofs/block_lists

import json
import system
import ./blocks { BlockSet, Number, Span }

pub fn parse(source: [u8]) -> BlockSet { read(parse_with_repeats(source).root()) }

// `json.parse` refuses a run that's listed twice without saying which. This leaves that to `read`.
pub fn parse_with_repeats(source: [u8]) -> json.Doc {
  json.parse_with(source, json.Options { allow_duplicates: true, keep_deeper_raw: true })
}

pub fn read(list: json.Node) -> BlockSet {
  var spans = List<Span>(), keys = Set<Text>()
  for entry in list.entries() {
    run = parse_run(entry.name) else fail key_error(entry.name, :invalid, "isn't a run's number")
    if keys.has(entry.name) {
      fail key_error(entry.name, :duplicate_name, "is listed twice")
    }

    keys.add(entry.name)
    {
      for range in entry.value.items() { spans.push(read_range(run, range)) }
    } catch e {
      fail showing_run(e, run)
    }
  }

  BlockSet.of(spans)
}

fn key_error(key: Str, cause: json.Cause, fault: LogLine) -> json.Error {
  json.Error { path: "", reason: "the key {quoted_line(key)} {fault}", cause }
}

// A json.Error's message has * in place of a key that came from the input.
fn showing_run(take e: json.Error, run: Number) -> json.Error {
  path = e.logged_path().replace("*", "{run}")
  e.with_logged_path(system.unquoted_line(path))
}

fn parse_run(name: Str) -> Number? { Number.of(try name.parse_digits(10)) }

fn read_range(run: Number, range: json.Node) -> Span {
  ends = range.list(f: end => end.int(min: 0))
  [first, last] = ends else fail range.error("must be [first, last]")
  if first > last { fail range.error("ends before it begins") }
  Span { run, first, last }
}

// Writes one line for each run.
pub fn format(set: BlockSet) -> Text {
  claim is_written_as(set, result)

  if set.is_empty() { return "\{}\n" }

  runs = set.spans.chunks_by(span => span.run)
  lines = runs.map(spans => format_run(spans))
  proof lines_are_written(set.spans, lines.map(line => line.bytes))
  "\{\n{lines.join(",\n")}\n}\n"
}

fn format_run(spans: [Span]) -> Text {
  claim result == run_text(spans)

  ranges = spans.map(span => "[{span.first}, {span.last}]")
  "  \"{spans[0].run}\": [{ranges.join(", ")}]"
}

// ## The terms of the claims

// True if the text has each of the set's ranges once, in order, under its own run's number.
pub spec fn is_written_as(set: BlockSet, text: [u8]) -> Bool {
  text
    == if set.spans.is_empty() {
      "\{}\n".bytes
    } else {
      "\{\n".bytes + run_opening(set.spans[0]) + ranges_text(set.spans) + "\n}\n".bytes
    }
}

spec fn ranges_text(spans: [Span]) -> [u8] {
  span = spans.first() else return []
  next = spans.get(1) else return range_text(span) + "]".bytes
  between = if next.run == span.run { ", ".bytes } else { "],\n".bytes + run_opening(next) }
  range_text(span) + between + ranges_text(spans[1..])
}

spec fn run_opening(span: Span) -> [u8] { "  \"{span.run}\": [".bytes }

spec fn range_text(span: Span) -> [u8] { "[{span.first}, {span.last}]".bytes }
