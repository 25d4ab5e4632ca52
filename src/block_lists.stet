// The JSON form of a set of blocks, which gives each run's ranges: {"7": [[1, 40], [45, 45]]}.
// The approved list, the catalog and the rerun list all use it.
import json
import ./blocks { BlockSet, Number, Span }

pub fn parse(source: [u8]) -> BlockSet { read(json.parse(source).root()) }

pub fn read(list: json.Node) -> BlockSet {
  var spans = List<Span>()
  for entry in list.entries() {
    run = parse_run(entry.name) else fail entry.value.error("must be named by a run's number")
    for range in entry.value.items() { spans.push(read_range(run, range)) }
  }

  BlockSet.of(spans)
}

fn parse_run(name: Str) -> Number? { Number.of(try name.parse_digits(10)) }

fn read_range(run: Number, range: json.Node) -> Span {
  ends = range.list(f: end => end.int(min: 0))
  [first, last] = ends else fail range.error("must be [first, last]")
  if first > last { fail range.error("ends before it begins") }
  Span { run, first, last }
}

// Writes one line for each run.
pub fn format(set: BlockSet) -> Text {
  if set.is_empty() { return "\{}\n" }

  lines = set.spans.chunks_by(span => span.run).map(spans => format_run(spans))
  "\{\n{lines.join(",\n")}\n}\n"
}

fn format_run(spans: [Span]) -> Text {
  ranges = spans.map(span => "[{span.first}, {span.last}]")
  "  \"{spans[0].run}\": [{ranges.join(", ")}]"
}
