// Why writing a run at a time gives the text that `is_written_as` describes a range at a time.
part of block_lists

spec fn run_text(spans: [Span]) -> [u8] {
  span = spans.first() else return []
  run_opening(span) + spans.map(each_span => range_text(each_span)).join(", ") + "]".bytes
}

proof fn first_run_is_written(spans: [Span], end: Int) {
  require 0 < end <= spans.size
  require every i in 0..end { spans[i].run == spans[0].run }
  require end == spans.size or spans[end].run != spans[0].run
  claim ranges_text(spans)
    == spans[..end].map(span => range_text(span)).join(", ")
      + "]".bytes
      + if end == spans.size {
        []
      } else {
        ",\n".bytes + run_opening(spans[end]) + ranges_text(spans[end..])
      }

  if end > 1 {
    first_run_is_written(spans[1..], end - 1)
    prove spans[..end].map(span => range_text(span))[1..]
      == spans[1..][..end - 1].map(span => range_text(span))
  }
}

proof fn lines_are_written(spans: [Span], lines: [[u8]]) {
  require spans.size > 0
  require lines == spans.chunks_by(span => span.run).map(run => run_text(run))
  claim lines.join(",\n") == run_opening(spans[0]) + ranges_text(spans)
  decreases spans.size

  runs = spans.chunks_by(span => span.run)
  end = runs[0].size
  prove runs == [spans[..end]] + spans[end..].chunks_by(span => span.run)
  first_run_is_written(spans, end)
  prove lines[0] == run_text(spans[..end])
  if end < spans.size { lines_are_written(spans[end..], lines[1..]) }
}
