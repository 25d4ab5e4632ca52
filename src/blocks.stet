// Sets of blocks of detector data. A set is kept as ranges, so its cost doesn't depend on how many
// blocks a range has.

pub type Number = Int where it >= 0

// The detector takes data in runs, and numbers the blocks within each run.
pub data Block { run: Number, number: Number }

// The blocks of one run from `first` to `last`, including both.
pub data Span { run: Number, first: Number, last: Number } where first <= last

pub spec fn Span.has(self, block: Block) -> Bool {
  block.run == @run and @first <= block.number <= @last
}

pub spec fn covers(spans: [Span], block: Block) -> Bool {
  any span in spans { span.has(block) }
}

pub fn Span.overlaps(self, other: Span) -> Bool {
  claim result == any block: Block { @has(block) and other.has(block) }

  spec meeting = Block { run: @run, number: max(@first, other.first) }
  is_shared = @run == other.run and @first <= other.last and other.first <= @last
  prove if is_shared { @has(meeting) and other.has(meeting) }
  is_shared
}

// True if `later` comes after this span, and the two can't be written as one.
fn Span.is_well_before(self, later: Span) -> Bool {
  @run < later.run or (@run == later.run and @last < later.first - 1)
}

fn Span.ends_before(self, block: Block) -> Bool {
  @run < block.run or (@run == block.run and @last < block.number)
}

fn Span.start(self) -> Block { Block { run: @run, number: @first } }

spec fn is_compact(spans: [Span]) -> Bool {
  every i in 0..spans.size {
    every j in i + 1..spans.size { spans[i].is_well_before(spans[j]) }
  }
}

pub type BlockSet { pub readonly spans: List<Span> }
  // The ranges are in order, and no two of them overlap or touch.
  claim is_compact(@spans)

pub spec fn BlockSet.has(self, block: Block) -> Bool { covers(@spans, block) }

// The spans may come in any order, and may overlap.
pub fn BlockSet.of(spans: [Span]) -> BlockSet {
  claim every block: Block { result.has(block) == covers(spans, block) }

  in_order = spans.sorted_by(span => (span.run, span.first))
  var merged = List<Span>()
  for at, span in in_order {
    invariant every block: Block { covers(merged, block) == covers(in_order[..at], block) }
    invariant if merged.last() is some(previous) {
      every later in in_order[at..] { (previous.run, previous.first) <= (later.run, later.first) }
    }

    if merged.last() is some(previous) and not previous.is_well_before(span) {
      merged[merged.size - 1] = Span { ..previous, last: max(previous.last, span.last) }
    } else {
      merged.push(span)
    }
  }

  BlockSet { spans: merged }
}

pub fn BlockSet.is_empty(self) -> Bool { @spans.is_empty() }

// The number of blocks. One range alone can have more than fit in an Int.
pub fn BlockSet.count(self) -> i128 { @spans.sum(span => i128(span.last - span.first) + 1) }

// The position of the first span that has `block` or comes after it.
fn BlockSet.position_of(self, block: Block) -> Int {
  claim 0 <= result <= @spans.size
  claim every i in 0..@spans.size { @spans[i].ends_before(block) == (i < result) }

  @spans.partition_point(span => span.ends_before(block))
}

// The parts of `span` that aren't in the set.
fn BlockSet.gaps_in(self, span: Span) -> List<Span> {
  claim every block: Block {
    covers(result, block) == (span.has(block) and not @has(block))
  }

  var gaps = List<Span>(), rest = span
  for at in @position_of(span.start())..@spans.size {
    invariant rest.run == span.run and span.first <= rest.first and rest.last == span.last
    invariant every i in 0..@spans.size { @spans[i].ends_before(rest.start()) == (i < at) }
    invariant every block: Block {
      covers(gaps, block) == (span.has(block) and block.number < rest.first and not @has(block))
    }

    next = @spans[at]
    if next.run != rest.run or next.first > rest.last { break }
    if next.first > rest.first { gaps.push(Span { ..rest, last: next.first - 1 }) }
    if next.last >= rest.last { return gaps }
    rest = Span { ..rest, first: next.last + 1 }
  }

  gaps.push(rest)
  gaps
}

pub fn BlockSet.without(self, other: BlockSet) -> BlockSet {
  claim every block: Block { result.has(block) == (@has(block) and not other.has(block)) }

  BlockSet.of(@spans.flat_map(span => other.gaps_in(span)))
}

pub fn BlockSet.has_all(self, other: BlockSet) -> Bool {
  claim result == every block: Block {
    if other.has(block) { @has(block) }
  }

  other.spans.all(span => @has_all_of(span))
}

fn BlockSet.has_all_of(self, span: Span) -> Bool {
  claim result == every block: Block {
    if span.has(block) { @has(block) }
  }

  // No two spans of the set touch, so one of them has to hold all of it.
  near = @spans.get(@position_of(span.start())) else return false
  prove if near.run == span.run and near.last < span.last {
    not @has(Block { run: span.run, number: near.last + 1 })
  }

  near.run == span.run and near.first <= span.first and span.last <= near.last
}

pub fn BlockSet.has_any(self, other: BlockSet) -> Bool {
  claim result == any block: Block { other.has(block) and @has(block) }

  other.spans.any(span => @has_any_of(span))
}

fn BlockSet.has_any_of(self, span: Span) -> Bool {
  claim result == any block: Block { span.has(block) and @has(block) }

  near = @spans.get(@position_of(span.start())) else return false
  near.overlaps(span)
}
