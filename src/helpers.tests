// Small sets of blocks for tests, and a plain form of them to compare with.
import ./blocks { Block, BlockSet, Span }

// The blocks of run 1 in these ranges.
pub fn in_run_1(ranges: [(Int, Int)]) -> BlockSet {
  BlockSet.of(ranges.map(((first, last)) => Span { run: 1, first, last }))
}

type SmallRun = Int where 1 <= it <= 2
type SmallNumber = Int where 0 <= it <= 12
type SmallLength = Int where 0 <= it <= 4

// There are so few of these that generated ones often touch or overlap.
pub data SmallSpan { run: SmallRun, first: SmallNumber, more: SmallLength }

pub fn as_block_set(spans: [SmallSpan]) -> BlockSet {
  BlockSet.of(spans.map(s => Span { run: s.run, first: s.first, last: s.first + s.more }))
}

pub fn as_plain_set(spans: [SmallSpan]) -> Set<Block> {
  var plain = Set<Block>()
  for span in spans {
    for extra in 0..=span.more {
      plain.add(Block { run: span.run, number: span.first + extra })
    }
  }

  plain
}

pub fn each_block(set: BlockSet) -> Set<Block> {
  var plain = Set<Block>()
  for span in set.spans {
    for number in span.first..=span.last { plain.add(Block { run: span.run, number }) }
  }

  plain
}
