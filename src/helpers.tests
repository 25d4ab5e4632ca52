// What the modules' tests share: outputs, small sets of blocks, a plain form of those to compare
// with, and wrong lists of blocks, which each have one mistake.
import ./blocks { Block, BlockSet, Span }
import ./outputs { Attempt, Listing, Output, State }

// The blocks of run 1 in these ranges.
pub fn in_run_1(ranges: [(Int, Int)]) -> BlockSet {
  BlockSet.of(ranges.map(((first, last)) => Span { run: 1, first, last }))
}

pub fn holding(first: Int, last: Int) -> Listing { :available(in_run_1([(first, last)])) }

// The arguments after `listing` describe the file's attempt.
pub fn output(
  name: Str,
  take listing: Listing = :unknown,
  job: Str = "1",
  number: Int = 0,
  minute: Int = 0,
  state: State = :succeeded,
) -> Output {
  submitted = Moment.epoch() + 1m * minute
  Output { name, attempt: Attempt { task: "t", job, number, submitted, state }, listing }
}

type SmallRun = Int where 1 <= it <= 2
type SmallNumber = Int where 0 <= it <= 12
type SmallLength = Int where 0 <= it <= 4

// There are so few of these that generated ones often touch or overlap.
pub data SmallSpan { run: SmallRun, first: SmallNumber, more: SmallLength }

pub fn as_block_set(spans: [SmallSpan]) -> BlockSet {
  BlockSet.of(spans.map(s => Span { run: s.run, first: s.first, last: s.first + s.more }))
}

pub fn as_plain_set(spans: [SmallSpan]) -> Set<Block> {
  var plain = Set<Block>()
  for span in spans {
    for extra in 0..=span.more {
      plain.add(Block { run: span.run, number: span.first + extra })
    }
  }

  plain
}

pub fn each_block(set: BlockSet) -> Set<Block> {
  var plain = Set<Block>()
  for span in set.spans {
    for number in span.first..=span.last { plain.add(Block { run: span.run, number }) }
  }

  plain
}

// What follows a run's key in a list that has a mistake there.
pub table Mistake | text: Str {
  null            | `null`
  not_a_list      | `{"first": 1, "last": 2}`
  not_nested      | `[1, 5]`
  one_end         | `[[1]]`
  three_ends      | `[[1, 2, 3]]`
  not_a_number    | `[[1, "x"]]`
  negative        | `[[-1, 2]]`
  fraction        | `[[1, 2.5]]`
  too_large       | `[[1, 9223372036854775808]]`
  backward        | `[[1, 2], [9, 3]]`
  repeated        | `[[1, 2]], "RUN": [[4, 5]]`
}

// No position in a message is as large as one of these.
pub type LargeRun = Int where it >= 1000

pub data WrongList { before: u8, run: LargeRun, mistake: Mistake, after: u8 }

// The run with the mistake is among runs with smaller numbers, which are right.
pub fn WrongList.source(self) -> Text {
  var entries = List.filled_by(Int(@before) + @after, run => "\"{run}\": [[1, 20]]")
  entries.insert(@before, "\"RUN\": {@mistake.text}".replace("RUN", "{@run}"))
  "\{{entries.join(",\n")}}"
}
