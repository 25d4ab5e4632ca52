// What's known about an output file: the job history's side, and the catalog's.
import ./blocks { Block, BlockSet }

// Names are written one to a line, so a line break in one would add a file that nobody selected.
// U+FFFD is what a reader leaves in place of something that isn't text, so that name was another.
pub type Name = Text
  where is_one_line(it) and not it.contains("\u{fffd}"), "must be one line of text"

fn is_one_line(text: Str) -> Bool {
  not text.is_blank() and not text.chars.any(char => char.is_unsafe_to_print())
}

pub proof fn name_is_one_field(name: Name) {
  claim not name.has('\n') and not name.has('\r') and not name.has('\t')

  if name.bytes.find_where(byte => byte == '\n' or byte == '\r' or byte == '\t') is some(at) {
    prove name.char_list().map(char => Int(char)) == utf8_chars(name)
  }
}

// Where an attempt's entries disagree, the state that comes later here decides.
pub type State = queued | running | succeeded | failed | killed

// One try at a job. A retry has a higher `number`, and each part of a split job is a new job.
pub data Attempt { task: Text, job: Name, number: Int, submitted: Moment, state: State }

// What tells one attempt from another. Two tasks may give their jobs the same names.
pub data AttemptId { task: Text, job: Name, number: Int, submitted: Moment }

pub fn Attempt.id(self) -> AttemptId {
  AttemptId { task: @task, job: @job, number: @number, submitted: @submitted }
}

pub fn Attempt.is_finished(self) -> Bool { @state is :succeeded | :failed | :killed }

// The newer of two attempts has the greater recency.
pub fn Attempt.recency(self) -> (Moment, Int) { (@submitted, @number) }

pub spec fn Attempt.is_at_least_as_new(self, other: Attempt) -> Bool {
  @submitted > other.submitted or (@submitted == other.submitted and @number >= other.number)
}

// What the catalog says of a file.
pub type Listing = unknown | unavailable | available(BlockSet)

pub data Output {
  name: Name,
  attempt: Attempt,
  // True if the attempt only named it while it was unfinished, and then succeeded.
  was_left_out: Bool = false,
  listing: Listing,
}

pub fn Output.blocks(self) -> BlockSet {
  claim every block: Block { result.has(block) == @has(block) }

  if @listing is :available(contents) { contents } else { BlockSet.of([]) }
}

// A file only has a block if the catalog says so.
pub spec fn Output.has(self, block: Block) -> Bool {
  @listing is :available(contents) and contents.has(block)
}
