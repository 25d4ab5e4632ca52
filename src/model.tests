// A slow and obvious version of the whole command, which goes a block at a time and shares no code
// with the real one.
import ./fake_grid { Grid }
import ./history { Record }
import ./outputs { Name, State }

// Few values of each, so that generated jobs often tie, overlap and name the same file.
type Small = Int where 0 <= it <= 2
type FileNumber = Int where 0 <= it <= 5
pub type Task = zpeak | recovery
pub type JobName = a | b

pub table Ending | state: State {
  succeeded      | :succeeded
  failed         | :failed
  killed         | :killed
}

// Bit b is block b % 4 of run b / 4.
type Bits = u8

// How the history shows an attempt, which may finish while it's paged.
pub type Seen =
  | finished(Ending)
  | queued
  | running
  | running_then(Ending)
  | stale_after(Ending)
  | killed_after(State)     // The record of the kill doesn't list any outputs.
  | succeeded_after(State)  // The record of the success leaves out `file`.

pub data Job {
  task: Task,
  name: JobName,
  minute: Small,
  attempt: Small,
  seen: Seen,
  file: FileNumber,
  other_file: FileNumber?,
}

pub type Stored = kept(Bits) | unavailable | unknown
pub data World { jobs: List<Job>, files: [Stored; 6], approved: Bits, allows_unapproved: Bool }

// `skipped` has each skipped file's line, up to the number of any file that it overlaps.
pub data Expected { selected: List<Int>, skipped: Map<Int, Text>, rerun: Bits, has_warning: Bool }

pub fn World.expected(self) -> Expected {
  var selected = List<Int>(), skipped = Map<Int, Text>(), covered: Bits = 0
  for minute in reverse 0..3 {
    for attempt in reverse 0..3 {
      for file in 0..6 {
        since =
          @jobs.filter(job => job.names(file) and (job.minute, job.attempt) >= (minute, attempt))
        if since.is_empty() or selected.has(file) or skipped.has(file) { continue }
        owner = @owner(file, since)
        if @objection(file, owner, covered) is some(why) {
          skipped[file] = "f{file}\tjob {owner.name}, attempt {attempt}\t{why}"
        } else if @files[file] is :kept(contents) {
          selected.push(file)
          covered = covered | contents
        }
      }
    }
  }

  rerun = @approved & ~covered
  is_waiting = @jobs.any(job => @records_of(job).all(record => record.state is :queued | :running))
  Expected { selected: selected.sorted(), skipped, rerun, has_warning: is_waiting and rerun != 0 }
}

// `newest` has the newest jobs that name the file.
fn World.owner(self, file: Int, newest: [Job]) -> Job {
  doubtful = newest.filter(job => @state_for(file, job) != :succeeded)
  rivals: [Job] = if doubtful.is_empty() { newest } else { doubtful }
  rivals.max_by(job => (job.name.name, Int(@state_for(file, job)), job.task.name))
    else panic("a job names it")
}

// Each record of this job's attempt.
fn World.records_of(self, job: Job) -> List<Record> {
  @jobs.filter(other => other.is_same_attempt(job)).flat_map(other => other.records())
}

// How the attempt failed, or else the furthest state in which it names the file.
fn World.state_for(self, file: Int, job: Job) -> State {
  @records_of(job)
      .filter(
        record => record.state is :failed | :killed or (record.outputs else []).has("f{file}")
      )
      .map(record => record.state)
      .max_by(state => Int(state))
    else panic("the job names it")
}

fn World.objection(self, file: Int, owner: Job, covered: Bits) -> Text? {
  state = @state_for(file, owner)
  if state is :queued | :running and @records_of(owner).any(record => record.state == :succeeded) {
    return "its attempt succeeded without listing it"
  }

  if state != :succeeded { return "its attempt's state is {state}" }
  match @files[file] {
    :unknown => "the catalog doesn't know it"
    :unavailable => "the catalog says it's unavailable"
    :kept(bits) if (bits & @approved) == 0 => "it has no approved blocks"
    :kept(bits) if (bits & ~@approved) != 0 and not @allows_unapproved => "it has unapproved blocks"
    :kept(bits) if (bits & covered) != 0 => "it overlaps f"
    :kept(_) => none
  }
}

fn Job.names(self, file: Int) -> Bool { @file == file or @other_file == file }

fn Job.is_same_attempt(self, job: Job) -> Bool {
  (@task, @name, @minute, @attempt) == (job.task, job.name, job.minute, job.attempt)
}

// Writes the blocks as JSON with no spaces, in as few ranges as possible.
pub fn ranges(bits: Bits) -> Text {
  var runs = List<Text>()
  for run in 0..2 {
    present = [0, 1, 2, 3].filter(number => ((bits >> (run * 4 + number)) & 1) == 1)
    firsts = present.filter(number => not present.has(number - 1))
    lasts = present.filter(number => not present.has(number + 1))
    pairs = List.filled_by(firsts.size, at => "[{firsts[at]},{lasts[at]}]")
    if not pairs.is_empty() { runs.push("\"{run}\":[{pairs.join(",")}]") }
  }

  "\{{runs.join(",")}}"
}

pub fn World.grid(self) -> Grid {
  var files = Map<Text, Text?>()
  for file, stored in @files {
    match stored {
      :kept(contents) => files["f{file}"] = ranges(contents)
      :unavailable => files["f{file}"] = none
      :unknown => {}
    }
  }

  var grid = Grid { tasks: Map.of_pairs([("zpeak", []), ("recovery", [])]), files }
  for job in @jobs {
    for record in job.records() { grid.add_record(job.task.name, record) }
  }

  grid
}

fn Job.records(self) -> List<Record> {
  var others = List<Name>()
  if @other_file is some(file) { others.push("f{file}") }
  var outputs: List<Name> = ["f{@file}"]
  outputs.extend(others)
  match @seen {
    :queued => [@record(:queued, outputs)]
    :running => [@record(:running, outputs)]
    :finished(ending) => [@record(ending.state, outputs)]
    :running_then(ending) => [@record(:running, outputs), @record(ending.state, outputs)]
    :stale_after(ending) => [@record(ending.state, outputs), @record(:running, outputs)]
    :killed_after(state) => [@record(state, outputs), @record(:killed, none)]
    :succeeded_after(state) => [@record(state, outputs), @record(:succeeded, others)]
  }
}

fn Job.record(self, state: State, outputs: List<Name>?) -> Record {
  submitted = Moment.epoch() + 1m * @minute
  Record { job: @name.name, attempt: @attempt, submitted, state, outputs }
}
