// A slow and obvious version of the whole command, which goes a block at a time and shares no code
// with the real one.
import ./fake_grid { Grid }
import ./history { Record }
import ./outputs { Name, State }

// Few values of each, so that generated jobs often tie, overlap and name the same file.
type Small = Int where 0 <= it <= 2
type FileNumber = Int where 0 <= it <= 5
pub type Task = zpeak | recovery
pub type JobName = a | b

pub table Ending | state: State {
  succeeded      | :succeeded
  failed         | :failed
  killed         | :killed
}

// Bit b is block b % 4 of run b / 4.
type Bits = u8

// How the history shows an attempt, which may finish while it's paged.
pub type Seen =
  | finished(Ending)
  | queued
  | running
  | running_then(Ending)
  | stale_after(Ending)
  | killed_after(State)  // The record of the kill doesn't list any outputs.

pub data Job {
  task: Task,
  name: JobName,
  minute: Small,
  attempt: Small,
  seen: Seen,
  file: FileNumber,
  other_file: FileNumber?,
}

pub type Stored = kept(Bits) | unavailable | unknown
pub data World { jobs: List<Job>, files: [Stored; 6], approved: Bits, allows_unapproved: Bool }

// `skipped` has how each skipped file's reason begins.
pub data Expected { selected: List<Int>, skipped: Map<Int, Text>, rerun: Bits, has_warning: Bool }

pub fn World.expected(self) -> Expected {
  var selected = List<Int>(), skipped = Map<Int, Text>(), covered: Bits = 0
  for minute in reverse 0..3 {
    for attempt in reverse 0..3 {
      for file in 0..6 {
        since =
          @jobs.filter(job => job.names(file) and (job.minute, job.attempt) >= (minute, attempt))
        if since.is_empty() or selected.has(file) or skipped.has(file) { continue }
        if @objection(file, since, covered) is some(why) {
          skipped[file] = why
        } else if @files[file] is :kept(contents) {
          selected.push(file)
          covered = covered | contents
        }
      }
    }
  }

  rerun = @approved & ~covered
  is_waiting = @jobs.any(job => not @jobs.any(other => other.finishes(job)))
  Expected { selected: selected.sorted(), skipped, rerun, has_warning: is_waiting and rerun != 0 }
}

// `newest` has the newest jobs that name the file.
fn World.objection(self, file: Int, newest: [Job], covered: Bits) -> Text? {
  has_succeeded = newest.all(job => newest.any(other => other.finishes(job)))
    and newest.all(
      job => not @jobs.any(other => other.finishes(job) and other.ending() != :succeeded)
    )
  if not has_succeeded { return "its attempt's state is " }
  match @files[file] {
    :unknown => "the catalog doesn't know it"
    :unavailable => "the catalog says it's unavailable"
    :kept(bits) if (bits & @approved) == 0 => "it has no approved blocks"
    :kept(bits) if (bits & ~@approved) != 0 and not @allows_unapproved => "it has unapproved blocks"
    :kept(bits) if (bits & covered) != 0 => "it overlaps f"
    :kept(_) => none
  }
}

fn Job.names(self, file: Int) -> Bool { @file == file or @other_file == file }

fn Job.ending(self) -> Ending? {
  match @seen {
    :queued | :running => none
    :finished(ending) | :running_then(ending) | :stale_after(ending) => ending
    :killed_after(_) => :killed
  }
}

// True if this is the same attempt as `job`, and shows how it ended.
fn Job.finishes(self, job: Job) -> Bool {
  (@task, @name, @minute, @attempt) == (job.task, job.name, job.minute, job.attempt)
    and @ending() is not none
}

// Writes the blocks as JSON with no spaces, in as few ranges as possible.
pub fn ranges(bits: Bits) -> Text {
  var runs = List<Text>()
  for run in 0..2 {
    present = [0, 1, 2, 3].filter(number => ((bits >> (run * 4 + number)) & 1) == 1)
    firsts = present.filter(number => not present.has(number - 1))
    lasts = present.filter(number => not present.has(number + 1))
    pairs = List.filled_by(firsts.size, at => "[{firsts[at]},{lasts[at]}]")
    if not pairs.is_empty() { runs.push("\"{run}\":[{pairs.join(",")}]") }
  }

  "\{{runs.join(",")}}"
}

pub fn World.grid(self) -> Grid {
  var files = Map<Text, Text?>()
  for file, stored in @files {
    match stored {
      :kept(contents) => files["f{file}"] = ranges(contents)
      :unavailable => files["f{file}"] = none
      :unknown => {}
    }
  }

  var grid = Grid { tasks: Map.of_pairs([("zpeak", []), ("recovery", [])]), files }
  for job in @jobs {
    var outputs: List<Name> = ["f{job.file}"]
    if job.other_file is some(file) { outputs.push("f{file}") }
    submitted = Moment.epoch() + 1m * job.minute
    kill = Record {
      job: job.name.name,
      attempt: job.attempt,
      submitted,
      state: :killed,
      outputs: none,
    }

    for state in job.seen.states() {
      grid.add_record(job.task.name, Record { ..kill, state, outputs })
    }

    if job.seen is :killed_after(_) { grid.add_record(job.task.name, kill) }
  }

  grid
}

fn Seen.states(self) -> List<State> {
  match self {
    :queued => [:queued]
    :running => [:running]
    :finished(ending) => [ending.state]
    :running_then(ending) => [:running, ending.state]
    :stale_after(ending) => [ending.state, :running]
    :killed_after(state) => [state]
  }
}
