// A slow and obvious version of the whole command, which goes a block at a time and shares no code
// with the real one.
import ./fake_grid { Grid }
import ./history { Record }
import ./outputs { Name, State }

// Few values of each, so that generated jobs often tie, overlap and name the same file.
type Small = Int where 0 <= it <= 2
type FileNumber = Int where 0 <= it <= 5
pub type Task = zpeak | recovery
pub type JobName = a | b

pub table Ending | state: State {
  succeeded      | :succeeded
  failed         | :failed
  killed         | :killed
}

// Bit b is block b % 4 of run b / 4.
type Bits = u8

// How the history shows an attempt, which may finish while it's paged.
pub type Seen =
  | finished(Ending)
  | queued
  | running
  | running_then(Ending)
  | stale_after(Ending)
  | killed_after(State)     // The record of the kill doesn't list any outputs.
  | succeeded_after(State)  // The record of the success leaves out `file`.

pub data Job {
  task: Task,
  name: JobName,
  minute: Small,
  attempt: Small,
  seen: Seen,
  file: FileNumber,
  other_file: FileNumber?,
}

pub type FileKind = tree | hist

pub fn kind_of(file: Int) -> FileKind {
  if file % 2 == 0 { :tree } else { :hist }
}

pub fn file_name(file: Int) -> Text { "f{file}.{kind_of(file)}" }

pub type Stored = available(Bits) | unavailable | unknown
pub data World { jobs: List<Job>, files: [Stored; 6], approved: Bits, allows_unapproved: Bool }

// `skipped` has each skipped file's line, up to the number of any file that it overlaps.
pub data Expected { selected: List<Int>, skipped: Map<Int, Text>, rerun: Bits, has_warning: Bool }

// `listed` has the files to keep, in order.
pub fn World.expected(self, kinds: [FileKind], listed: [Int]) -> Expected {
  if kinds.is_empty() { @expected_by_file(listed) } else { @expected_by_set(kinds, listed) }
}

fn World.expected_by_file(self, listed: [Int]) -> Expected {
  var selected = List<Int>(), skipped = Map<Int, Text>(), covered: Bits = 0
  for files in [listed, [0, 1, 2, 3, 4, 5]] {
    for minute in reverse 0..3 {
      for attempt in reverse 0..3 {
        for file in files {
          since =
            @jobs.filter(job => job.names(file) and (job.minute, job.attempt) >= (minute, attempt))
          if since.is_empty() or selected.has(file) or skipped.has(file) { continue }
          owner = @owner(file, since)
          if @objection(file, owner, covered) is some(why) {
            skipped[file] = skipped_line(file, owner, why)
          } else if @files[file] is :available(contents) {
            selected.push(file)
            covered = covered | contents
          }
        }
      }
    }
  }

  @outcome(selected, skipped, covered)
}

fn World.expected_by_set(self, kinds: [FileKind], listed: [Int]) -> Expected {
  var selected = List<Int>()
  var skipped = Map<Int, Text>()
  var covered: Bits = 0
  var waiting = List<Member>()
  for file in 0..6 {
    naming = @jobs.filter(job => job.names(file))
    latest = naming.map(job => (job.minute, job.attempt)).max() else continue
    owner = @owner(file, naming.filter(job => (job.minute, job.attempt) == latest))
    if not kinds.has(kind_of(file)) {
      skipped[file] = skipped_line(file, owner, "it matches no kind")
    } else if @objection(file, owner, 0) is some(why) {
      skipped[file] = skipped_line(file, owner, why)
    } else if @files[file] is :available(bits) {
      waiting.push(Member { file, owner, bits })
    }
  }

  while next_to_try(waiting, listed) is some(next) {
    set = waiting.filter(member => member.owner.is_same_attempt(next.owner))
    waiting.retain(member => not set.has(member))
    if objection_to_set(set, kinds, covered) is some(why) {
      for member in set {
        skipped[member.file] = skipped_line(member.file, member.owner, why)
      }
    } else {
      for member in set {
        selected.push(member.file)
        covered = covered | member.bits
      }
    }
  }

  @outcome(selected, skipped, covered)
}

// A usable file of some kind.
data Member { file: Int, owner: Job, bits: Bits }

fn next_to_try(waiting: [Member], listed: [Int]) -> Member? {
  kept = waiting.filter(member => listed.has(member.file))
  in_kept_sets = waiting.filter(member => kept.any(one => one.owner.is_same_attempt(member.owner)))
  rivals: [Member] = if kept.is_empty() { waiting } else { in_kept_sets }
  rivals.max_by(one => (one.owner.minute, one.owner.attempt, -one.file))
}

fn objection_to_set(set: [Member], kinds: [FileKind], covered: Bits) -> Text? {
  if kinds.first_where(kind => copies(set, kind).sum() == 0) is some(kind) {
    return "its attempt has no usable {kind} file"
  }

  if kinds.first_where(kind => copies(set, kind).any(count => count > 1)) is some(kind) {
    return "its attempt's {kind} files overlap"
  }

  if kinds.any(kind => copies(set, kind) != copies(set, kinds[0])) {
    return "its attempt's kinds have different blocks"
  }

  if set.any(member => (member.bits & covered) != 0) { "its attempt overlaps f" } else { none }
}

// For each block, how many of the set's files of this kind have it.
fn copies(set: [Member], kind: FileKind) -> List<Int> {
  List.filled_by(8, block => {
    set.count(member => kind_of(member.file) == kind and ((member.bits >> block) & 1) == 1)
  })
}

fn skipped_line(file: Int, owner: Job, why: Str) -> Text {
  "{file_name(file)}\tjob {owner.name}, attempt {owner.attempt}\t{why}"
}

fn World.outcome(self, selected: [Int], skipped: Map<Int, Text>, covered: Bits) -> Expected {
  rerun = @approved & ~covered
  is_waiting = @jobs.any(job => @records_of(job).all(record => record.state is :queued | :running))
  Expected { selected: selected.sorted(), skipped, rerun, has_warning: is_waiting and rerun != 0 }
}

// `newest` has the newest jobs that name the file.
fn World.owner(self, file: Int, newest: [Job]) -> Job {
  doubtful = newest.filter(job => @state_for(file, job) != :succeeded)
  retries = @jobs.filter(job => {
    job.names(file)
      and @state_for(file, job) != :succeeded
      and newest.any(
        one => (one.task, one.name) == (job.task, job.name) and one.attempt < job.attempt
      )
  })

  rivals: [Job] = if not doubtful.is_empty() {
    doubtful
  } else if retries.is_empty() {
    newest
  } else {
    retries
  }

  rivals.max_by(job => {
    (job.attempt, job.minute, job.name.name, Int(@state_for(file, job)), job.task.name)
  }) else panic("a job names it")
}

// Each record of this job's attempt.
fn World.records_of(self, job: Job) -> List<Record> {
  @jobs.filter(other => other.is_same_attempt(job)).flat_map(other => other.records())
}

// How the attempt failed, or else the furthest state in which it names the file.
fn World.state_for(self, file: Int, job: Job) -> State {
  @records_of(job)
      .filter(
        record => record.state is :failed | :killed or (record.outputs else []).has(file_name(file))
      )
      .map(record => record.state)
      .max_by(state => Int(state))
    else panic("the job names it")
}

// True if two different attempts succeeded with the file.
pub fn World.has_two_successes(self, file: Int) -> Bool {
  writers = @jobs.filter(job => job.names(file) and @state_for(file, job) == :succeeded)
  writers.any(job => not job.is_same_attempt(writers[0]))
}

fn World.objection(self, file: Int, owner: Job, covered: Bits) -> Text? {
  state = @state_for(file, owner)
  if state is :queued | :running and @records_of(owner).any(record => record.state == :succeeded) {
    return "its attempt succeeded without listing it"
  }

  if state != :succeeded { return "its attempt's state is {state}" }
  match @files[file] {
    :unknown => "the catalog doesn't know it"
    :unavailable => "the catalog says it's unavailable"
    :available(bits) if (bits & @approved) == 0 => "it has no approved blocks"
    :available(bits) if (bits & ~@approved) != 0 and not @allows_unapproved =>
      "it has unapproved blocks"
    :available(bits) if (bits & covered) != 0 => "it overlaps f"
    :available(_) => none
  }
}

fn Job.names(self, file: Int) -> Bool { @file == file or @other_file == file }

fn Job.is_same_attempt(self, job: Job) -> Bool {
  (@task, @name, @minute, @attempt) == (job.task, job.name, job.minute, job.attempt)
}

// Writes the blocks as JSON with no spaces, in as few ranges as possible.
pub fn ranges(bits: Bits) -> Text {
  var runs = List<Text>()
  for run in 0..2 {
    present = [0, 1, 2, 3].filter(number => ((bits >> (run * 4 + number)) & 1) == 1)
    firsts = present.filter(number => not present.has(number - 1))
    lasts = present.filter(number => not present.has(number + 1))
    pairs = List.filled_by(firsts.size, at => "[{firsts[at]},{lasts[at]}]")
    if not pairs.is_empty() { runs.push("\"{run}\":[{pairs.join(",")}]") }
  }

  "\{{runs.join(",")}}"
}

// A job that succeeds with a tree and a histogram. They have the same blocks, unless `flaw` is 2.
pub data Rival { task: Task, name: JobName, minute: Small, attempt: Small, bits: Bits, flaw: Small }

// A generated World seldom has two complete sets, and this one often does.
pub fn contest(rivals: [Rival; 3]) -> World {
  var world = World {
    jobs: [],
    files: [Stored.unknown; 6],
    approved: 0x7f,
    allows_unapproved: true,
  }

  for at, rival in rivals {
    // The history has them in the opposite order to their first names.
    (file, other_file) = (2 - at, 3 + at)
    world.files[file] = :available(~rival.bits)
    world.files[other_file] = :available(~rival.bits ^ if rival.flaw == 2 { 0x80 } else { 0 })
    world.jobs.push(Job {
      task: rival.task,
      name: rival.name,
      minute: rival.minute / 2,
      attempt: rival.attempt / 2,
      seen: :finished(:succeeded),
      file,
      other_file,
    })
  }

  world
}

// A job that names the first tree and the first histogram. It simply succeeds, unless `flaw` is 2.
pub data Reuse { task: Task, name: JobName, minute: Small, attempt: Small, flaw: Small, seen: Seen }

// A generated World seldom has several attempts with one usable file, and this one always does.
pub fn reuse_of_names(reuses: [Reuse; 4]) -> World {
  var files = [Stored.unknown; 6]
  for file in 0..2 { files[file] = :available(0x0f) }
  jobs = reuses.map(reuse => Job {
    task: reuse.task,
    name: reuse.name,
    minute: reuse.minute,
    attempt: reuse.attempt,
    seen: if reuse.flaw == 2 { reuse.seen } else { :finished(:succeeded) },
    file: 0,
    other_file: 1,
  })

  World { jobs, files, approved: 0xff, allows_unapproved: false }
}

// The same, where the first three attempts are of one job, and the first has the latest time.
pub fn retries_of_a_job(reuses: [Reuse; 4]) -> World {
  var world = reuse_of_names(reuses)
  for at in 0..3 {
    edit job = world.jobs[at]
    job.task = :zpeak
    job.name = :a
    job.seen = if at == 0 { :finished(:succeeded) } else { reuses[at].seen }
  }

  world.jobs[0].minute = 2
  world
}

pub fn World.grid(self) -> Grid {
  var files = Map<Text, Text?>()
  for file, stored in @files {
    match stored {
      :available(contents) => files[file_name(file)] = ranges(contents)
      :unavailable => files[file_name(file)] = none
      :unknown => {}
    }
  }

  var grid = Grid { tasks: Map.of_pairs([("zpeak", []), ("recovery", [])]), files }
  for job in @jobs {
    for record in job.records() { grid.add_record(job.task.name, record) }
  }

  grid
}

fn Job.records(self) -> List<Record> {
  var others = List<Name>()
  if @other_file is some(file) { others.push(file_name(file)) }
  var outputs: List<Name> = [file_name(@file)]
  outputs.extend(others)
  match @seen {
    :queued => [@record(:queued, outputs)]
    :running => [@record(:running, outputs)]
    :finished(ending) => [@record(ending.state, outputs)]
    :running_then(ending) => [@record(:running, outputs), @record(ending.state, outputs)]
    :stale_after(ending) => [@record(ending.state, outputs), @record(:running, outputs)]
    :killed_after(state) => [@record(state, outputs), @record(:killed, none)]
    :succeeded_after(state) => [@record(state, outputs), @record(:succeeded, others)]
  }
}

fn Job.record(self, state: State, outputs: List<Name>?) -> Record {
  fake_grid.record(@name.name, state, outputs, @attempt, @minute)
}
