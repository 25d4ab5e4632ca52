// A slow and obvious version of the whole command, which goes a block at a time and shares no code
// with the real one.
import ./fake_grid { Grid }
import ./history { Record }
import ./outputs { State }

// Few values of each, so that generated jobs often tie, overlap and name the same file.
type Small = Int where 0 <= it <= 2
type FileNumber = Int where 0 <= it <= 5

// Bit b is block b % 4 of run b / 4.
type Bits = u8

pub data Job { minute: Small, attempt: Small, has_failed: Bool, file: FileNumber }
pub type Stored = kept(Bits) | unavailable | unknown
pub data World { jobs: List<Job>, files: [Stored; 6], approved: Bits, allows_unapproved: Bool }

// Returns the file list, and the blocks to run again.
pub fn World.expected(self) -> (Text, Bits) {
  var selected = List<Int>(), covered: Bits = 0
  for minute in reverse 0..3 {
    for attempt in reverse 0..3 {
      for file in 0..6 {
        :kept(contents) = @files[file] else continue
        if not @was_last_written(file, minute, attempt) { continue }
        if (contents & @approved) == 0 or (contents & covered) != 0 { continue }
        if (contents & ~@approved) != 0 and not @allows_unapproved { continue }
        selected.push(file)
        covered = covered | contents
      }
    }
  }

  (selected.sorted().map(file => "f{file}\n").join(""), @approved & ~covered)
}

// True if the newest jobs to name the file were submitted then, and all of them succeeded.
fn World.was_last_written(self, file: Int, minute: Int, attempt: Int) -> Bool {
  since = @jobs.filter(job => job.file == file and (job.minute, job.attempt) >= (minute, attempt))
  not since.is_empty()
    and since.all(job => job.minute == minute and job.attempt == attempt and not job.has_failed)
}

// Writes the blocks as JSON with no spaces, in as few ranges as possible.
pub fn ranges(bits: Bits) -> Text {
  var runs = List<Text>()
  for run in 0..2 {
    present = [0, 1, 2, 3].filter(number => ((bits >> (run * 4 + number)) & 1) == 1)
    firsts = present.filter(number => not present.has(number - 1))
    lasts = present.filter(number => not present.has(number + 1))
    pairs = List.filled_by(firsts.size, at => "[{firsts[at]},{lasts[at]}]")
    if not pairs.is_empty() { runs.push("\"{run}\":[{pairs.join(",")}]") }
  }

  "\{{runs.join(",")}}"
}

pub fn World.grid(self) -> Grid {
  var files = Map<Text, Text?>()
  for file, stored in @files {
    match stored {
      :kept(contents) => files["f{file}"] = ranges(contents)
      :unavailable => files["f{file}"] = none
      :unknown => {}
    }
  }

  records = @jobs.map(job => Record {
    job: "job",
    attempt: job.attempt,
    submitted: Moment.epoch() + 1m * job.minute,
    state: if job.has_failed { State.failed } else { State.succeeded },
    outputs: ["f{job.file}"],
  })

  Grid { tasks: Map.of_pairs([("zpeak", records)]), files }
}
