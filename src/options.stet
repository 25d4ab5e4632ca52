// The command line. The comments on `Options` are the text of --help.
import cli
import ./history

// Selects job outputs that cover the approved blocks once each, and lists the blocks to run again.
// Set JOBS_URL and CATALOG_URL to the addresses of the job history and the file catalog, and
// JOBS_TOKEN and CATALOG_TOKEN to their bearer tokens if they need any.
pub data Options {
  approved: cli.File,        // the blocks approved for analysis, as JSON ranges
  out: cli.File,             // the folder for the file lists, rerun.json and skipped.txt
  allow_unapproved: Bool,    // also use files that mix approved and unapproved blocks
  kinds: List<cli.AnyText>,  // list these files in files-NAME.txt, where * is any characters
  keep: List<cli.File>,      // prefer the files named here, one to a line, to newer ones
  tasks: Tasks,
}

pub type Tasks = List<Task> where it.size > 0
pub type Task = Text where history.can_ask_for(it), "isn't a task's name"

Options is cli.Cli {
  approved as "--approved FILE",
  out as "--out FOLDER",
  kinds as "--kind NAME=PATTERN",
  keep as "--keep FILE",
  tasks as "TASK"
}

pub fn read() -> Options {
  cli.read<Options>("collisions", reject_repeats: true) catch e {
    // The parser stops at the first repeat, but one of --approved is named ahead of one of --out.
    if e.reason is :repeated and count_uses("--approved") > 1 {
      fail cli.invalid("collisions", "--approved was given twice")
    }

    fail e
  }
}

// Only --kind takes a separate value that may look like an option.
fn count_uses(option: Str) -> Int {
  var count = 0, is_value = false
  for word in Env.args() {
    if not is_value and word == "--" { break }
    if not is_value and word.cut('=').0 == option { count += 1 }
    is_value = not is_value and word == "--kind"
  }

  count
}
