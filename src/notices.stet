// What's printed once the lists are saved. None of it can fail, since the exit code has to say that
// they were.
import io
import ./attempts { Attempts, Entry }
import ./blocks { BlockSet }
import ./kinds { Kind }
import ./report
import ./selection { Selection }

pub fn print_summary(chosen: Selection, approved: BlockSet, kinds: [Kind], keep: Set<Text>?) {
  io.write_stdout("{report.summary(chosen, approved, kinds, keep)}\n") catch e {
    Log.line("collisions: saved the lists, but can't print the summary: {e}")
  }
}

pub fn warn_of_unmatched_kinds(kinds: [Kind], entries: [Entry]) {
  for kind in kinds {
    if not entries.any(entry => entry.outputs.any(name => kind.matches(name))) {
      Log.line("collisions: the kind {kind.name} matches no file")
    }
  }
}

pub fn warn_of_unfinished_jobs(rerun: BlockSet, attempts: Attempts) {
  if not rerun.is_empty() and attempts.is_any_unfinished() {
    Log.line("collisions: some jobs haven't finished, so the rerun list may have their blocks too")
  }
}
