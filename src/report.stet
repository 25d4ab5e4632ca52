// Writes a selection out as text.
import ./block_lists
import ./blocks { BlockSet }
import ./selection { Selection, Skipped }

pub data Report { file_list: Text, rerun_list: Text, skipped_list: Text }

pub fn of(selection: Selection) -> Report {
  Report {
    file_list: sorted_lines(selection.selected.map(file => file.name)),
    rerun_list: block_lists.format(selection.rerun),
    skipped_list: sorted_lines(selection.skipped.map(skipped => skipped_line(skipped))),
  }
}

fn sorted_lines(lines: [Text]) -> Text { lines.sorted().map(line => "{line}\n").join("") }

fn skipped_line(skipped: Skipped) -> Text {
  attempt = skipped.output.attempt
  why = match skipped.reason {
    :job_not_successful => "its attempt's state is {attempt.state}"
    :not_in_catalog => "the catalog doesn't know it"
    :unavailable => "the catalog says it's unavailable"
    :no_approved_blocks => "it has no approved blocks"
    :unapproved_blocks => "it has unapproved blocks"
    :overlaps(other) => "it overlaps {other}"
  }

  "{skipped.output.name}\tjob {attempt.job}, attempt {attempt.number}\t{why}"
}

pub fn summary(selection: Selection, approved: BlockSet) -> Text {
  selected = selection.selected.size
  (total, rerun) = (approved.count(), selection.rerun.count())
  """
    Files: {selected + selection.skipped.size} named by jobs, {selected} selected
    Blocks: {total} approved, {total - rerun} covered, {rerun} to run again
    """
}
