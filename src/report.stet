// Writes a selection out as text.
import ./block_lists
import ./blocks { BlockSet }
import ./kinds { Kind, KindName }
import ./outputs { Output }
import ./selection { Selection, Skipped }

// `kind` is none for the one list of a run without kinds.
pub data FileList { kind: KindName?, text: Text }

pub data Report { file_lists: List<FileList>, rerun_list: Text, skipped_list: Text }

pub fn of(selection: Selection, kinds: [Kind] = []) -> Report {
  // Each kind has a list of just its selected files. Without kinds, one list has them all.
  claim result.file_lists.size == max(kinds.size, 1)
  claim every at, list in result.file_lists {
    if kinds.get(at) is some(kind) {
      list.kind == kind.name
        and names_just(list.text, selection.selected.filter(file => kind.matches(file.name)))
    } else {
      list.kind is none and names_just(list.text, selection.selected)
    }
  }

  claim block_lists.is_written_as(selection.rerun, result.rerun_list)
  claim has_lines(result.skipped_list, selection.skipped.map(skipped => skipped_line(skipped)))

  Report {
    file_lists: if kinds.is_empty() {
      [FileList { kind: none, text: name_lines(selection.selected) }]
    } else {
      kinds.map(kind => FileList {
        kind: kind.name,
        text: name_lines(kind.files_among(selection.selected)),
      })
    },
    rerun_list: block_lists.format(selection.rerun),
    skipped_list: sorted_lines(selection.skipped.map(skipped => skipped_line(skipped))),
  }
}

fn name_lines(files: [Output]) -> Text {
  claim names_just(result, files)

  prove every file in files { not file.name.has('\n') } by { outputs.name_is_one_field(file.name) }

  sorted_lines(files.map(file => file.name))
}

pub spec fn names_just(text: [u8], files: [Output]) -> Bool {
  has_lines(text, files.map(file => file.name))
}

// True if splitting the text at its line breaks gives just these lines, in some order, and the last
// line is ended too.
pub spec fn has_lines(text: [u8], lines: [Text]) -> Bool {
  parts = text.parts('\n')
  parts.last() == "" and is_permutation(parts[..parts.size - 1], lines.map(line => line.bytes))
}

fn sorted_lines(lines: [Text]) -> Text {
  proved require every line in lines { not line.has('\n') }
  claim has_lines(result, lines)

  in_order = lines.sorted()
  proof ended_lines_split(in_order)
  var text = ""
  for at, line in in_order {
    invariant text == in_order[..at].flat_map(done => done.bytes + ['\n'])

    text.add("{line}\n")
  }

  proof permutation_map(in_order, lines, line => line.bytes)
  text
}

proof fn ended_lines_split(lines: [Text]) {
  require every line in lines { not line.has('\n') }
  claim lines.flat_map(line => line.bytes + ['\n']).parts('\n')
    == lines.map(line => line.bytes) + [""]

  if lines.size > 0 {
    ended_lines_split(lines[1..])
    parts_join(lines[0], '\n', lines[1..].flat_map(line => line.bytes + ['\n']))
  }
}

fn skipped_line(skipped: Skipped) -> Text {
  claim result.starts_with("{skipped.output.name}\t") and not result.has('\n')

  proof outputs.name_is_one_field(skipped.output.name)
  proof outputs.name_is_one_field(skipped.output.attempt.job)
  if skipped.reason is :overlaps(other) | :set_overlaps(other) {
    proof outputs.name_is_one_field(other)
  }

  attempt = skipped.output.attempt
  "{skipped.output.name}\tjob {attempt.job}, attempt {attempt.number}\t{why(skipped)}"
}

pub fn why(skipped: Skipped) -> Text {
  match skipped.reason {
    :job_not_successful => "its attempt's state is {skipped.output.attempt.state}"
    :left_out => "its attempt succeeded without listing it"
    :not_in_catalog => "the catalog doesn't know it"
    :unavailable => "the catalog says it's unavailable"
    :no_approved_blocks => "it has no approved blocks"
    :unapproved_blocks => "it has unapproved blocks"
    :overlaps(other) => "it overlaps {other}"
    :no_kind => "it matches no kind"
    :kind_missing(kind) => "its attempt has no usable {kind} file"
    :kind_overlaps(kind) => "its attempt's {kind} files overlap"
    :kinds_differ => "its attempt's kinds have different blocks"
    :set_overlaps(other) => "its attempt overlaps {other}"
  }
}

// `keep` is none if no list of files to keep was given, not even an empty one.
pub fn summary(
  selection: Selection,
  approved: BlockSet,
  kinds: [Kind] = [],
  keep: Set<Text>? = none,
) -> Text {
  selected = selection.selected.size
  (total, rerun) = (approved.count(), selection.rerun.count())
  var text = """
    Files: {selected + selection.skipped.size} named by jobs, {selected} selected
    Blocks: {total} approved, {total - rerun} covered, {rerun} to run again
    """
  for kind in kinds {
    count = selection.selected.count(file => kind.matches(file.name))
    text.add("\nKind {kind.name}: {count} selected")
  }

  if keep is some(listed) {
    count = selection.selected.count(file => listed.has(file.name))
    text.add("\nKept: {listed.size} listed, {count} selected")
  }

  text
}
