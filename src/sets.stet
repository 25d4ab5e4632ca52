// An attempt's usable files of every kind are its set, which is selected or skipped whole. That's
// what keeps each kind's list over the same blocks.
import ./blocks { BlockSet }
import ./coverage { Coverage }
import ./kinds { Kind }
import ./outputs { Attempt, Name, Output }
import ./selection { Approval, Reason, Selection, Skipped }

// `first_name` is the name among `files` that sorts first.
data FileSet { attempt: Attempt, first_name: Name, files: List<Output> }

// Takes the sets from newest to oldest, and keeps each complete one that overlaps none kept so far.
pub fn select(outputs: [Output], approval: Approval, kinds: [Kind]) -> Selection {
  require not kinds.is_empty()

  var candidates = List<Output>(), skipped = List<Skipped>()
  for output in outputs {
    if find_fault(output, approval, kinds) is some(reason) {
      skipped.push(Skipped { output, reason })
    } else {
      candidates.push(output)
    }
  }

  var chosen = Chosen { files: [], coverage: Coverage.new() }
  for set in newest_sets_first(candidates) {
    if (find_flaw(set.files, kinds) else chosen.find_obstacle(set.files)) is some(reason) {
      skipped.append(set.files.map(output => Skipped { output, reason }))
    } else {
      chosen.add(set.files, kinds[0])
    }
  }

  rerun = approval.blocks.without(chosen.coverage.blocks())
  Selection { selected: chosen.files, skipped, rerun }
}

// Returns why a file is in no set, or none if it's in its attempt's.
fn find_fault(output: Output, approval: Approval, kinds: [Kind]) -> Reason? {
  if not kinds.any(kind => kind.matches(output.name)) { return :no_kind }
  if selection.assess(output, approval) is :unusable(reason) { reason } else { none }
}

// Ties go by name, so that the order of the history's pages doesn't matter.
fn newest_sets_first(candidates: [Output]) -> List<FileSet> {
  var sets = candidates.group_by(file => file.attempt.id()).map((_, files) => FileSet.of(files))
  sets.sort_by(set => set.first_name[..])
  sets.sort_with((a, b) => a.attempt.recency() > b.attempt.recency())
  sets
}

fn FileSet.of(files: [Output]) -> FileSet {
  first = files.min_by(file => file.name[..]) else panic("a group is never empty")
  FileSet { attempt: first.attempt, first_name: first.name, files }
}

// The files of the sets that are selected so far.
data Chosen { files: List<Output>, coverage: Coverage }

fn Chosen.find_obstacle(self, set: [Output]) -> Reason? {
  winner = try @coverage.find_overlap(blocks_of(set))
  :set_overlaps(@files[winner].name)
}

// Any one kind of a complete set has each of the set's blocks once, so `lead` stands for them all.
fn Chosen.add(edit self, set: [Output], lead: Kind) {
  for file in set {
    if lead.matches(file.name) { @coverage.add(@files.size, file.blocks()) }
    @files.push(file)
  }
}

// Returns why these files aren't a complete set, or none if they are.
fn find_flaw(files: [Output], kinds: [Kind]) -> Reason? {
  for kind in kinds {
    if not files.any(file => kind.matches(file.name)) { return :kind_missing(kind.name) }
  }

  for kind in kinds {
    if has_overlap(kind.files_among(files)) { return :kind_overlaps(kind.name) }
  }

  whole = blocks_of(files)
  for kind in kinds {
    if not blocks_of(kind.files_among(files)).has_all(whole) { return :kinds_differ }
  }

  none
}

fn has_overlap(files: [Output]) -> Bool {
  var coverage = Coverage.new()
  for at, file in files {
    contents = file.blocks()
    if coverage.find_overlap(contents) is not none { return true }
    coverage.add(at, contents)
  }

  false
}

fn blocks_of(files: [Output]) -> BlockSet {
  BlockSet.of(files.flat_map(file => file.blocks().spans))
}
