// An attempt's usable files of every kind are its set, which is selected or skipped whole. That's
// what keeps each kind's list over the same blocks.
import ./blocks { BlockSet }
import ./coverage { Coverage }
import ./kinds { Kind }
import ./outputs { Output }
import ./selection { Reason }

// Returns why these files aren't a complete set, or none if they are.
fn find_flaw(files: [Output], kinds: [Kind]) -> Reason? {
  for kind in kinds {
    if not files.any(file => kind.matches(file.name)) { return :kind_missing(kind.name) }
  }

  for kind in kinds {
    if has_overlap(kind.files_among(files)) { return :kind_overlaps(kind.name) }
  }

  whole = blocks_of(files)
  for kind in kinds {
    if not blocks_of(kind.files_among(files)).has_all(whole) { return :kinds_differ }
  }

  none
}

fn has_overlap(files: [Output]) -> Bool {
  var coverage = Coverage.new()
  for at, file in files {
    contents = file.blocks()
    if coverage.find_overlap(contents) is not none { return true }
    coverage.add(at, contents)
  }

  false
}

fn blocks_of(files: [Output]) -> BlockSet {
  BlockSet.of(files.flat_map(file => file.blocks().spans))
}
