// Chooses outputs that don't overlap, and works out which approved blocks are left to run again.
import ./blocks { Block, BlockSet }
import ./coverage { Coverage }
import ./kinds { KindName }
import ./outputs { Name, Output }

pub data Approval {
  blocks: BlockSet,
  allows_others: Bool = false,  // whether a selected file may have unapproved blocks too
}

// Why a file wasn't selected.
pub type Reason =
  | job_not_successful
  | left_out
  | not_in_catalog
  | unavailable
  | no_approved_blocks
  | unapproved_blocks
  | overlaps(Name)
  // The rest are only given when there are kinds.
  | no_kind
  | kind_missing(KindName)
  | kind_overlaps(KindName)
  | kinds_differ
  | set_overlaps(Name)

pub data Skipped { output: Output, reason: Reason }

pub data Selection { selected: List<Output>, skipped: List<Skipped>, rerun: BlockSet }

// Takes the outputs that `keep` names and then the rest, each from newest to oldest, and selects
// each usable one that overlaps none selected so far.
pub fn select(outputs: [Output], approval: Approval, keep: Set<Text> = Set()) -> Selection {
  // No block is in two selected files.
  claim are_disjoint(result.selected)

  // An approved block is covered or is to be run again, and never both. No other block is rerun.
  claim every block: Block {
    result.rerun.has(block)
      == (approval.blocks.has(block) and not is_covered(result.selected, block))
  }

  // Each selected file is one of the outputs, and is fit to use.
  claim every file in result.selected { outputs.has(file) and is_usable(file, approval) }

  // A usable file only gives way to one that overlaps it and ranks at least as high.
  claim every output in outputs {
    if is_usable(output, approval) { is_represented(output, result.selected, keep) }
  }

  // Only another listed file can push out a listed one that's usable.
  claim every output in outputs {
    if keep.has(output.name) and is_usable(output, approval) {
      result.selected.has(output) or any file in result.selected {
        file != output and keep.has(file.name) and share_a_block(file, output)
      }
    }
  }

  // Each output is selected or skipped, once, and nothing else is.
  claim is_permutation(result.selected + skipped_outputs(result.skipped), outputs)

  // The reason that's given for skipping a file is true.
  claim every skip in result.skipped { is_true(skip, result.selected, approval, keep) }

  // A file that a success left out is skipped for that, whatever the catalog says.
  claim every skip in result.skipped {
    if is_unusable_for(:left_out, skip.output, approval) { skip.reason is :left_out }
  }

  var selected = List<Output>(), skipped = List<Skipped>(), coverage = Coverage.new()
  candidates = by_rank(outputs, keep)
  for at, output in candidates {
    // The coverage has just the selected files' blocks, and knows which file has each.
    invariant every block: Block { coverage.has(block) == is_covered(selected, block) }
    invariant every file: Size {
      every block: Block {
        if coverage.gives(file, block) { file < selected.size and selected[file].has(block) }
      }
    }

    // Whichever file is in a later output's way ranks at least as high as that output.
    invariant every file in selected {
      every later in candidates[at..] { ranks_as_high(file, later, keep) }
    }

    // Each usable output so far was selected, or gave way to a file that was.
    invariant every done in candidates[..at] {
      if is_usable(done, approval) { is_represented(done, selected, keep) }
    }

    invariant is_permutation(selected + skipped_outputs(skipped), candidates[..at])

    // A selected file stays selected, so a reason that names it stays true.
    invariant every skip in skipped { is_true(skip, selected, approval, keep) }

    match assess(output, approval) {
      :unusable(reason) => skipped.push(Skipped { output, reason })
      :usable(contents) => if coverage.find_overlap(contents) is some(winner) {
        skipped.push(Skipped { output, reason: :overlaps(selected[winner].name) })
      } else {
        coverage.add(selected.size, contents)
        selected.push(output)
      }
    }
  }

  Selection { selected, skipped, rerun: approval.blocks.without(coverage.blocks()) }
}

// Keeping just the files that were selected selects the same ones again.
pub proof fn keeping_selects_the_same(
  outputs: [Output],
  approval: Approval,
  keep: Set<Text>,
  saved: Set<Text>,
) {
  require outputs.all_distinct(output => output.name)
  claim if select(outputs, approval, keep) returns first
      and select(outputs, approval, saved) returns second
      and are_names_of(saved, first.selected) {
    every file: Output { second.selected.has(file) == first.selected.has(file) }
  }

  if select(outputs, approval, keep) returns first
      and select(outputs, approval, saved) returns second
      and are_names_of(saved, first.selected) {
    names_pick_out(saved, first.selected, outputs)
    overlapping_are_one(first.selected)
    overlapping_are_one(second.selected)
    prove every file in first.selected { second.selected.has(file) }
    prove every file in second.selected { is_represented(file, first.selected, keep) }
    prove every file in second.selected { first.selected.has(file) }
  }
}

proof fn overlapping_are_one(files: [Output]) {
  require are_disjoint(files)
  claim every a in files {
    every b in files {
      if share_a_block(a, b) { a == b }
    }
  }
}

pub proof fn names_pick_out(names: Set<Text>, files: [Output], outputs: [Output]) {
  require outputs.all_distinct(output => output.name) and are_names_of(names, files)
  require every file in files { outputs.has(file) }
  claim every output in outputs { names.has(output.name) == files.has(output) }
}

// Ties go by name, so that the order of the history's pages doesn't matter.
fn by_rank(outputs: [Output], keep: Set<Text>) -> List<Output> {
  claim is_permutation(result, outputs)
  claim every i in 0..result.size {
    every j in i..result.size { ranks_as_high(result[i], result[j], keep) }
  }

  var in_order = outputs.sorted_by(output => output.name[..])
  in_order.sort_with((a, b) => {
    (keep.has(a.name), a.attempt.recency()) > (keep.has(b.name), b.attempt.recency())
  })

  in_order
}

pub type Assessment = usable(BlockSet) | unusable(Reason)

// Decides whether a file could be selected, if no other file were in its way.
pub fn assess(output: Output, approval: Approval) -> Assessment {
  claim (result is :usable(_)) == is_usable(output, approval)
  claim if result is :usable(contents) { output.listing == :available(contents) }
  claim if result is :unusable(reason) { is_unusable_for(reason, output, approval) }

  if output.attempt.state != :succeeded { return :unusable(:job_not_successful) }
  if output.was_left_out { return :unusable(:left_out) }
  match output.listing {
    :unknown => :unusable(:not_in_catalog)
    :unavailable => :unusable(:unavailable)
    :available(contents) => {
      if not approval.blocks.has_any(contents) { return :unusable(:no_approved_blocks) }
      if approval.allows_others or approval.blocks.has_all(contents) { return :usable(contents) }
      :unusable(:unapproved_blocks)
    }
  }
}

// ## The terms of the claims

pub spec fn is_usable(output: Output, approval: Approval) -> Bool {
  output.attempt.state == :succeeded
    and not output.was_left_out
    and output.listing is :available(_)
    and (any block: Block { output.has(block) and approval.blocks.has(block) })
    and (approval.allows_others or every block: Block {
      if output.has(block) { approval.blocks.has(block) }
    })
}

pub spec fn share_a_block(a: Output, b: Output) -> Bool {
  any block: Block { a.has(block) and b.has(block) }
}

spec fn are_disjoint(files: [Output]) -> Bool {
  every i in 0..files.size {
    every j in 0..i { not share_a_block(files[i], files[j]) }
  }
}

pub spec fn is_covered(files: [Output], block: Block) -> Bool {
  any file in files { file.has(block) }
}

pub spec fn is_at_least_as_new(a: Output, b: Output) -> Bool {
  a.attempt.is_at_least_as_new(b.attempt)
}

// A listed file ranks above one that isn't, and otherwise the newer one does.
spec fn ranks_as_high(a: Output, b: Output, keep: Set<Text>) -> Bool {
  if keep.has(a.name) == keep.has(b.name) { is_at_least_as_new(a, b) } else { keep.has(a.name) }
}

// True if the output is among the files, or gave way to one of them.
pub spec fn is_represented(output: Output, files: [Output], keep: Set<Text>) -> Bool {
  any file in files {
    share_a_block(file, output) and ranks_as_high(file, output, keep)
  }
}

pub spec fn are_names_of(names: Set<Text>, files: [Output]) -> Bool {
  every name: Text {
    names.has(name) == any file in files { file.name == name }
  }
}

pub spec fn skipped_outputs(skipped: [Skipped]) -> [Output] { skipped.map(skip => skip.output) }

spec fn is_true(skip: Skipped, selected: [Output], approval: Approval, keep: Set<Text>) -> Bool {
  if skip.reason is :overlaps(name) {
    is_usable(skip.output, approval) and any file in selected {
      file.name == name
        and share_a_block(file, skip.output)
        and ranks_as_high(file, skip.output, keep)
    }
  } else {
    is_unusable_for(skip.reason, skip.output, approval)
  }
}

pub spec fn is_unusable_for(reason: Reason, output: Output, approval: Approval) -> Bool {
  match reason {
    :job_not_successful => output.attempt.state != :succeeded
    :left_out => output.attempt.state == :succeeded and output.was_left_out
    :not_in_catalog => output.listing is :unknown
    :unavailable => output.listing is :unavailable
    :no_approved_blocks => output.listing is :available(_)
      and every block: Block { not (output.has(block) and approval.blocks.has(block)) }
    :unapproved_blocks => not approval.allows_others
      and any block: Block { output.has(block) and not approval.blocks.has(block) }
    :overlaps(_) => false
    :no_kind | :kind_missing(_) | :kind_overlaps(_) | :kinds_differ | :set_overlaps(_) => false
  }
}
