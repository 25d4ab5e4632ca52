// An attempt's usable files of every kind are its set, which is selected or skipped whole. That's
// what keeps each kind's list over the same blocks.
part proofs/sets, proofs/kept_sets

import ./attempts { are_one_attempt }
import ./blocks { Block, BlockSet, Span, covers }
import ./coverage { Coverage }
import ./kinds { Kind }
import ./outputs { Attempt, AttemptId, Name, Output }
import ./selection { Approval, Reason, Selection, Skipped, is_covered, share_a_block }

data FileSet {
  attempt: Attempt,
  is_listed: Bool,   // whether any of the files is one to keep
  first_name: Name,  // the name among the files that sorts first
  files: List<Output>,
}

// Takes the sets that have a file that `keep` names and then the rest, each from newest to oldest,
// and selects each complete one that overlaps none selected so far.
pub fn select(
  outputs: [Output],
  approval: Approval,
  kinds: [Kind],
  keep: Set<Text> = Set(),
) -> Selection {
  require not kinds.is_empty()

  spec eligible = outputs.filter(output => is_eligible(output, approval, kinds))
  spec listed = listed_among(eligible, keep)

  // No block is in two selected files of one kind.
  claim every kind in kinds { is_disjoint(kind, result.selected) }

  // Every kind has the same blocks, and takes each from the same attempt.
  claim kinds_agree(result.selected, kinds) and has_one_source_per_block(result.selected)

  // An approved block is in every kind's files or is to be run again, and never both. No other
  // block is rerun.
  claim every kind in kinds {
    every block: Block {
      result.rerun.has(block)
        == (approval.blocks.has(block) and not kind_covers(kind, result.selected, block))
    }
  }

  // Each selected file is usable and of some kind. Its set is complete, and is selected whole.
  claim every file in result.selected {
    eligible.has(file) and is_taken_whole(set_of(file, eligible), result.selected, kinds)
  }

  // A complete set only gives way to one that overlaps it and ranks at least as high.
  claim every file in eligible {
    is_settled(set_of(file, eligible), result.selected, kinds, listed)
  }

  // Only an attempt with a listed file of its own can push out a listed file of a complete set.
  claim every file in eligible {
    if keep.has(file.name) and is_complete(set_of(file, eligible), kinds) {
      result.selected.has(file) or has_listed_rival(file, result.selected, eligible, keep)
    }
  }

  // Each output is selected or skipped, once, and nothing else is.
  claim is_permutation(result.selected + selection.skipped_outputs(result.skipped), outputs)

  // The reason that's given for skipping a file is true.
  claim every skip in result.skipped {
    if is_eligible(skip.output, approval, kinds) {
      is_true_of_set(skip.reason, set_of(skip.output, eligible), result.selected, kinds, listed)
    } else {
      is_true_of_file(skip.reason, skip.output, approval, kinds)
    }
  }

  (candidates, unfit) = screen(outputs, approval, kinds)
  (chosen, passed_over) = choose(candidates, kinds, keep)
  proof each_is_accounted_for(chosen.files, passed_over, candidates)
  prove every file in eligible {
    if keep.has(file.name) and is_complete(set_of(file, eligible), kinds) {
      chosen.files.has(file) or has_listed_rival(file, chosen.files, eligible, keep)
    }
  } by {
    if keep.has(file.name) and is_complete(set_of(file, eligible), kinds) {
      only_listed_sets_displace(file, chosen.files, eligible, kinds, keep)
    }
  }

  rerun = approval.blocks.without(chosen.coverage.blocks())
  Selection { selected: chosen.files, skipped: unfit + passed_over, rerun }
}

// Keeping just the files that were selected selects the same ones again.
pub proof fn keeping_selects_the_same(
  outputs: [Output],
  approval: Approval,
  kinds: [Kind],
  keep: Set<Text>,
  saved: Set<Text>,
) {
  require not kinds.is_empty() and outputs.all_distinct(output => output.name)
  claim if select(outputs, approval, kinds, keep) returns first
      and select(outputs, approval, kinds, saved) returns second
      and selection.are_names_of(saved, first.selected) {
    every file: Output { second.selected.has(file) == first.selected.has(file) }
  }

  if select(outputs, approval, kinds, keep) returns first
      and select(outputs, approval, kinds, saved) returns second
      and selection.are_names_of(saved, first.selected) {
    spec eligible = outputs.filter(output => is_eligible(output, approval, kinds))
    selection.names_pick_out(saved, first.selected, outputs)
    prove are_whole_sets(first.selected, eligible, kinds)
    prove are_whole_sets(second.selected, eligible, kinds)
    prove every file in first.selected { second.selected.has(file) } by {
      saved_file_stays(file, first.selected, second.selected, eligible, kinds, saved)
    }

    prove every file in second.selected { first.selected.has(file) } by {
      no_file_joins(
        file,
        first.selected,
        second.selected,
        eligible,
        kinds,
        listed_among(eligible, keep),
      )
    }
  }
}

// Separates the files that are in sets from those that are unusable or of no kind.
fn screen(outputs: [Output], approval: Approval, kinds: [Kind]) -> (List<Output>, List<Skipped>) {
  claim result.0 == outputs.filter(output => is_eligible(output, approval, kinds))
  claim is_permutation(result.0 + selection.skipped_outputs(result.1), outputs)
  claim every skip in result.1 {
    not is_eligible(skip.output, approval, kinds)
      and is_true_of_file(skip.reason, skip.output, approval, kinds)
  }

  var candidates = List<Output>(), skipped = List<Skipped>()
  for at, output in outputs {
    invariant is_permutation(candidates + selection.skipped_outputs(skipped), outputs[..at])

    if find_fault(output, approval, kinds) is some(reason) {
      skipped.push(Skipped { output, reason })
    } else {
      candidates.push(output)
    }
  }

  (candidates, skipped)
}

// Returns why a file is in no set, or none if it's in its attempt's.
fn find_fault(output: Output, approval: Approval, kinds: [Kind]) -> Reason? {
  claim (result is none) == is_eligible(output, approval, kinds)
  claim if result is some(reason) { is_true_of_file(reason, output, approval, kinds) }

  if not kinds.any(kind => kind.matches(output.name)) { return :no_kind }
  if selection.assess(output, approval) is :unusable(reason) { reason } else { none }
}

fn choose(candidates: [Output], kinds: [Kind], keep: Set<Text>) -> (Chosen, List<Skipped>) {
  require not kinds.is_empty()

  spec listed = listed_among(candidates, keep)

  claim every kind in kinds { is_disjoint(kind, result.0.files) }
  claim kinds_agree(result.0.files, kinds) and has_one_source_per_block(result.0.files)
  claim every file in result.0.files {
    is_taken_whole(set_of(file, candidates), result.0.files, kinds)
  }

  claim every file in candidates {
    is_settled(set_of(file, candidates), result.0.files, kinds, listed)
  }

  claim is_permutation(result.0.files + selection.skipped_outputs(result.1), candidates)
  claim every skip in result.1 {
    is_true_of_set(skip.reason, set_of(skip.output, candidates), result.0.files, kinds, listed)
  }

  var chosen = Chosen { files: [], coverage: Coverage.new() }, skipped = List<Skipped>()
  sets = sets_by_rank(candidates, keep)
  for at, set in sets {
    // Each of these holds within a complete set, and no two selected sets share a block.
    invariant every kind in kinds { is_disjoint(kind, chosen.files) }
    invariant kinds_agree(chosen.files, kinds)
    invariant has_one_source_per_block(chosen.files)

    // Whichever file is in a later set's way ranks at least as high as that set.
    invariant every file in chosen.files {
      every later in sets[at..] { ranks_as_high(file.attempt, later.attempt, listed) }
    }

    invariant is_permutation(
      chosen.files + selection.skipped_outputs(skipped),
      all_files(sets[..at]),
    )
    invariant every skip in skipped {
      is_true_of_set(skip.reason, set_of(skip.output, candidates), chosen.files, kinds, listed)
    }

    spec passed_over = selection.skipped_outputs(skipped)
    if (find_flaw(set.files, kinds) else chosen.find_obstacle(set.files)) is some(reason) {
      prove every file in chosen.files {
        every member in set.files { ranks_as_high(file.attempt, member.attempt, listed) }
      }

      prove is_true_of_set(reason, set.files, chosen.files, kinds, listed) by {
        reason_is_true(reason, set.files, chosen.files, kinds, listed)
      }

      skipped.append(set.files.map(output => Skipped { output, reason }))
      prove selection.skipped_outputs(skipped) == passed_over + set.files
    } else {
      prove is_complete(set.files, kinds)
      spec earlier = chosen.files
      chosen.add(set.files, kinds[0])
      proof stays_whole(earlier, set, candidates, kinds)
    }
  }

  proof each_is_accounted_for(chosen.files, skipped, candidates)
  prove every skip in skipped {
    is_settled(set_of(skip.output, candidates), chosen.files, kinds, listed)
  } by {
    true_reason_settles(skip.reason, set_of(skip.output, candidates), chosen.files, kinds, listed)
  }

  (chosen, skipped)
}

// Ties go by name, so that the order of the history's pages doesn't matter.
fn sets_by_rank(candidates: [Output], keep: Set<Text>) -> List<FileSet> {
  claim is_permutation(all_files(result), candidates)
  claim every set in result { is_one_set(set, candidates) }
  claim every i in 0..result.size {
    every j in i..result.size {
      ranks_as_high(result[i].attempt, result[j].attempt, listed_among(candidates, keep))
    }
  }

  var sets = by_attempt(candidates, keep)
  spec unsorted = sets
  sets.sort_by(set => set.first_name[..])
  sets.sort_with((a, b) => (a.is_listed, a.attempt.recency()) > (b.is_listed, b.attempt.recency()))
  proof sorting_keeps_files(unsorted, sets)
  sets
}

fn by_attempt(candidates: [Output], keep: Set<Text>) -> List<FileSet> {
  claim is_permutation(all_files(result), candidates)
  claim every set in result { is_one_set(set, candidates) }
  claim every set in result {
    set.is_listed == is_listed(set.attempt, listed_among(candidates, keep))
  }

  groups = candidates.group_by(file => file.attempt.id())
  sets = groups.map((_, files) => FileSet.of(files, keep))
  prove every wanted: Output {
    all_files(sets).count_of(wanted) == candidates.count_of(wanted)
  } by {
    grouping_keeps_file(candidates, groups, sets, wanted)
  }

  sets
}

fn FileSet.of(files: [Output], keep: Set<Text>) -> FileSet {
  claim result.files == files and any file in files { file.attempt == result.attempt }
  claim result.is_listed == any file in files { keep.has(file.name) }

  first = files.min_by(file => file.name[..]) else panic("a group is never empty")
  FileSet {
    attempt: first.attempt,
    is_listed: files.any(file => keep.has(file.name)),
    first_name: first.name,
    files,
  }
}

// The files of the sets that are selected so far.
type Chosen { files: List<Output>, coverage: Coverage }
  // The coverage has just the files' blocks, and knows a file that has each.
  claim every block: Block { @coverage.has(block) == is_covered(@files, block) }
  claim every file: Size {
    every block: Block {
      if @coverage.gives(file, block) { file < @files.size and @files[file].has(block) }
    }
  }

fn Chosen.find_obstacle(self, set: [Output]) -> Reason? {
  claim if result is some(reason) {
    any file in @files {
      reason == :set_overlaps(file.name) and any member in set { share_a_block(file, member) }
    }
  } else {
    every block: Block { not (is_covered(set, block) and is_covered(@files, block)) }
  }

  winner = try @coverage.find_overlap(blocks_of(set))
  :set_overlaps(@files[winner].name)
}

// Any one kind of a complete set has each of the set's blocks once, so `lead` stands for them all.
fn Chosen.add(edit self, set: [Output], lead: Kind) {
  proved require is_disjoint(lead, set)
  proved require every block: Block {
    if is_covered(set, block) {
      kind_covers(lead, set, block) and not is_covered(@files, block)
    }
  }

  claim @files == old @files + set

  for at, file in set {
    invariant every block: Block {
      @coverage.has(block) == (is_covered(old @files, block) or kind_covers(lead, set[..at], block))
    }

    if lead.matches(file.name) { @coverage.add(@files.size, file.blocks()) }
    @files.push(file)
  }
}

// Returns why these files aren't a complete set, or none if they are.
fn find_flaw(files: [Output], kinds: [Kind]) -> Reason? {
  claim (result is none) == is_complete(files, kinds)
  claim if result is some(reason) { is_first_flaw(reason, files, kinds) }

  for kind in kinds {
    if not files.any(file => kind.matches(file.name)) { return :kind_missing(kind.name) }
  }

  for kind in kinds {
    if has_overlap(kind, files) { return :kind_overlaps(kind.name) }
  }

  whole = blocks_of(files)
  for kind in kinds {
    if not blocks_of(kind.files_among(files)).has_all(whole) { return :kinds_differ }
  }

  none
}

fn has_overlap(kind: Kind, files: [Output]) -> Bool {
  claim result == not is_disjoint(kind, files)

  var coverage = Coverage.new()
  for at, file in files {
    invariant is_disjoint(kind, files[..at])
    invariant every block: Block { coverage.has(block) == kind_covers(kind, files[..at], block) }

    if not kind.matches(file.name) { continue }
    contents = file.blocks()
    if coverage.find_overlap(contents) is not none { return true }
    coverage.add(at, contents)
  }

  false
}

fn blocks_of(files: [Output]) -> BlockSet {
  claim every block: Block { result.has(block) == is_covered(files, block) }

  var spans = List<Span>()
  for at, file in files {
    invariant every block: Block { covers(spans, block) == is_covered(files[..at], block) }

    spans.extend(file.blocks().spans)
  }

  BlockSet.of(spans)
}

// ## The terms of the claims

pub spec fn has_a_kind(file: Output, kinds: [Kind]) -> Bool {
  any kind in kinds { kind.matches(file.name) }
}

spec fn is_eligible(file: Output, approval: Approval, kinds: [Kind]) -> Bool {
  has_a_kind(file, kinds) and selection.is_usable(file, approval)
}

spec fn set_of(file: Output, eligible: [Output]) -> [Output] {
  eligible.filter(other => are_one_attempt(other.attempt, file.attempt))
}

spec fn is_present(kind: Kind, files: [Output]) -> Bool {
  any file in files { kind.matches(file.name) }
}

spec fn kind_covers(kind: Kind, files: [Output], block: Block) -> Bool {
  any file in files { kind.matches(file.name) and file.has(block) }
}

spec fn is_disjoint(kind: Kind, files: [Output]) -> Bool {
  every i in 0..files.size {
    every j in 0..i {
      not (kind.matches(files[i].name)
        and kind.matches(files[j].name)
        and share_a_block(files[i], files[j]))
    }
  }
}

// True if a block that any of the files has is in a file of each kind.
spec fn kinds_agree(files: [Output], kinds: [Kind]) -> Bool {
  every kind in kinds {
    every block: Block {
      if is_covered(files, block) { kind_covers(kind, files, block) }
    }
  }
}

spec fn has_one_source_per_block(files: [Output]) -> Bool {
  every a in files {
    every b in files {
      if share_a_block(a, b) { are_one_attempt(a.attempt, b.attempt) }
    }
  }
}

spec fn is_complete(set: [Output], kinds: [Kind]) -> Bool {
  (every kind in kinds { is_present(kind, set) and is_disjoint(kind, set) })
    and kinds_agree(set, kinds)
}

spec fn is_taken_whole(set: [Output], selected: [Output], kinds: [Kind]) -> Bool {
  opaque

  is_complete(set, kinds) and every member in set { selected.has(member) }
}

spec fn overlap(a: [Output], b: [Output]) -> Bool {
  any one in a {
    any other in b { share_a_block(one, other) }
  }
}

// True if a listed file of another attempt is selected, and its set overlaps this file's.
spec fn has_listed_rival(
  file: Output,
  selected: [Output],
  eligible: [Output],
  keep: Set<Text>,
) -> Bool {
  any rival in selected {
    keep.has(rival.name)
      and not are_one_attempt(rival.attempt, file.attempt)
      and overlap(set_of(rival, eligible), set_of(file, eligible))
  }
}

spec fn listed_among(eligible: [Output], keep: Set<Text>) -> [Output] {
  eligible.filter(file => keep.has(file.name))
}

// True if the attempt's set has one of the listed files.
spec fn is_listed(attempt: Attempt, listed: [Output]) -> Bool {
  any file in listed { are_one_attempt(file.attempt, attempt) }
}

// A listed set ranks above one that isn't, and otherwise the newer one does.
spec fn ranks_as_high(a: Attempt, b: Attempt, listed: [Output]) -> Bool {
  if is_listed(a, listed) == is_listed(b, listed) {
    a.is_at_least_as_new(b)
  } else {
    is_listed(a, listed)
  }
}

spec fn displaces(file: Output, set: [Output], listed: [Output]) -> Bool {
  any member in set {
    share_a_block(file, member) and ranks_as_high(file.attempt, member.attempt, listed)
  }
}

// True unless the set is complete and was passed over with nothing in its way.
spec fn is_settled(set: [Output], selected: [Output], kinds: [Kind], listed: [Output]) -> Bool {
  opaque

  not is_complete(set, kinds)
    or is_taken_whole(set, selected, kinds)
    or any file in selected { displaces(file, set, listed) }
}

// Having no kind comes ahead of any other reason, and being left out of a success comes next.
spec fn is_true_of_file(reason: Reason, file: Output, approval: Approval, kinds: [Kind]) -> Bool {
  if not has_a_kind(file, kinds) { return reason is :no_kind }
  if selection.is_unusable_for(:left_out, file, approval) { return reason is :left_out }
  selection.is_unusable_for(reason, file, approval)
}

spec fn is_true_of_set(
  reason: Reason,
  set: [Output],
  selected: [Output],
  kinds: [Kind],
  listed: [Output],
) -> Bool {
  opaque

  if reason is :set_overlaps(name) {
    is_complete(set, kinds)
      and any file in selected { file.name == name and displaces(file, set, listed) }
  } else {
    is_first_flaw(reason, set, kinds)
  }
}

spec fn is_first_flaw(reason: Reason, set: [Output], kinds: [Kind]) -> Bool {
  if kinds.find_where(kind => not is_present(kind, set)) is some(at) {
    reason is :kind_missing(name) and name == kinds[at].name
  } else if kinds.find_where(kind => not is_disjoint(kind, set)) is some(at) {
    reason is :kind_overlaps(name) and name == kinds[at].name
  } else {
    reason is :kinds_differ and not kinds_agree(set, kinds)
  }
}

spec fn all_files(sets: [FileSet]) -> [Output] { sets.flat_map(set => set.files) }

spec fn is_one_set(set: FileSet, eligible: [Output]) -> Bool {
  every file in set.files {
    are_one_attempt(file.attempt, set.attempt) and identical(set.files, set_of(file, eligible))
  }
}
