// Why gathering files into sets, and dealing with those a set at a time, loses and repeats none.
part of sets

spec fn one_if_same(a: Output, b: Output) -> Int {
  if a == b { 1 } else { 0 }
}

proof fn count_is_sum(files: [Output], wanted: Output) {
  claim files.count_of(wanted) == files.sum(file => one_if_same(file, wanted))
}

proof fn count_by_sets(sets: [FileSet], wanted: Output) {
  claim all_files(sets).count_of(wanted) == sets.sum(set => set.files.count_of(wanted))

  if sets.size > 0 { count_by_sets(sets[..sets.size - 1], wanted) }
}

proof fn sorting_keeps_files(before: [FileSet], after: [FileSet]) {
  require is_permutation(after, before)
  claim is_permutation(all_files(after), all_files(before))

  prove every wanted: Output {
    all_files(after).count_of(wanted) == all_files(before).count_of(wanted)
  } by {
    // Each count is a sum over the sets.
    count_by_sets(before, wanted)
    count_by_sets(after, wanted)

    // A sum doesn't depend on the order.
    permutation_sum(after, before, set => set.files.count_of(wanted))
  }
}

proof fn grouping_keeps_file(
  files: [Output],
  groups: Map<AttemptId, List<Output>>,
  sets: [FileSet],
  wanted: Output,
) {
  require every file in files { groups.has(file.attempt.id()) }
  require every id, group in groups { group == files.filter(file => file.attempt.id() == id) }
  require sets.size == groups.size
  require every at, entry in groups.entry_list() { sets[at].files == entry.value }
  claim all_files(sets).count_of(wanted) == files.count_of(wanted)

  count_by_sets(sets, wanted)
  count_is_sum(files, wanted)
  sum_by_groups(files, file => file.attempt.id(), groups, file => one_if_same(file, wanted))
  prove every at, entry in groups.entry_list() {
    sets[at].files.count_of(wanted) == entry.value.sum(file => one_if_same(file, wanted))
  }
}

proof fn each_is_accounted_for(selected: [Output], skipped: [Skipped], files: [Output]) {
  require is_permutation(selected + selection.skipped_outputs(skipped), files)
  claim every file in selected { files.has(file) }
  claim every skip in skipped { files.has(skip.output) }
  claim every file in files {
    selected.has(file) or any skip in skipped { identical(skip.output, file) }
  }
}

proof fn true_reason_settles(
  reason: Reason,
  set: [Output],
  selected: [Output],
  kinds: [Kind],
  listed: [Output],
) {
  require is_true_of_set(reason, set, selected, kinds, listed)
  claim is_settled(set, selected, kinds, listed)
}

proof fn stays_whole(selected: [Output], set: FileSet, eligible: [Output], kinds: [Kind]) {
  require every file in selected { is_taken_whole(set_of(file, eligible), selected, kinds) }
  require is_one_set(set, eligible) and is_complete(set.files, kinds)
  claim every file in selected + set.files {
    is_taken_whole(set_of(file, eligible), selected + set.files, kinds)
  }
}

proof fn reason_is_true(
  reason: Reason,
  set: [Output],
  selected: [Output],
  kinds: [Kind],
  listed: [Output],
) {
  require every file in selected {
    every member in set { ranks_as_high(file.attempt, member.attempt, listed) }
  }

  require is_first_flaw(reason, set, kinds)
    or (is_complete(set, kinds) and any file in selected {
      reason == :set_overlaps(file.name) and any member in set { share_a_block(file, member) }
    })

  claim is_true_of_set(reason, set, selected, kinds, listed)
}
