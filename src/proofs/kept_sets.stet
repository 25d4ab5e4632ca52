// Why a listed set only gives way to another, and why keeping a selection gives the same one again.
part of sets

spec fn are_whole_sets(selected: [Output], eligible: [Output], kinds: [Kind]) -> Bool {
  every file in selected {
    eligible.has(file) and is_taken_whole(set_of(file, eligible), selected, kinds)
  }
}

proof fn set_comes_along(
  file: Output,
  other: Output,
  selected: [Output],
  eligible: [Output],
  kinds: [Kind],
) {
  require are_whole_sets(selected, eligible, kinds) and selected.has(file) and eligible.has(other)
  claim if are_one_attempt(other.attempt, file.attempt) { selected.has(other) }
}

proof fn whole_set_is_complete(set: [Output], selected: [Output], kinds: [Kind]) {
  require is_taken_whole(set, selected, kinds)
  claim is_complete(set, kinds)
}

proof fn only_listed_sets_displace(
  file: Output,
  selected: [Output],
  eligible: [Output],
  kinds: [Kind],
  keep: Set<Text>,
) {
  require are_whole_sets(selected, eligible, kinds) and eligible.has(file) and keep.has(file.name)
  require is_complete(set_of(file, eligible), kinds)
  require is_settled(set_of(file, eligible), selected, kinds, listed_among(eligible, keep))
  claim selected.has(file) or has_listed_rival(file, selected, eligible, keep)

  spec set = set_of(file, eligible)
  spec listed = listed_among(eligible, keep)
  prove set.has(file) and listed.has(file)
  if selected.has(file) { return }
  prove not is_taken_whole(set, selected, kinds)
  prove any winner in selected { displaces(winner, set, listed) }
  winner = selected.first_where(one => displaces(one, set, listed)) else return

  // Only a listed set ranks as high as this one, and its listed file is selected with the winner.
  prove every member in set { is_listed(member.attempt, listed) }
  prove is_listed(winner.attempt, listed)
  rival = listed.first_where(one => are_one_attempt(one.attempt, winner.attempt)) else return
  set_comes_along(winner, rival, selected, eligible, kinds)
  set_comes_along(winner, file, selected, eligible, kinds)
  prove set_of(rival, eligible).has(winner)
  prove overlap(set_of(rival, eligible), set)
}

proof fn saved_file_stays(
  file: Output,
  first: [Output],
  second: [Output],
  eligible: [Output],
  kinds: [Kind],
  saved: Set<Text>,
) {
  require are_whole_sets(first, eligible, kinds) and are_whole_sets(second, eligible, kinds)
  require has_one_source_per_block(first) and first.has(file)
  require every one in eligible { saved.has(one.name) == first.has(one) }
  require is_settled(set_of(file, eligible), second, kinds, listed_among(eligible, saved))

  claim second.has(file)

  whole_set_is_complete(set_of(file, eligible), first, kinds)
  only_listed_sets_displace(file, second, eligible, kinds, saved)

  // A listed rival would be from the first selection, where no two sets overlap.
  prove every rival in first {
    every member in set_of(rival, eligible) {
      first.has(member) and are_one_attempt(member.attempt, rival.attempt)
    }
  }

  prove every rival in first {
    if overlap(set_of(rival, eligible), set_of(file, eligible)) {
      are_one_attempt(rival.attempt, file.attempt)
    }
  }

  prove every rival in second {
    if saved.has(rival.name) { first.has(rival) }
  }
}

proof fn no_file_joins(
  file: Output,
  first: [Output],
  second: [Output],
  eligible: [Output],
  kinds: [Kind],
  listed: [Output],
) {
  require are_whole_sets(first, eligible, kinds) and are_whole_sets(second, eligible, kinds)
  require has_one_source_per_block(second) and second.has(file)
  require every one in first { second.has(one) }
  require is_settled(set_of(file, eligible), first, kinds, listed)
  claim first.has(file)

  spec set = set_of(file, eligible)
  if is_taken_whole(set, first, kinds) { return }

  // What displaced the set is selected the second time too, so it would have to be in that set.
  prove any winner in first { displaces(winner, set, listed) }
  prove every member in set {
    second.has(member) and are_one_attempt(member.attempt, file.attempt)
  }
}
