// What follows from the meaning of a ballot's marks.

part of marks

// The rules for mismarks never touch a ballot that has none.
pub proof fn well_marked_is_read_as_marked(ranks: [List<Text>], candidates: [Text]) {
  require has_no_repeats(candidates), is_well_marked(ranks, candidates)

  claim is_read_as_marked(choices_on(ranks, candidates), ranks, candidates)

  prove every at, names in ranks {
    left = left_at(ranks, at, candidates)
    left.size == 1 and 0 <= left[0] < candidates.size and candidates[left[0]] == names[0]
  } by {
    if candidates.find(names[0]) is some(only) { is_what_is_left([only], ranks, at, candidates) }
  }

  prove every at in 0..=ranks.size {
    is_read_as_marked(choices_above(ranks, at, candidates), ranks[..at], candidates)
  }
}

// Any list of just the right candidates is what's left at a rank, apart from its order.
pub proof fn is_what_is_left(left: [Int], ranks: [List<Text>], at: Int, candidates: [Text]) {
  require has_no_repeats(left), every candidate in left { 0 <= candidate < candidates.size }
  require every candidate, name in candidates {
    left.has(candidate) == is_first_named(ranks, at, name)
  }

  claim is_shared(ranks, at, candidates) == (left.size >= 2)
  claim left.size >= 2 or left == left_at(ranks, at, candidates)

  wanted = left_at(ranks, at, candidates)
  prove has_no_repeats(wanted)
  prove every candidate in left { wanted.has(candidate) } by {
    prove range_list(0, candidates.size)[candidate] == candidate
  }

  if left.size >= 2 { prove wanted.has(left[0]) and wanted.has(left[1]) }
  if wanted.size >= 2 { prove left.has(wanted[0]) and left.has(wanted[1]) }
  if left.size >= 1 { prove wanted.has(left[0]) }
}
