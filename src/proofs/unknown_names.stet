// Why the list of unknown names is what marks.stet describes, and harms nobody.

part of unknown_names

pub proof fn unknown_names_are_of_the_ballots(
  listed: [UnknownName],
  names: [Text],
  ballots: [Ballot],
  candidates: [Text],
) {
  require is_listing_of(listed, names), listed.sorted(is_ahead)
  require every name: Text {
    names.count_of(name) == ballots_with_unknown_name(name, ballots, candidates)
  }

  claim lists_the_unknown_names(listed, ballots, candidates)
}

pub proof fn unknown_names_come_from_marks(
  listed: [UnknownName],
  ballots: [Ballot],
  candidates: [Text],
) {
  require lists_the_unknown_names(listed, ballots, candidates)

  claim lists_only_marked_unknown_names(listed, ballots, candidates)
  claim lists_first_rank_unknown_names(listed, ballots, candidates)

  prove every ballot in ballots {
    if ballot.ranks.first() is some(names) {
      every name in names {
        candidates.has(name) or ballots_with_unknown_name(name, ballots, candidates) >= 1
      }
    }
  }
}

// Only one list fits the ballots, whatever order they're in.
pub proof fn only_one_listing_fits(
  first: [UnknownName],
  second: [UnknownName],
  a: [Ballot],
  b: [Ballot],
  candidates: [Text],
) {
  require is_permutation(a, b)
  require lists_the_unknown_names(first, a, candidates),
    lists_the_unknown_names(second, b, candidates)

  claim first == second

  same_members_sorted(first, second, is_ahead)
}
