// Why the list of unknown names harms nobody, and doesn't depend on the order of the ballots.

part of unknown_names

// Each of the names is listed once, with the number of times that it occurs, and no other is.
spec fn is_listing_of(listed: [UnknownName], names: [Text]) -> Bool {
  (every unknown in listed {
    unknown.ballots >= 1 and unknown.ballots == names.count_of(unknown.name)
  })
    and (every name in names {
      any unknown in listed { unknown.name == name }
    })
    and every j in 0..listed.size {
      every i in 0..j { listed[i].name != listed[j].name }
    }
}

spec fn is_ahead(a: UnknownName, b: UnknownName) -> Bool {
  a.ballots > b.ballots or (a.ballots == b.ballots and a.name < b.name)
}

pub proof fn unknown_names_come_from_marks(
  listed: [UnknownName],
  ballots: [Ballot],
  candidates: [Text],
) {
  require lists_the_unknown_names(listed, ballots, candidates)

  claim lists_only_marked_unknown_names(listed, ballots, candidates)
  claim lists_first_rank_unknown_names(listed, ballots, candidates)

  prove every ballot in ballots {
    if ballot.ranks.first() is some(names) {
      every name in names {
        candidates.has(name) or ballots_with_unknown_name(name, ballots, candidates) >= 1
      }
    }
  }
}

// Only one list fits the ballots, whatever order they're in.
pub proof fn only_one_listing_fits(
  first: [UnknownName],
  second: [UnknownName],
  a: [Ballot],
  b: [Ballot],
  candidates: [Text],
) {
  require is_permutation(a, b)
  require lists_the_unknown_names(first, a, candidates),
    lists_the_unknown_names(second, b, candidates)

  claim first == second

  same_members_sorted(first, second, is_ahead)
}
