// Why a tally of the names that were crossed out is what marks.stet describes, and harms nobody.

import ../ballot { Ballot }
import ../marks { ballots_losing, is_stranger_on, lists_the_strangers, stop_of }
import ../promises { ballots_naming, lists_first_rank_strangers, lists_only_marked_strangers }
import ../unknown_names { UnknownName, is_ahead, is_tally_of }

pub proof fn tally_is_of_the_ballots(
  listed: [UnknownName],
  names: [Text],
  ballots: [Ballot],
  candidates: [Text],
) {
  require is_tally_of(listed, names), listed.sorted(is_ahead)
  require every name: Text {
    names.count_of(name) == ballots_losing(name, ballots, candidates)
  }

  claim lists_the_strangers(listed, ballots, candidates)
}

pub proof fn strangers_come_from_marks(
  listed: [UnknownName],
  ballots: [Ballot],
  candidates: [Text],
) {
  require lists_the_strangers(listed, ballots, candidates)

  claim lists_only_marked_strangers(listed, ballots, candidates)
  claim lists_first_rank_strangers(listed, ballots, candidates)

  prove every ballot in ballots {
    if ballot.ranks.first() is some(names) {
      every name in names {
        candidates.has(name) or ballots_losing(name, ballots, candidates) >= 1
      }
    }
  }
}

// Only one list fits the ballots, whatever order they're in.
pub proof fn order_of_strangers_is_ignored(
  first: [UnknownName],
  second: [UnknownName],
  a: [Ballot],
  b: [Ballot],
  candidates: [Text],
) {
  require is_permutation(a, b)
  require lists_the_strangers(first, a, candidates), lists_the_strangers(second, b, candidates)

  claim first == second

  same_members_sorted(first, second, is_ahead)
}
