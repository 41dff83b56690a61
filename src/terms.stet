// Gives out the terms of office, once the main count has decided who wins.

import ./term_count { Poll, TermCount, hold_term_count }

pub data Term { winner: Text, months: Int }

// The fields mean what they do in a Record.
pub data Allotment { terms: List<Term>, vacant_terms: List<Int>, term_counts: List<TermCount> }

pub fn give_out_terms(listed: [Int], winners: [Text], poll: Poll) -> Allotment {
  if listed.is_empty() {
    return Allotment { terms: [], vacant_terms: [], term_counts: [] }
  }

  longest_first = listed.sorted().reversed()
  term_counts = hold_term_counts(longest_first, winners, poll)
  Allotment {
    terms: winners.map(winner => Term {
      winner,
      months: term_of(winner, term_counts, longest_first[0]),
    }),
    vacant_terms: longest_first[winners.size..],
    term_counts,
  }
}

// Those who are left always share the longest terms, one each.
fn hold_term_counts(longest_first: [Int], winners: [Text], poll: Poll) -> List<TermCount> {
  var counts = List<TermCount>(), left = copy winners
  while not left.is_empty() and longest_first[left.size - 1] < longest_first[0] {
    shortest = longest_first[left.size - 1]
    held = hold_term_count(poll, left, longest_first.count(months => months > shortest), shortest)
    left = held.elected
    counts.push(held)
  }

  counts
}

// The first term count that doesn't elect a winner settles their term.
fn term_of(winner: Str, counts: [TermCount], longest: Int) -> Int {
  counts.first_where(held => not held.elected.has(winner))?.months_for_others else longest
}
