// Why the term counts come to an end, and give out just the terms that were listed.

part of terms

spec fn left_after(counts: [TermCount], winners: [Text]) -> [Text] {
  if counts.is_empty() { winners } else { counts[counts.size - 1].elected }
}

// The count is among those left, for those of their terms that are longer than the shortest.
spec fn is_next(term_count: TermCount, left: [Text], longest_first: [Int]) -> Bool {
  term_count.candidates == left
    and 1 <= term_count.seats < left.size <= longest_first.size
    and term_count.months_for_others == longest_first[left.size - 1]
    and term_count.elected.size == term_count.seats
    and are_some_of(term_count.elected, left)
    and every at, months in longest_first {
      (months > term_count.months_for_others) == (at < term_count.seats)
    }
}

spec fn are_held_in_turn(counts: [TermCount], winners: [Text], longest_first: [Int]) -> Bool {
  every i, term_count in counts {
    is_next(term_count, left_after(counts[..i], winners), longest_first)
  }
}

// The counts go on until those who are left share terms of one length.
spec fn settle_all_terms(counts: [TermCount], winners: [Text], longest_first: [Int]) -> Bool {
  left = left_after(counts, winners)
  longest_first.sorted((a, b) => a > b)
    and longest_first.size >= max(winners.size, 1)
    and has_no_repeats(winners)
    and are_held_in_turn(counts, winners, longest_first)
    and left.size <= longest_first.size
    and every months in longest_first[..left.size] { months == longest_first[0] }
}

spec fn months_for(winner: Str, counts: [TermCount], longest: Int) -> Int {
  if counts.is_empty() { return longest }
  if counts[0].elected.has(winner) {
    months_for(winner, counts[1..], longest)
  } else {
    counts[0].months_for_others
  }
}

proof fn later_counts_settle_the_rest(counts: [TermCount], left: [Text], longest_first: [Int]) {
  require settle_all_terms(counts, left, longest_first), counts.size >= 1

  claim is_next(counts[0], left, longest_first)
  claim settle_all_terms(counts[1..], counts[0].elected, longest_first)
}

// Those who are left end up with just the longest terms, one each.
proof fn those_left_share_the_longest(counts: [TermCount], left: [Text], longest_first: [Int]) {
  require settle_all_terms(counts, left, longest_first)

  claim is_permutation(
    left.map(name => months_for(name, counts, longest_first[0])),
    longest_first[..left.size],
  )

  longest = longest_first[0]
  if counts.size > 0 {
    term_count = counts[0]
    later_counts_settle_the_rest(counts, left, longest_first)
    those_left_share_the_longest(counts[1..], term_count.elected, longest_first)

    // Those whom the first count doesn't elect are as many as the terms of the shortest length.
    others = left.filter(name => not term_count.elected.has(name))
    splits_in_two(left, term_count.elected)
    permutation_map(term_count.elected + others, left, name => months_for(name, counts, longest))
    prove term_count.elected.map(name => months_for(name, counts, longest))
      == term_count.elected.map(name => months_for(name, counts[1..], longest))
    prove others.map(name => months_for(name, counts, longest))
      == longest_first[term_count.seats..left.size]
    prove longest_first[..term_count.seats] + longest_first[term_count.seats..left.size]
      == longest_first[..left.size]
  }
}

proof fn splits_in_two(left: [Text], elected: [Text]) {
  require has_no_repeats(left), are_some_of(elected, left)

  claim is_permutation(elected + left.filter(name => not elected.has(name)), left)

  others = left.filter(name => not elected.has(name))
  prove every name in elected + others + left {
    (elected + others).count_of(name) == left.count_of(name)
  } by {
    appears_at_most_once(left, name)
  }
}

proof fn counts_follow_the_steps(
  left: [Text],
  terms: [Int],
  counts: [TermCount],
  given: [Term],
  longest_first: [Int],
) {
  require settle_all_terms(counts, left, longest_first)
  require is_permutation(terms, longest_first[..left.size])
  require every term in given {
    if left.has(term.winner) {
      term.months == months_for(term.winner, counts, longest_first[0])
    }
  }

  claim follows_the_steps(left, terms, counts, given)

  if counts.size > 0 {
    term_count = counts[0]
    keeps_the_longer_terms(
      longest_first[..left.size],
      term_count.months_for_others,
      term_count.seats,
    )
    longer = terms.filter(months => months > term_count.months_for_others)
    counts_follow_the_steps(term_count.elected, longer, counts[1..], given, longest_first)
  }
}

// A count elects just those who end up with more than the length that it gives the others.
proof fn count_divides_the_terms(
  i: Int,
  name: Text,
  counts: [TermCount],
  left: [Text],
  longest_first: [Int],
) {
  require settle_all_terms(counts, left, longest_first), 0 <= i < counts.size

  claim counts[i].months_for_others >= counts[0].months_for_others
  claim if counts[i].elected.has(name) { left.has(name) }
  claim counts[i].elected.has(name)
    == (months_for(name, counts, longest_first[0]) > counts[i].months_for_others)

  if i > 0 {
    count_divides_the_terms(i - 1, name, counts[1..], counts[0].elected, longest_first)
  } else {
    those_left_share_the_longest(counts[1..], counts[0].elected, longest_first)
  }
}

proof fn longer_terms_come_first(longest_first: [Int], shortest: Int) {
  require longest_first.sorted((a, b) => a > b)

  claim every at, months in longest_first {
    (months > shortest) == (at < longest_first.count(other => other > shortest))
  }

  if longest_first.size > 0 {
    longer_terms_come_first(longest_first[..longest_first.size - 1], shortest)
  }
}

proof fn all_terms_are_given_out(
  listed: [Int],
  longest_first: [Int],
  winners: [Text],
  counts: [TermCount],
  given: [Term],
) {
  require is_permutation(longest_first, listed), settle_all_terms(counts, winners, longest_first)
  require given.size == winners.size,
    every at, term in given {
      term.winner == winners[at]
        and term.months == months_for(term.winner, counts, longest_first[0])
    }

  claim shares_out(listed, winners, given, longest_first[winners.size..])
  claim follows_the_steps(winners, lengths_of(given), counts, given)
  claim every term_count in counts { rewards_its_winners(term_count, given) }

  those_left_share_the_longest(counts, winners, longest_first)
  prove lengths_of(given) == winners.map(name => months_for(name, counts, longest_first[0]))
  counts_follow_the_steps(winners, lengths_of(given), counts, given, longest_first)
  prove every i, term_count in counts {
    every term in given {
      term_count.elected.has(term.winner) == (term.months > term_count.months_for_others)
    }
  } by {
    count_divides_the_terms(i, term.winner, counts, winners, longest_first)
  }
}

proof fn keeps_the_longer_terms(terms: [Int], shortest: Int, seats: Int) {
  require 0 <= seats <= terms.size,
    every at, months in terms { (months > shortest) == (at < seats) }

  claim terms.filter(months => months > shortest) == terms[..seats]

  if terms.size > 0 {
    keeps_the_longer_terms(terms[..terms.size - 1], shortest, min(seats, terms.size - 1))
  }
}
