// Gives out the terms of office, once the main count has decided who wins.

part proofs/terms

import ./lists { appears_at_most_once, are_some_of, has_no_repeats }
import ./term_count { Poll, TermCount, hold_term_count, is_held_on, is_sound_poll }
import ./term_promises {
  follows_the_steps, keeps_the_round_promises, lengths_of, rewards_its_winners, shares_out,
}

pub data Term { winner: Text, months: Int }

// The fields mean what they do in a Record.
pub data Allotment { terms: List<Term>, vacant_terms: List<Int>, term_counts: List<TermCount> }

pub fn give_out_terms(listed: [Int], winners: [Text], poll: Poll) -> Allotment {
  proved require is_sound_poll(poll), are_some_of(winners, poll.candidates)
  proved require listed.is_empty() or listed.size >= winners.size

  claim terminates
  claim never panics
  claim every term_count in result.term_counts {
    keeps_the_round_promises(term_count)
      and is_held_on(term_count, poll)
      and are_some_of(term_count.candidates, poll.candidates)
  }

  claim if listed.is_empty() {
    result.terms == [] and result.vacant_terms == [] and result.term_counts == []
  } else {
    shares_out(listed, winners, result.terms, result.vacant_terms)
      and follows_the_steps(winners, lengths_of(result.terms), result.term_counts, result.terms)
  }

  claim every term_count in result.term_counts { rewards_its_winners(term_count, result.terms) }

  if listed.is_empty() {
    return Allotment { terms: [], vacant_terms: [], term_counts: [] }
  }

  longest_first = listed.sorted().reversed()
  term_counts = hold_term_counts(longest_first, winners, poll)
  longest = longest_first[0]
  terms = winners.map(winner => Term { winner, months: term_of(winner, term_counts, longest) })
  proof all_terms_are_given_out(listed, longest_first, winners, term_counts, terms)
  Allotment { terms, vacant_terms: longest_first[winners.size..], term_counts }
}

// Those who are left always share the longest terms, one each.
fn hold_term_counts(longest_first: [Int], winners: [Text], poll: Poll) -> List<TermCount> {
  proved require is_sound_poll(poll), are_some_of(winners, poll.candidates)
  proved require longest_first.size >= max(winners.size, 1), longest_first.sorted((a, b) => a > b)

  claim terminates
  claim never panics
  claim settle_all_terms(result, winners, longest_first)
  claim every term_count in result {
    keeps_the_round_promises(term_count)
      and is_held_on(term_count, poll)
      and are_some_of(term_count.candidates, poll.candidates)
  }

  var counts = List<TermCount>(), left = copy winners
  while not left.is_empty() and longest_first[left.size - 1] < longest_first[0] {
    decreases left.size
    invariant left == left_after(counts, winners)
      and are_held_in_turn(counts, winners, longest_first)

    shortest = longest_first[left.size - 1]
    proof longer_terms_come_first(longest_first, shortest)
    term_count =
      hold_term_count(poll, left, longest_first.count(months => months > shortest), shortest)
    left = term_count.elected
    counts.push(term_count)
  }

  counts
}

// The first term count that doesn't elect a winner settles their term.
fn term_of(winner: Str, counts: [TermCount], longest: Int) -> Int {
  claim result == months_for(winner, counts, longest)

  counts.first_where(term_count => not term_count.elected.has(winner))?.months_for_others
    else longest
}
