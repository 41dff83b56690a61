// What a member can check about the terms of office, in the words of RULES.md. Only claims use
// these, and they share no code with the count.

import ./ballot { Ballot }
import ./marks { rankings_on }
import ./promises {
  accounts_for, begins, eliminates_only_the_lowest, follows, has_only_own_votes,
  has_own_first_marks, is_final, is_listed_in_order, names_elected,
}
import ./term_count { TermCount }
import ./terms { Term }
import ./trail { matches_ballots }

// Each winner has one term, in the winners' order. With the vacant ones, they're just those listed.
pub spec fn shares_out(listed: [Int], winners: [Text], given: [Term], vacant: [Int]) -> Bool {
  opaque

  given.map(term => term.winner) == winners
    and is_permutation(lengths_of(given) + vacant, listed)
    and (every i in 1..vacant.size { vacant[i - 1] >= vacant[i] })
    and every term in given {
      every months in vacant { months <= term.months }
    }
}

pub spec fn lengths_of(given: [Term]) -> [Int] { given.map(term => term.months) }

// For those left and their terms, the three steps call for just these counts and given terms.
pub spec fn follows_the_steps(
  left: [Text],
  terms: [Int],
  counts: [TermCount],
  given: [Term],
) -> Bool {
  if counts.is_empty() {
    return every term in given {
      if left.has(term.winner) {
        every months in terms { term.months == months }
      }
    }
  }

  term_count = counts[0]
  shortest = term_count.months_for_others
  longer = terms.filter(months => months > shortest)
  terms.has(shortest)
    and (every months in terms { months >= shortest })
    and longer.size >= 1
    and term_count.candidates == left
    and term_count.seats == longer.size
    and (every term in given {
      if left.has(term.winner) and not term_count.elected.has(term.winner) {
        term.months == shortest
      }
    })
    and follows_the_steps(term_count.elected, longer, counts[1..], given)
}

// Nobody whom a term count elects ends up with as short a term as somebody whom it doesn't.
pub spec fn rewards_its_winners(term_count: TermCount, given: [Term]) -> Bool {
  every term in given {
    every other in given {
      if term_count.elected.has(term.winner) and not term_count.elected.has(other.winner) {
        term.months > other.months
      }
    }
  }
}

// A term count makes each promise that the main count does about how its rounds go.
pub spec fn keeps_the_round_promises(term_count: TermCount) -> Bool {
  opaque

  TermCount { candidates, seats, tiebreak, ballots_used, quota, rounds, elected, .. } = term_count
  seats >= 1
    and quota.units == (ballots_used / (seats + 1) + 1) * 100_000
    and rounds.size >= 1
    and begins(rounds[0], seats, quota)
    and (every i in 1..rounds.size {
      follows(rounds[i - 1], rounds[i], seats, quota, tiebreak)
        and eliminates_only_the_lowest(rounds[i - 1].standings, rounds[i].standings)
    })
    and (every i, round in rounds { is_final(round, seats) == (i == rounds.size - 1) })
    and (every round in rounds {
      round.standings.size == candidates.size
        and accounts_for(round, ballots_used)
        and is_listed_in_order(round)
        and every candidate, standing in round.standings {
          standing.votes < quota or elected.has(candidates[candidate])
        }
    })
    and elected == names_elected(candidates, rounds[rounds.size - 1].standings)
    and elected.size == seats
}

// Each ballot is followed afresh down its choices among those taking part, or is set aside if it
// was counted and has none.
pub spec fn is_of_the_ballots(
  term_count: TermCount,
  ballots: [Ballot],
  candidates: [Text],
) -> Bool {
  opaque

  cast = rankings_on(ballots, candidates)
  rankings = rankings_among(cast, candidates, term_count.candidates)
  term_count.ballots_used == rankings.count(choices => choices.size > 0)
    and term_count.ballots_used + term_count.ballots_set_aside
      == cast.count(choices => choices.size > 0)
    and matches_ballots(term_count.rounds, rankings, term_count.quota)
}

// This looks at the bare marks, so it would catch a mistake in the rule for leaving choices out.
pub spec fn has_only_marked_votes(term_count: TermCount, ballots: [Ballot]) -> Bool {
  opaque

  term_count.rounds.size >= 1
    and has_own_first_marks(term_count.rounds[0], ballots, term_count.candidates)
    and every round in term_count.rounds {
      has_only_own_votes(round, ballots, term_count.candidates)
    }
}

pub spec fn rankings_among(
  rankings: [List<Int>],
  candidates: [Text],
  taking_part: [Text],
) -> [List<Int>] {
  rankings.map(choices => among(choices, candidates, taking_part))
}

// These choices in order, less anyone who isn't taking part, as positions among those who are.
pub spec fn among(choices: [Int], candidates: [Text], taking_part: [Text]) -> [Int] {
  claim every place in result {
    0 <= place < taking_part.size and any choice in choices {
      0 <= choice < candidates.size and candidates[choice] == taking_part[place]
    }
  }

  last = choices.last() else return []
  earlier = among(choices[..choices.size - 1], candidates, taking_part)
  name = candidates.get(last) else return earlier
  place = taking_part.find(name) else return earlier
  earlier + [place]
}
