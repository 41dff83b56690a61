// Counts ranked ballots for several board seats, and returns a record that any member can check.
// RULES.md gives the rules of the count in a member's words.

import ./src/ballot { Ballot, BallotSummary, Intake, order_of_ballots_is_ignored, read_ballots }
import ./src/counting { count_rounds, elected_names }
import ./src/decide { Contest, quota_for }
import ./src/marks { lists_the_unknown_names, rankings_on, sums_up }
import ./src/promises {
  accounts_for, begins, eliminates_only_the_lowest, follows, has_only_own_votes,
  has_own_first_marks, is_final, is_listed_in_order, lists_first_rank_unknown_names,
  lists_only_marked_unknown_names, names_elected,
}
import ./src/proofs/main_count { main_count_is_true_to_the_ballots }
import ./src/proofs/term_ballots { term_counts_are_true_to_the_ballots }
import ./src/round { Round, Votes, max_ballots }
import ./src/runner_up { RunnerUp, find_runner_up }
import ./src/runner_up_promises { is_found_by_the_rules, passes_over_nobody }
import ./src/setup {
  Problem, are_sound_terms, check_setup, check_terms, has_no_blanks, has_twice, is_blank_name,
  is_sound_setup, spells,
}
import ./src/term_count { Poll, TermCount }
import ./src/term_promises {
  follows_the_steps, has_only_marked_votes, is_of_the_ballots, keeps_the_round_promises, lengths_of,
  rewards_its_winners, shares_out,
}
import ./src/terms { Allotment, Term, give_out_terms }
import ./src/trail { matches_ballots }
import ./src/unknown_names { UnknownName }

pub data Election {
  // Each candidate's name or id, spelled exactly as it is on the ballots.
  candidates: List<Text>,
  seats: Int,
  // Their order makes no difference.
  ballots: List<Ballot>,
  // Every candidate once, as drawn before the count. An earlier name wins a tie.
  tiebreak: List<Text>,
  // The term of office for each seat, in months and in any order. If it's empty, no terms are given
  // out.
  terms: List<Int> = [],
}

// The whole count. In its tiebreak order and its rounds, a candidate is a position in its list of
// candidates, from 0. Each term count has a list of its own.
pub data Record {
  candidates: List<Text>,
  seats: Int,
  tiebreak: List<Int>,
  ballots: BallotSummary,
  // Each name that was crossed out as unknown, once. The one on the most ballots comes first, and
  // equal numbers go in order of Unicode code points.
  unknown_names: List<UnknownName>,
  // A candidate who has this many votes is elected.
  quota: Votes,
  rounds: List<Round>,
  // The winners' names, in the order of the list of candidates.
  winners: List<Text>,
  // This is absent if every candidate won, or there were none. A runner-up has no seat and no term.
  runner_up: RunnerUp?,
  // This is 0 unless there were fewer candidates than seats.
  vacant_seats: Int,
  // Each winner's term, in the order of the winners. It's empty if the election listed no terms.
  terms: List<Term>,
  // The terms of the vacant seats, longest first. They're the shortest of those listed.
  vacant_terms: List<Int>,
  // The counts that decided who serves longer, in the order that they were held.
  term_counts: List<TermCount>,
}

// Every claim on `count` stops at this limit, so a lower one would quietly weaken them all.
claim max_ballots == 90_000_000_000_000

// Counts an election by the single transferable vote.
export fn count(election: Election) -> Record fails Problem {
  require election.ballots.size <= max_ballots

  // These claims are grouped as they are under "What's proved" in README.md. The count's own steps
  // come after them.

  // ---- The record is true to the ballots ----
  // See also `shuffling_changes_nothing` below, and `well_marked_is_read_as_marked` in
  // src/proofs/marks.stet.

  // The figures for counted, blank, spoiled and mismarked ballots are true of what was marked.
  claim if succeeds {
    sums_up(result.ballots, election.ballots, election.candidates)
  }

  // Every ballot is counted, blank or spoiled.
  claim if succeeds {
    BallotSummary { cast, counted, blank, spoiled, .. } = result.ballots
    cast == election.ballots.size and cast == counted + blank + spoiled
  }

  // Just the names that were crossed out as unknown are listed, in order, each with its ballots.
  claim if succeeds {
    lists_the_unknown_names(result.unknown_names, election.ballots, election.candidates)
  }

  // Whatever the rules for mismarks, no candidate is called unknown, and no name is made up. Nor
  // does a ballot lose a name from its first rank without the record saying which.
  claim if succeeds {
    lists_only_marked_unknown_names(result.unknown_names, election.ballots, election.candidates)
      and lists_first_rank_unknown_names(
        result.unknown_names, election.ballots, election.candidates,
      )
  }

  // Every total and parcel is what comes of following each ballot down the choices marked on it.
  claim if succeeds {
    matches_ballots(result.rounds, rankings_on(election.ballots, election.candidates), result.quota)
  }

  // Whatever the rules for mismarks, nobody gets a vote from a ballot that doesn't name them, or
  // goes without one that plainly puts them first.
  claim if succeeds {
    result.rounds.size >= 1
      and has_own_first_marks(result.rounds[0], election.ballots, election.candidates)
      and every round in result.rounds {
        has_only_own_votes(round, election.ballots, election.candidates)
      }
  }

  // ---- The rounds follow the rules ----

  // Every vote is accounted for in every round.
  claim if succeeds {
    every round in result.rounds {
      round.standings.size == election.candidates.size
        and accounts_for(round, result.ballots.counted)
    }
  }

  // Nobody is eliminated while another remaining candidate has fewer votes.
  claim if succeeds {
    every i in 1..result.rounds.size {
      eliminates_only_the_lowest(result.rounds[i - 1].standings, result.rounds[i].standings)
    }
  }

  // Each round follows from the one before by the rules, and shows any tie that decided it.
  claim if succeeds {
    result.rounds.size >= 1
      and begins(result.rounds[0], result.seats, result.quota)
      and every i in 1..result.rounds.size {
        follows(result.rounds[i - 1], result.rounds[i], result.seats, result.quota, result.tiebreak)
      }
  }

  // The quota is the one in RULES.md.
  claim if succeeds {
    result.quota.units == (result.ballots.counted / (election.seats + 1) + 1) * 100_000
  }

  // Nobody who ever has the quota goes without a seat.
  claim if succeeds {
    every round in result.rounds {
      every candidate, standing in round.standings {
        standing.votes < result.quota or result.winners.has(election.candidates[candidate])
      }
    }
  }

  // The winners are those who stand elected at the end, and they fill as many seats as they can.
  claim if succeeds {
    last = result.rounds[result.rounds.size - 1]
    result.winners.size == min(election.seats, election.candidates.size)
      and result.winners.size + result.vacant_seats == election.seats
      and every candidate, name in election.candidates {
        result.winners.has(name) == (last.standings[candidate].status == :elected)
      }
  }

  // The count stops as soon as the seats are filled or nobody is continuing, and no sooner.
  claim if succeeds {
    every i, round in result.rounds {
      is_final(round, election.seats) == (i == result.rounds.size - 1)
    }
  }

  // No winner or parcel is listed twice, and they come in the order of the list of candidates.
  claim if succeeds {
    result.winners
        == names_elected(election.candidates, result.rounds[result.rounds.size - 1].standings)
      and every round in result.rounds { is_listed_in_order(round) }
  }

  // ---- The runner-up is named by the rules ----

  // There's a runner-up just if some candidate doesn't win, and it's one of those who don't.
  claim if succeeds {
    match result.runner_up {
      some(runner_up) =>
        election.candidates.has(runner_up.name) and not result.winners.has(runner_up.name)
      none => every name in election.candidates { result.winners.has(name) }
    }
  }

  // The runner-up and their votes come from the main count by the rules, with any tie shown.
  claim if succeeds and result.runner_up is some(runner_up) {
    is_found_by_the_rules(runner_up, result.rounds, result.candidates, result.tiebreak)
  }

  // Whatever those rules, nobody else who lost ever had more votes than the runner-up.
  claim if succeeds and result.runner_up is some(runner_up) {
    passes_over_nobody(runner_up, result.rounds)
  }

  // ---- The terms are given out by the rules ----
  // See also `terms_change_nothing_else` below.

  // With no list of terms, none are given out. Otherwise each winner gets exactly one of those
  // listed, by the three steps in RULES.md, and the shortest are left vacant.
  claim if succeeds {
    Record { winners, terms, vacant_terms, term_counts, .. } = result
    if election.terms.is_empty() {
      terms == [] and vacant_terms == [] and term_counts == []
    } else {
      shares_out(election.terms, winners, terms, vacant_terms)
        and follows_the_steps(winners, lengths_of(terms), term_counts, terms)
    }
  }

  // Whatever the steps, winning a term count always brings a longer term than losing it.
  claim if succeeds {
    every term_count in result.term_counts { rewards_its_winners(term_count, result.terms) }
  }

  // A term count is just as true to the ballots, and keeps to the same drawn order.
  claim if succeeds {
    every term_count in result.term_counts {
      is_of_the_ballots(term_count, election.ballots, election.candidates)
        and has_only_marked_votes(term_count, election.ballots)
        and term_count.ballots_used + term_count.ballots_set_aside == result.ballots.counted
        and spells(
          term_count.tiebreak,
          term_count.candidates,
          election.tiebreak.filter(name => term_count.candidates.has(name)),
        )
    }
  }

  // Each promise about how the rounds go holds in every term count too.
  claim if succeeds {
    every term_count in result.term_counts { keeps_the_round_promises(term_count) }
  }

  // ---- Nothing that's marked can stop the count ----

  claim terminates
  claim never panics

  // ---- A bad setup is always refused, and a good one never is ----

  // Only the setup can be refused, whatever is on the ballots.
  claim succeeds
    == (is_sound_setup(election.candidates, election.seats, election.tiebreak)
      and are_sound_terms(election.terms, election.seats))

  // The record has the candidates, the seats and the tiebreak order that were given.
  claim if succeeds {
    result.candidates == election.candidates
      and result.seats == election.seats
      and spells(result.tiebreak, election.candidates, election.tiebreak)
  }

  // No record has a candidate or a winner with a blank name.
  claim if succeeds {
    has_no_blanks(result.candidates) and has_no_blanks(result.winners)
  }

  // A refusal names something that really is wrong with the setup.
  claim if fails :no_seats { election.seats < 1 }
  claim if fails :blank_candidate(at) {
    0 <= at < election.candidates.size
      and is_blank_name(election.candidates[at])
      and has_no_blanks(election.candidates[..at])
  }

  claim if fails :duplicate_candidate(name) { has_twice(election.candidates, name) }
  claim if fails :duplicate_in_tiebreak(name) { has_twice(election.tiebreak, name) }
  claim if fails :unknown_in_tiebreak(name) {
    election.tiebreak.has(name) and not election.candidates.has(name)
  }

  claim if fails :missing_from_tiebreak(name) {
    election.candidates.has(name) and not election.tiebreak.has(name)
  }

  // Having no seats is reported ahead of a blank name, and a blank name ahead of anything else.
  claim if election.seats < 1 { fails :no_seats }
  claim if election.seats >= 1 and not has_no_blanks(election.candidates) {
    fails :blank_candidate(_)
  }

  // The terms are refused only if nothing else is wrong, and for their number ahead of a length.
  claim if fails :wrong_number_of_terms(size, wanted) {
    is_sound_setup(election.candidates, election.seats, election.tiebreak)
      and size == election.terms.size
      and wanted == election.seats
      and size != 0
      and size != wanted
  }

  claim if fails :term_too_short(at) {
    is_sound_setup(election.candidates, election.seats, election.tiebreak)
      and election.terms.size == election.seats
      and 0 <= at < election.terms.size
      and election.terms[at] < 1
      and every months in election.terms[..at] { months >= 1 }
  }

  // ---- The count itself ----

  // To read these from `election` later would keep all its ballots in memory until then.
  Election { candidates, seats, terms: listed, .. } = election

  tiebreak = check_setup(candidates, seats, election.tiebreak)
  check_terms(listed, seats)

  Intake { summary, unknown_names, rankings } = read_ballots(election.ballots, candidates)

  contest = Contest { seats, quota: quota_for(rankings.size, seats), tiebreak }
  rounds = count_rounds(rankings, candidates.size, contest)
  winners = elected_names(candidates, rounds[rounds.size - 1].standings)
  vacant_seats = seats - winners.size

  runner_up = find_runner_up(rounds, candidates, contest)

  poll = Poll { candidates, tiebreak, rankings }
  Allotment { terms, vacant_terms, term_counts } = give_out_terms(listed, winners, poll)

  proof main_count_is_true_to_the_ballots(rounds, contest, poll, election.ballots)
  proof term_counts_are_true_to_the_ballots(term_counts, poll, election.ballots, election.tiebreak)

  Record {
    candidates,
    seats,
    tiebreak,
    ballots: summary,
    unknown_names,
    quota: contest.quota,
    rounds,
    winners,
    runner_up,
    vacant_seats,
    terms,
    vacant_terms,
    term_counts,
  }
}

// Shuffling the ballots, or the list of terms, never changes the result, or any line of the record.
pub proof fn shuffling_changes_nothing(a: Election, b: Election) {
  require a.candidates == b.candidates, a.seats == b.seats, a.tiebreak == b.tiebreak
  require is_permutation(a.ballots, b.ballots), a.ballots.size <= max_ballots
  require is_permutation(a.terms, b.terms)

  claim if count(a) returns first {
    if count(b) returns second { first == second }
  }

  if count(a) returns first {
    if count(b) returns second {
      order_of_ballots_is_ignored(a.ballots, b.ballots, a.candidates)
      prove first.rounds == second.rounds
      prove a.terms.sorted() == b.terms.sorted()
    }
  }
}

// Terms never change who wins, or any line of the main count.
pub proof fn terms_change_nothing_else(a: Election, b: Election) {
  require b == Election { ..a, terms: b.terms }, a.ballots.size <= max_ballots

  claim if count(a) returns first {
    if count(b) returns second {
      Record { terms, vacant_terms, term_counts, .. } = second
      second == Record { ..first, terms, vacant_terms, term_counts }
    }
  }
}
