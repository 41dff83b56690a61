// Why a record that matches its ballots gives nobody votes that weren't theirs, and withholds none.

import ../ballot { Ballot }
import ../lists { has_no_repeats }
import ../marks { choices_above, choices_on, is_what_is_left, rankings_on }
import ../promises {
  ballots_naming, delivered, each_round_follows, follows, has_only_own_votes, has_own_first_marks,
}
import ../round { Round, Votes }
import ../trail {
  has_passed_on_surplus, matches_ballots, spot_after, totals_match_ballots, votes_with,
}

// The choices are all named on the ballot, and begin with anyone who's alone at its first rank.
pub spec fn is_true_to_marks(choices: [Int], ranks: [List<Text>], candidates: [Text]) -> Bool {
  (every choice in choices {
    0 <= choice < candidates.size and any names in ranks { names.has(candidates[choice]) }
  })
    and every candidate, name in candidates {
      if ranks.first() == [name] { choices.first() == candidate }
    }
}

pub spec fn are_true_to_marks(
  rankings: [List<Int>],
  ballots: [Ballot],
  candidates: [Text],
) -> Bool {
  rankings.size == ballots.size
    and every at, ballot in ballots { is_true_to_marks(rankings[at], ballot.ranks, candidates) }
}

pub proof fn reading_is_true_to_marks(ballots: [Ballot], candidates: [Text]) {
  require has_no_repeats(candidates)

  claim are_true_to_marks(rankings_on(ballots, candidates), ballots, candidates)

  prove every ballot in ballots {
    every candidate, name in candidates {
      if ballot.ranks.first() == [name] {
        choices_on(ballot.ranks, candidates).first() == candidate
      }
    }
  } by {
    if ballot.ranks.first() == [name] {
      first_mark_is_first_choice(candidate, ballot.ranks, candidates)
    }
  }
}

pub proof fn first_marks_are_counted(
  rounds: [Round],
  rankings: [List<Int>],
  ballots: [Ballot],
  candidates: [Text],
  quota: Votes,
) {
  require are_true_to_marks(rankings, ballots, candidates), quota > 0
  require rounds.size >= 1, rounds[0].standings.size == candidates.size
  require matches_ballots(rounds, rankings, quota)

  claim has_own_first_marks(rounds[0], ballots, candidates)

  prove every candidate, name in candidates {
    votes_with(candidate, rankings, rounds[..1])
      >= 100_000 * ballots.count(ballot => ballot.ranks.first() == [name])
  }
}

proof fn first_mark_is_first_choice(candidate: Int, ranks: [List<Text>], candidates: [Text]) {
  require has_no_repeats(candidates), 0 <= candidate < candidates.size
  require ranks.first() == [candidates[candidate]]

  claim choices_on(ranks, candidates).first() == candidate

  is_what_is_left([candidate], ranks, 0, candidates)
  prove every at in 1..=ranks.size { choices_above(ranks, at, candidates).first() == candidate }
}

pub proof fn votes_come_from_marks(
  rounds: [Round],
  rankings: [List<Int>],
  ballots: [Ballot],
  candidates: [Text],
  seats: Int,
  quota: Votes,
  tiebreak: [Int],
) {
  require quota > 0,
    every round in rounds {
      round.standings.size == candidates.size
        and every standing in round.standings { standing.votes >= 0 }
    }

  require each_round_follows(rounds, seats, quota, tiebreak)
  require are_true_to_marks(rankings, ballots, candidates)
  require matches_ballots(rounds, rankings, quota)

  claim every round in rounds { has_only_own_votes(round, ballots, candidates) }

  prove every i, round in rounds { has_only_own_votes(round, ballots, candidates) } by {
    prove every candidate, name in candidates {
      round.standings[candidate].votes.units <= 100_000 * ballots_naming(name, ballots)
    } by {
      candidate_has_only_own_votes(
        candidate, i, rounds, rankings, ballots, candidates, seats, quota, tiebreak,
      )
    }
  }
}

// Until their surplus moves, a candidate's votes are ballots that they hold. Then they get no more.
proof fn candidate_has_only_own_votes(
  candidate: Int,
  i: Int,
  rounds: [Round],
  rankings: [List<Int>],
  ballots: [Ballot],
  candidates: [Text],
  seats: Int,
  quota: Votes,
  tiebreak: [Int],
) {
  require 0 <= candidate < candidates.size, 0 <= i < rounds.size
  require quota > 0,
    every round in rounds {
      round.standings.size == candidates.size
        and every standing in round.standings { standing.votes >= 0 }
    }

  require each_round_follows(rounds, seats, quota, tiebreak)
  require are_true_to_marks(rankings, ballots, candidates)
  require matches_ballots(rounds, rankings, quota)

  spec standing = rounds[i].standings[candidate]

  claim standing.votes.units <= 100_000 * ballots_naming(candidates[candidate], ballots)
  claim if standing.status == :continuing {
    standing.votes < quota and not has_passed_on_surplus(candidate, rounds[..i + 1])
  }

  prove totals_match_ballots(rankings, rounds[..i + 1], quota)

  held_ballots_name_their_holder(candidate, rounds[..i + 1], rankings, ballots, candidates)
  if i > 0 {
    candidate_has_only_own_votes(
      candidate,
      i - 1,
      rounds,
      rankings,
      ballots,
      candidates,
      seats,
      quota,
      tiebreak,
    )
    prove follows(rounds[i - 1], rounds[i], seats, quota, tiebreak)
    if rounds[i].transfer is some(transfer) {
      prove rounds[i - 1].standings[candidate].status == :continuing
        or delivered(transfer.parcels, candidate) == 0
    }
  }
}

proof fn held_ballots_name_their_holder(
  candidate: Int,
  rounds: [Round],
  rankings: [List<Int>],
  ballots: [Ballot],
  candidates: [Text],
) {
  require are_true_to_marks(rankings, ballots, candidates), 0 <= candidate < candidates.size
  require every round in rounds {
    if round.transfer is some(transfer) { transfer.moved >= 0 }
  }

  claim votes_with(candidate, rankings, rounds)
    <= 100_000 * ballots_naming(candidates[candidate], ballots)

  if ballots.size > 0 {
    last = ballots.size - 1
    held_ballots_name_their_holder(candidate, rounds, rankings[..last], ballots[..last], candidates)
    stays_on_its_choices(rankings[last], rounds)
  }
}

proof fn stays_on_its_choices(choices: [Int], rounds: [Round]) {
  require every round in rounds {
    if round.transfer is some(transfer) { transfer.moved >= 0 }
  }

  claim 0 <= spot_after(choices, rounds).worth <= 100_000
  claim if spot_after(choices, rounds).holder is some(holder) { choices.has(holder) }

  if rounds.size > 1 { stays_on_its_choices(choices, rounds[..rounds.size - 1]) }
}
