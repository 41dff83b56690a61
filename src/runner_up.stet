// Names the runner-up, from the finished rounds of the main count.

part proofs/runner_up

import ./decide { Contest, as_tie, level_with }
import ./lists { has_no_repeats }
import ./promises { delivered, each_round_follows, follows }
import ./round { Round, Standing, Transfer, Votes }
import ./runner_up_promises {
  has_standing, is_found_by_the_rules, is_last_out, leads_the_continuing, passes_over_nobody,
}
import ./setup { is_order_of }

// The candidate who came closest to a seat without winning one.
pub data RunnerUp {
  name: Text,
  // Their votes in the last round, or if they were eliminated, the votes that they held until then.
  votes: Votes,
  // If several continuing candidates had the most votes, these are all of them, in tiebreak order,
  // and the first is the runner-up. Otherwise it's empty. A tie that decided an elimination is in
  // that round's transfer.
  tied: List<Int>,
}

pub fn find_runner_up(rounds: [Round], candidates: [Text], contest: Contest) -> RunnerUp? {
  proved require has_no_repeats(candidates), is_order_of(contest.tiebreak, candidates.size)
  proved require contest.quota > 0
  proved require each_round_follows(rounds, contest.seats, contest.quota, contest.tiebreak)
  proved require every round in rounds {
    round.standings.size == candidates.size
      and every standing in round.standings { standing.votes >= 0 }
  }

  spec last = rounds[rounds.size - 1].standings

  claim terminates
  claim never panics
  claim (result is none) == every standing in last { standing.status == :elected }
  claim if result is some(runner_up) {
    candidates.find(runner_up.name) is some(candidate)
      and last[candidate].status != :elected
      and is_found_by_the_rules(runner_up, rounds, candidates, contest.tiebreak)
      and passes_over_nobody(runner_up, rounds)
  }

  tiebreak = contest.tiebreak
  proof the_rules_thin_the_field(rounds, candidates.size, contest.seats, contest.quota, tiebreak)
  standings = rounds[rounds.size - 1].standings
  continuing = tiebreak.filter(candidate => standings[candidate].status == :continuing)
  if continuing.max_by(candidate => standings[candidate].votes) is some(leader) {
    level = level_with(leader, standings, tiebreak)
    votes = standings[leader].votes
    runner_up = RunnerUp { name: candidates[level[0]], votes, tied: as_tie(level) }
    prove leads_the_continuing(runner_up, level[0], last, tiebreak)
    proof the_leader_passes_over_nobody(runner_up, leader, rounds, candidates.size)
    return runner_up
  }

  for at, round in reverse rounds {
    invariant every i in at..rounds.size { not eliminates(rounds[i]) }

    if round.transfer is some(transfer) and transfer.reason == :elimination {
      runner_up = RunnerUp { name: candidates[transfer.from], votes: transfer.held, tied: [] }
      proof the_last_out_passes_over_nobody(runner_up, at, transfer, rounds, candidates.size)
      return runner_up
    }
  }

  proof stays_out(0, rounds.size - 1, rounds, candidates.size)
  none
}
