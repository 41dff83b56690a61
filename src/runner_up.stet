// Names the runner-up, from the finished rounds of the main count.

import ./decide { as_tie, level_with }
import ./round { Round, Votes }

// The candidate who came closest to a seat without winning one.
pub data RunnerUp {
  name: Text,
  // Their votes in the last round, or if they were eliminated, the votes that they held until then.
  votes: Votes,
  // If several continuing candidates had the most votes, these are all of them, in tiebreak order,
  // and the first is the runner-up. Otherwise it's empty. A tie that decided an elimination is in
  // that round's transfer.
  tied: List<Int>,
}

pub fn find_runner_up(rounds: [Round], candidates: [Text], tiebreak: [Int]) -> RunnerUp? {
  standings = rounds[rounds.size - 1].standings
  continuing = tiebreak.filter(candidate => standings[candidate].status == :continuing)
  if continuing.max_by(candidate => standings[candidate].votes) is some(leader) {
    level = level_with(leader, standings, tiebreak)
    votes = standings[leader].votes
    return RunnerUp { name: candidates[level[0]], votes, tied: as_tie(level) }
  }

  for round in reverse rounds {
    if round.transfer is some(transfer) and transfer.reason == :elimination {
      return RunnerUp { name: candidates[transfer.from], votes: transfer.held, tied: [] }
    }
  }

  none
}
