// What a member can check about the runner-up, in the words of RULES.md. Only claims use these, and
// they share no code with the count.

import ./round { Round, Standing }
import ./runner_up { RunnerUp }

// The runner-up leads those who are still continuing, or if nobody is, was the last eliminated.
pub spec fn is_found_by_the_rules(
  runner_up: RunnerUp,
  rounds: [Round],
  candidates: [Text],
  tiebreak: [Int],
) -> Bool {
  opaque

  last = rounds.last() else return false
  candidate = candidates.find(runner_up.name) else return false
  if last.standings.any(standing => standing.status == :continuing) {
    leads_the_continuing(runner_up, candidate, last.standings, tiebreak)
  } else {
    runner_up.tied.size == 0 and any i in 1..rounds.size {
      has_standing(rounds[i - 1].standings, candidate, runner_up)
        and is_last_out(candidate, rounds[i].standings, last.standings)
    }
  }
}

// If anyone who's continuing is level with the leader, all of them are listed in tiebreak order,
// and the first is the runner-up.
pub spec fn leads_the_continuing(
  runner_up: RunnerUp,
  candidate: Int,
  last: [Standing],
  tiebreak: [Int],
) -> Bool {
  level = tiebreak.filter(other => has_standing(last, other, runner_up))
  (every rival in last {
    rival.status != :continuing or rival.votes <= runner_up.votes
  })
    and level.first() == candidate
    and if level.size > 1 { runner_up.tied == level } else { runner_up.tied.size == 0 }
}

// The candidate is continuing, with just the votes that the record gives the runner-up.
pub spec fn has_standing(standings: [Standing], candidate: Int, runner_up: RunnerUp) -> Bool {
  standings.get(candidate) is some(own)
    and own.status == :continuing
    and own.votes == runner_up.votes
}

// The candidate is eliminated in these standings, and nobody else is between then and the last.
pub spec fn is_last_out(candidate: Int, then: [Standing], last: [Standing]) -> Bool {
  then.size == last.size
    and 0 <= candidate < then.size
    and then[candidate].status == :eliminated
    and every other, standing in last {
      (standing.status == :eliminated) == (then[other].status == :eliminated)
    }
}

// Nobody who lost ever had more votes than the record gives the runner-up. This doesn't look at how
// the runner-up is found, so it would catch a mistake in that rule.
pub spec fn passes_over_nobody(runner_up: RunnerUp, rounds: [Round]) -> Bool {
  opaque

  last = rounds.last() else return false
  every round in rounds {
    round.standings.size == last.standings.size and every candidate, standing in round.standings {
      last.standings[candidate].status == :elected or standing.votes <= runner_up.votes
    }
  }
}
