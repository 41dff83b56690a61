// What a member can check in the record, in the words of RULES.md. Only claims use these, and they
// share no code with the count, so that one slip can't change both.
// Amounts are compared in `units`, which are hundred-thousandths of a vote.

import ./round { Reason, Standing, Votes }

// The largest surplus moves. Only if there's none is somebody eliminated, who has the fewest votes.
pub spec fn is_due(reason: Reason, from: Int, before: [Standing], quota: Votes) -> Bool {
  0 <= from < before.size and match reason {
    :surplus => before[from].votes > quota
      and every rival in before { rival.votes <= before[from].votes }
    :elimination => before[from].status == :continuing and every rival in before {
      rival.votes <= quota and (rival.status != :continuing or rival.votes >= before[from].votes)
    }
  }
}

// If anyone stood level with the candidate who was picked, all of them are listed in tiebreak
// order, and the pick is the first for a surplus, or the last for an elimination.
pub spec fn shows_any_tie(
  reason: Reason,
  from: Int,
  tied: [Int],
  before: [Standing],
  tiebreak: [Int],
) -> Bool {
  level = tiebreak.filter(other => before.get(other) == before.get(from))
  pick = if reason == :surplus { level.first() } else { level.last() }
  pick == from and if level.size > 1 { tied == level } else { tied.size == 0 }
}

pub spec fn remaining(standings: [Standing]) -> Int {
  standings.count(standing => standing.status != :eliminated)
}

// A continuing candidate is elected on reaching the quota, or when all who remain fit the seats.
pub spec fn has_won(standing: Standing, remaining: Int, seats: Int, quota: Votes) -> Bool {
  standing.status == :continuing and (standing.votes >= quota or remaining <= seats)
}
