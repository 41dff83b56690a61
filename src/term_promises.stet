// What a member can check about the terms of office, in the words of RULES.md. Only claims use
// these, and they share no code with the count.

import ./promises {
  accounts_for, begins, eliminates_only_the_lowest, follows, is_final, is_listed_in_order,
  names_elected,
}
import ./term_count { TermCount }

// A term count makes each promise that the main count does about how its rounds go.
pub spec fn follows_the_rules(held: TermCount) -> Bool {
  opaque

  TermCount { candidates, seats, tiebreak, ballots_used, quota, rounds, elected, .. } = held
  seats >= 1
    and quota.units == (ballots_used / (seats + 1) + 1) * 100_000
    and rounds.size >= 1
    and begins(rounds[0], seats, quota)
    and (every i in 1..rounds.size {
      follows(rounds[i - 1], rounds[i], seats, quota, tiebreak)
        and eliminates_only_the_lowest(rounds[i - 1].standings, rounds[i].standings)
    })
    and (every i, round in rounds { is_final(round, seats) == (i == rounds.size - 1) })
    and (every round in rounds {
      round.standings.size == candidates.size
        and accounts_for(round, ballots_used)
        and is_listed_in_order(round)
        and every candidate, standing in round.standings {
          standing.votes < quota or elected.has(candidates[candidate])
        }
    })
    and elected == names_elected(candidates, rounds[rounds.size - 1].standings)
    and elected.size == seats
}

// These choices in order, less anyone who isn't taking part, as positions among those who are.
pub spec fn among(choices: [Int], candidates: [Text], taking_part: [Text]) -> [Int] {
  claim every place in result {
    0 <= place < taking_part.size and any choice in choices {
      0 <= choice < candidates.size and candidates[choice] == taking_part[place]
    }
  }

  last = choices.last() else return []
  earlier = among(choices[..choices.size - 1], candidates, taking_part)
  name = candidates.get(last) else return earlier
  place = taking_part.find(name) else return earlier
  earlier + [place]
}
