// Follows each ballot through the record, as its member could with RULES.md, and says that the
// record is just what those ballots add up to. Only claims use these, and they know nothing of the
// count's piles. A ranking is one ballot's choices, and a worth is in hundred-thousandths of a
// vote.

import ./promises { can_receive, new_worth }
import ./round { Parcel, Round, Standing, Votes }

// Who holds a ballot, and what it's worth. Nobody holds one that's exhausted, or wasn't counted.
pub spec data Spot { holder: Int?, worth: Int }

// Where a ballot is at the end of these rounds, which begin with round 1.
pub spec fn spot_after(choices: [Int], rounds: [Round]) -> Spot {
  claim if choices.is_empty() { result.holder is none and result.worth == 0 }

  if rounds.size <= 1 {
    return Spot { holder: choices.first(), worth: if choices.is_empty() { 0 } else { 100_000 } }
  }

  earlier = rounds[..rounds.size - 1]
  spot = spot_after(choices, earlier)
  transfer = rounds[rounds.size - 1].transfer else return spot
  if spot.holder != transfer.from { return spot }
  Spot {
    holder: highest_continuing(choices, rounds[rounds.size - 2].standings, transfer.from),
    worth: new_worth(spot.worth, transfer.held.units, transfer.moved.units),
  }
}

// A ballot that leaves a candidate goes to its highest choice who's still continuing.
pub spec fn highest_continuing(choices: [Int], before: [Standing], from: Int) -> Int? {
  claim result != from and can_receive(result, before)

  choices.first_where(choice => choice != from and can_receive(choice, before))
}

// What the ballots that a candidate holds are worth, or with `none` the exhausted ones.
pub spec fn votes_with(holder: Int?, rankings: [List<Int>], rounds: [Round]) -> Int {
  rankings.sum(choices => worth_to(holder, spot_after(choices, rounds)))
}

pub spec fn worth_to(holder: Int?, spot: Spot) -> Int {
  if spot.holder == holder { spot.worth } else { 0 }
}

pub spec fn has_passed_on_surplus(candidate: Int, rounds: [Round]) -> Bool {
  any round in rounds {
    round.transfer is some(transfer) and transfer.reason == :surplus and transfer.from == candidate
  }
}

// In the last of these rounds, each candidate's votes are the ballots that they hold, or the quota
// if their surplus has moved. The exhausted votes are the ballots that nobody holds.
pub spec fn totals_match_ballots(rankings: [List<Int>], rounds: [Round], quota: Votes) -> Bool {
  rounds.last() is some(round)
    and round.exhausted.units == votes_with(none, rankings, rounds)
    and every candidate, standing in round.standings {
      kept = if has_passed_on_surplus(candidate, rounds) { quota.units } else { 0 }
      standing.votes.units == kept + votes_with(candidate, rankings, rounds)
    }
}

// For each place and worth, the last of these rounds lists as many ballots as really moved there.
pub spec fn parcels_match_ballots(rankings: [List<Int>], rounds: [Round]) -> Bool {
  round = rounds.last() else return false
  transfer = round.transfer else return true
  every to: Int? {
    every worth: Int {
      ballots_listed(transfer.parcels, to, worth)
        == rankings.count(choices => goes(choices, rounds, transfer.from, to, worth))
    }
  }
}

// The last of these rounds takes a ballot of this worth from one candidate to this place.
pub spec fn goes(choices: [Int], rounds: [Round], from: Int, to: Int?, worth: Int) -> Bool {
  rounds.size >= 1
    and spot_after(choices, rounds[..rounds.size - 1]) == Spot { holder: from, worth }
    and spot_after(choices, rounds).holder == to
}

pub spec fn ballots_listed(parcels: [Parcel], to: Int?, worth: Int) -> Int {
  parcels.sum(parcel => if parcel.to == to and parcel.worth_before.units == worth {
    parcel.ballots
  } else {
    0
  })
}

// Every round's totals and parcels are just what the ballots' own trails add up to.
pub spec fn matches_ballots(rounds: [Round], rankings: [List<Int>], quota: Votes) -> Bool {
  opaque

  every so_far in 1..=rounds.size {
    totals_match_ballots(rankings, rounds[..so_far], quota)
      and parcels_match_ballots(rankings, rounds[..so_far])
  }
}
