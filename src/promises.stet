// What a member can check in the record, in the words of RULES.md. Only claims use these, and they
// share no code with the count, so that one slip can't change both.
// Amounts are compared in `units`, which are hundred-thousandths of a vote.

import ./round { Parcel, Reason, Standing, Votes }

// The largest surplus moves. Only if there's none is somebody eliminated, who has the fewest votes.
pub spec fn is_due(reason: Reason, from: Int, before: [Standing], quota: Votes) -> Bool {
  0 <= from < before.size and match reason {
    :surplus => before[from].votes > quota
      and every rival in before { rival.votes <= before[from].votes }
    :elimination => before[from].status == :continuing and every rival in before {
      rival.votes <= quota and (rival.status != :continuing or rival.votes >= before[from].votes)
    }
  }
}

// If anyone stood level with the candidate who was picked, all of them are listed in tiebreak
// order, and the pick is the first for a surplus, or the last for an elimination.
pub spec fn shows_any_tie(
  reason: Reason,
  from: Int,
  tied: [Int],
  before: [Standing],
  tiebreak: [Int],
) -> Bool {
  level = tiebreak.filter(other => before.get(other) == before.get(from))
  pick = if reason == :surplus { level.first() } else { level.last() }
  pick == from and if level.size > 1 { tied == level } else { tied.size == 0 }
}

pub spec fn remaining(standings: [Standing]) -> Int {
  standings.count(standing => standing.status != :eliminated)
}

// A continuing candidate is elected on reaching the quota, or when all who remain fit the seats.
pub spec fn has_won(standing: Standing, remaining: Int, seats: Int, quota: Votes) -> Bool {
  standing.status == :continuing and (standing.votes >= quota or remaining <= seats)
}

// The parcels hold all the ballots that made up `held`, and each moves on at its share of `moved`.
pub spec fn are_valued_rightly(parcels: [Parcel], held: Votes, moved: Votes) -> Bool {
  worth_before(parcels) == held.units
    and every parcel in parcels { is_valued_rightly(parcel, held, moved) }
}

pub spec fn is_valued_rightly(parcel: Parcel, held: Votes, moved: Votes) -> Bool {
  parcel.ballots >= 1
    and parcel.worth_before >= 0
    and parcel.worth_after.units == new_worth(parcel.worth_before.units, held.units, moved.units)
    and parcel.votes.units == parcel.ballots * parcel.worth_after.units
}

pub spec fn new_worth(worth: Int, held: Int, moved: Int) -> Int {
  if moved < held and held > 0 { worth * moved / held } else { worth }
}

pub spec fn worth_before(parcels: [Parcel]) -> Int {
  parcels.sum(parcel => parcel.ballots * parcel.worth_before.units)
}

pub spec fn worth_after(parcels: [Parcel]) -> Int { parcels.sum(parcel => parcel.votes.units) }

pub spec fn ballots_in(parcels: [Parcel]) -> Int { parcels.sum(parcel => parcel.ballots) }

// The votes that went to a candidate, or with `none` those that were exhausted.
pub spec fn delivered(parcels: [Parcel], to: Int?) -> Int {
  parcels.sum(parcel => if parcel.to == to { parcel.votes.units } else { 0 })
}

// A place is a continuing candidate, or none for exhausted ballots.
pub spec fn can_receive(to: Int?, standings: [Standing]) -> Bool {
  candidate = to else return true
  0 <= candidate < standings.size and standings[candidate].status == :continuing
}

// Rounding never makes up a vote, and loses at most 0.00001 for each ballot.
pub proof fn rounding_loses_little(parcels: [Parcel], held: Votes, moved: Votes) {
  require 0 <= moved <= held, are_valued_rightly(parcels, held, moved)

  claim 0 <= moved.units - worth_after(parcels) <= ballots_in(parcels)
  claim if moved == held { worth_after(parcels) == moved.units }
  claim every parcel in parcels { parcel.votes >= 0 }

  if moved < held { shares_add_up(parcels, held, moved) }
}

proof fn shares_add_up(parcels: [Parcel], held: Votes, moved: Votes) {
  require 0 <= moved < held, every parcel in parcels { is_valued_rightly(parcel, held, moved) }

  claim worth_after(parcels) * held.units <= worth_before(parcels) * moved.units
  claim worth_before(parcels) * moved.units
    <= (worth_after(parcels) + ballots_in(parcels)) * held.units

  if parcels.last() is some(last) {
    shares_add_up(parcels[..parcels.size - 1], held, moved)
    share_is_close(last, held, moved)
  }
}

proof fn share_is_close(parcel: Parcel, held: Votes, moved: Votes) {
  require 0 <= moved < held, is_valued_rightly(parcel, held, moved)

  claim parcel.votes.units * held.units <= parcel.ballots * parcel.worth_before.units * moved.units
  claim parcel.ballots * parcel.worth_before.units * moved.units
    <= (parcel.votes.units + parcel.ballots) * held.units
}
