// What a member can check in the record, in the words of RULES.md. Only claims use these, and they
// share no code with the count, so that one slip can't change both.
// Amounts are compared in `units`, which are hundred-thousandths of a vote.

import ./ballot { Ballot }
import ./round { Parcel, Reason, Round, Standing, Status, Transfer, Votes }
import ./unknown_names { UnknownName }

// Every vote is with a candidate, exhausted, or lost to rounding, and no amount is negative.
pub spec fn accounts_for(round: Round, ballots: Int) -> Bool {
  votes_held(round.standings) + round.exhausted.units + round.lost_to_rounding.units
      == ballots * 100_000
    and round.exhausted >= 0
    and round.lost_to_rounding >= 0
    and every standing in round.standings { standing.votes >= 0 }
}

pub spec fn votes_held(standings: [Standing]) -> Int {
  standings.sum(standing => standing.votes.units)
}

// Nobody is eliminated while another remaining candidate has fewer votes.
pub spec fn eliminates_only_the_lowest(before: [Standing], after: [Standing]) -> Bool {
  after.size == before.size and every candidate, standing in before {
    if standing.status != :eliminated and after[candidate].status == :eliminated {
      every rival in before { rival.status == :eliminated or rival.votes >= standing.votes }
    }
  }
}

// Nobody has more votes than there are ballots with their name on. This and the next look at the
// bare marks, so they'd catch a mistake in the rules for reading or moving a ballot.
pub spec fn has_only_own_votes(round: Round, ballots: [Ballot], candidates: [Text]) -> Bool {
  round.standings.size == candidates.size and every candidate, name in candidates {
    round.standings[candidate].votes.units <= 100_000 * ballots_naming(name, ballots)
  }
}

pub spec fn ballots_naming(name: Str, ballots: [Ballot]) -> Int {
  ballots.count(ballot => ballot.ranks.any(names => names.has(name)))
}

// No candidate is listed as unknown, and no name with more ballots than it's on, or with none.
pub spec fn lists_only_marked_unknown_names(
  listed: [UnknownName],
  ballots: [Ballot],
  candidates: [Text],
) -> Bool {
  opaque

  every unknown in listed {
    not candidates.has(unknown.name)
      and 1 <= unknown.ballots <= ballots_naming(unknown.name, ballots)
  }
}

// Every name at a ballot's first rank is a candidate's, or is listed as unknown.
pub spec fn lists_first_rank_unknown_names(
  listed: [UnknownName],
  ballots: [Ballot],
  candidates: [Text],
) -> Bool {
  opaque

  every ballot in ballots {
    if ballot.ranks.first() is some(names) {
      every name in names {
        candidates.has(name) or any unknown in listed { unknown.name == name }
      }
    }
  }
}

// Everyone has a whole vote for each ballot that has their name alone at its first rank.
pub spec fn has_own_first_marks(round: Round, ballots: [Ballot], candidates: [Text]) -> Bool {
  round.standings.size == candidates.size and every candidate, name in candidates {
    round.standings[candidate].votes.units
      >= 100_000 * ballots.count(ballot => ballot.ranks.first() == [name])
  }
}

// There's a first round, and each later one follows from the one before it.
pub spec fn each_round_follows(rounds: [Round], seats: Int, quota: Votes, tiebreak: [Int]) -> Bool {
  rounds.size >= 1
    and begins(rounds[0], seats, quota)
    and every i in 1..rounds.size { follows(rounds[i - 1], rounds[i], seats, quota, tiebreak) }
}

// The round can be worked out from the one before it and its own list of parcels.
pub spec fn follows(
  before: Round,
  after: Round,
  seats: Int,
  quota: Votes,
  tiebreak: [Int],
) -> Bool {
  after.transfer is some(transfer)
    and is_due(transfer.reason, transfer.from, before.standings, quota)
    and shows_any_tie(transfer.reason, transfer.from, transfer.tied, before.standings, tiebreak)
    and adds_up(transfer, before.standings, quota)
    and carries_totals(before, after, transfer)
    and carries_statuses(before.standings, after, transfer, seats, quota)
}

// A transfer's own arithmetic is right, and its ballots go only to continuing candidates.
pub spec fn adds_up(transfer: Transfer, before: [Standing], quota: Votes) -> Bool {
  Transfer { reason, from, held, moved, parcels, lost_to_rounding, .. } = transfer
  0 <= from < before.size
    and held == before[from].votes
    and moved.units == held.units - (if reason == :surplus { quota.units } else { 0 })
    and are_valued_rightly(parcels, held, moved)
    and lost_to_rounding.units == moved.units - worth_after(parcels)
    and 0 <= lost_to_rounding.units <= (if reason == :surplus { ballots_in(parcels) } else { 0 })
    and every parcel in parcels { parcel.to != from and can_receive(parcel.to, before) }
}

// Each total changes by just what the transfer lists.
pub spec fn carries_totals(before: Round, after: Round, transfer: Transfer) -> Bool {
  after.exhausted.units == before.exhausted.units + delivered(transfer.parcels, none)
    and after.lost_to_rounding.units
      == before.lost_to_rounding.units + transfer.lost_to_rounding.units
    and after.standings.size == before.standings.size
    and every candidate, standing in before.standings {
      given = if candidate == transfer.from { transfer.moved.units } else { 0 }
      after.standings[candidate].votes.units
        == standing.votes.units - given + delivered(transfer.parcels, candidate)
    }
}

// A status changes only by the transfer's elimination, or by a win that the round announces.
pub spec fn carries_statuses(
  before: [Standing],
  after: Round,
  transfer: Transfer,
  seats: Int,
  quota: Votes,
) -> Bool {
  after.standings.size == before.size and every candidate, standing in before {
    is_out = transfer.reason == :elimination and candidate == transfer.from
    is_judged_rightly(
      after,
      candidate,
      if is_out { :eliminated } else { standing.status },
      seats,
      quota,
    )
  }
}

// The first round moves and loses nothing, and everyone begins it as a continuing candidate.
pub spec fn begins(round: Round, seats: Int, quota: Votes) -> Bool {
  round.transfer is none
    and round.exhausted == 0
    and round.lost_to_rounding == 0
    and every candidate in 0..round.standings.size {
      is_judged_rightly(round, candidate, :continuing, seats, quota)
    }
}

// A candidate who had this status after the round's transfer is elected just if they've won.
pub spec fn is_judged_rightly(
  round: Round,
  candidate: Int,
  status: Status,
  seats: Int,
  quota: Votes,
) -> Bool {
  standing = round.standings.get(candidate) else return false
  has_seat = has_won(Standing { ..standing, status }, remaining(round.standings), seats, quota)
  round.elected.has(candidate) == has_seat
    and standing.status == (if has_seat { :elected } else { status })
}

pub spec fn seated(standings: [Standing]) -> Int {
  standings.count(standing => standing.status == :elected)
}

pub spec fn names_elected(candidates: [Text], standings: [Standing]) -> [Text] {
  range_list(0, min(candidates.size, standings.size))
    .filter(at => standings[at].status == :elected)
    .map(at => candidates[at])
}

// The count is over once the seats are filled, or nobody is continuing.
pub spec fn is_final(round: Round, seats: Int) -> Bool {
  seated(round.standings) >= seats
    or every standing in round.standings { standing.status != :continuing }
}

// The largest surplus moves. Only if there's none is somebody eliminated, who has the fewest votes.
pub spec fn is_due(reason: Reason, from: Int, before: [Standing], quota: Votes) -> Bool {
  0 <= from < before.size and match reason {
    :surplus => before[from].votes > quota
      and every rival in before { rival.votes <= before[from].votes }
    :elimination => before[from].status == :continuing and every rival in before {
      rival.votes <= quota and (rival.status != :continuing or rival.votes >= before[from].votes)
    }
  }
}

// If anyone stood level with the candidate who was picked, all of them are listed in tiebreak
// order, and the pick is the first for a surplus, or the last for an elimination.
pub spec fn shows_any_tie(
  reason: Reason,
  from: Int,
  tied: [Int],
  before: [Standing],
  tiebreak: [Int],
) -> Bool {
  level = tiebreak.filter(other => is_level_with(other, from, before))
  pick = if reason == :surplus { level.first() } else { level.last() }
  pick == from and if level.size > 1 { tied == level } else { tied.size == 0 }
}

// A tie is a matter of votes alone, among those who remain. Nothing else in a standing may hide
// one.
spec fn is_level_with(other: Int, candidate: Int, standings: [Standing]) -> Bool {
  standings.get(other) is some(rival)
    and standings.get(candidate) is some(own)
    and rival.status != :eliminated
    and rival.votes == own.votes
}

pub spec fn remaining(standings: [Standing]) -> Int {
  standings.count(standing => standing.status != :eliminated)
}

// A continuing candidate is elected on reaching the quota, or when all who remain fit the seats.
pub spec fn has_won(standing: Standing, remaining: Int, seats: Int, quota: Votes) -> Bool {
  standing.status == :continuing and (standing.votes >= quota or remaining <= seats)
}

// The parcels hold all the ballots that made up `held`, and each moves on at its share of `moved`.
pub spec fn are_valued_rightly(parcels: [Parcel], held: Votes, moved: Votes) -> Bool {
  worth_before(parcels) == held.units
    and every parcel in parcels { is_valued_rightly(parcel, held, moved) }
}

pub spec fn is_valued_rightly(parcel: Parcel, held: Votes, moved: Votes) -> Bool {
  parcel.ballots >= 1
    and parcel.worth_before >= 0
    and parcel.worth_after.units == new_worth(parcel.worth_before.units, held.units, moved.units)
    and parcel.votes.units == parcel.ballots * parcel.worth_after.units
}

pub spec fn new_worth(worth: Int, held: Int, moved: Int) -> Int {
  if moved < held and held > 0 { worth * moved / held } else { worth }
}

pub spec fn worth_before(parcels: [Parcel]) -> Int {
  parcels.sum(parcel => parcel.ballots * parcel.worth_before.units)
}

pub spec fn worth_after(parcels: [Parcel]) -> Int { parcels.sum(parcel => parcel.votes.units) }

pub spec fn ballots_in(parcels: [Parcel]) -> Int { parcels.sum(parcel => parcel.ballots) }

// The votes that went to a candidate, or with `none` those that were exhausted.
pub spec fn delivered(parcels: [Parcel], to: Int?) -> Int {
  parcels.sum(parcel => if parcel.to == to { parcel.votes.units } else { 0 })
}

// A place is a continuing candidate, or none for exhausted ballots.
pub spec fn can_receive(to: Int?, standings: [Standing]) -> Bool {
  candidate = to else return true
  0 <= candidate < standings.size and standings[candidate].status == :continuing
}

// Those elected, and the parcels, are each listed once, in the order that round.stet gives.
pub spec fn is_listed_in_order(round: Round) -> Bool {
  are_in_order(round.elected, round.standings.size)
    and if round.transfer is some(transfer) { are_parcels_in_order(transfer.parcels) }
}

pub spec fn are_in_order(positions: [Int], candidates: Int) -> Bool {
  every i, position in positions {
    0 <= position < candidates and (i == 0 or positions[i - 1] < position)
  }
}

pub spec fn are_parcels_in_order(parcels: [Parcel]) -> Bool {
  opaque

  every i in 1..parcels.size {
    comes_before(
      parcels[i - 1].to,
      parcels[i - 1].worth_before,
      parcels[i].to,
      parcels[i].worth_before,
    )
  }
}

// Places go in the candidates' order, with exhausted last. For one place, more worth goes first.
pub spec fn comes_before(to: Int?, worth: Votes, other_to: Int?, other_worth: Votes) -> Bool {
  if to == other_to { return worth > other_worth }
  place = to else return false
  other_place = other_to else return true
  place < other_place
}
