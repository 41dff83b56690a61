// Why there's a runner-up whenever somebody loses, and why no other loser ever had more votes.

part of runner_up

// All that naming the runner-up needs to know about the rounds.
spec fn each_round_thins_the_field(rounds: [Round], candidates: Int) -> Bool {
  rounds.size >= 1
    and (every round in rounds { round.standings.size == candidates })
    and rounds[0].transfer is none
    and (every standing in rounds[0].standings { standing.status != :eliminated })
    and every i in 1..rounds.size { thins_the_field(rounds[i - 1].standings, rounds[i]) }
}

// Only the lowest is eliminated, nobody comes back, and a continuing candidate never loses votes.
spec fn thins_the_field(before: [Standing], after: Round) -> Bool {
  Transfer { reason, from, held, .. } = after.transfer else return false
  after.standings.size == before.size
    and 0 <= from < before.size
    and held == before[from].votes
    and (reason != :elimination or before[from].status == :continuing)
    and every candidate, earlier in before {
      later = after.standings[candidate]
      is_out = reason == :elimination and candidate == from
      (later.status == :eliminated) == (earlier.status == :eliminated or is_out)
        and (later.status != :eliminated or later.votes <= earlier.votes)
        and (later.status != :continuing
          or (earlier.status == :continuing and later.votes >= earlier.votes))
        and (reason != :elimination or earlier.status != :continuing or earlier.votes >= held)
    }
}

proof fn the_rules_thin_the_field(
  rounds: [Round],
  candidates: Int,
  seats: Int,
  quota: Votes,
  tiebreak: [Int],
) {
  require quota > 0, each_round_follows(rounds, seats, quota, tiebreak)
  require every round in rounds {
    round.standings.size == candidates and every standing in round.standings { standing.votes >= 0 }
  }

  claim each_round_thins_the_field(rounds, candidates)

  prove every i in 1..rounds.size { thins_the_field(rounds[i - 1].standings, rounds[i]) } by {
    a_round_thins_the_field(rounds[i - 1], rounds[i], seats, quota, tiebreak)
  }
}

proof fn a_round_thins_the_field(
  before: Round,
  after: Round,
  seats: Int,
  quota: Votes,
  tiebreak: [Int],
) {
  require quota > 0, follows(before, after, seats, quota, tiebreak)
  require every standing in before.standings {
    standing.votes >= 0 and (standing.status != :continuing or standing.votes < quota)
  }

  claim thins_the_field(before.standings, after)

  if after.transfer is some(transfer) {
    prove every parcel in transfer.parcels { parcel.votes >= 0 }
    prove every candidate, standing in before.standings {
      delivered(transfer.parcels, candidate) >= 0
        and (standing.status == :continuing or delivered(transfer.parcels, candidate) == 0)
        and (candidate != transfer.from or delivered(transfer.parcels, candidate) == 0)
    }
  }
}

// Up to round k, a rival who's continuing in it has as many votes as they've ever had, and as
// anyone who's out ever had.
proof fn was_never_ahead(candidate: Int, rival: Int, k: Int, rounds: [Round], candidates: Int) {
  require each_round_thins_the_field(rounds, candidates), 0 <= k < rounds.size
  require 0 <= candidate < candidates, 0 <= rival < candidates
  require rounds[k].standings[rival].status == :continuing
  require candidate == rival or rounds[k].standings[candidate].status == :eliminated

  claim every i in 0..=k {
    rounds[i].standings[candidate].votes <= rounds[k].standings[rival].votes
  }

  if k > 0 {
    is_just_out = rounds[k - 1].standings[candidate].status == :continuing
    was_never_ahead(
      candidate,
      if is_just_out { candidate } else { rival },
      k - 1,
      rounds,
      candidates,
    )
  }
}

proof fn the_leader_passes_over_nobody(
  runner_up: RunnerUp,
  leader: Int,
  rounds: [Round],
  candidates: Int,
) {
  require each_round_thins_the_field(rounds, candidates)

  spec last = rounds[rounds.size - 1].standings

  require has_standing(last, leader, runner_up)
  require every rival in last {
    rival.status != :continuing or rival.votes <= runner_up.votes
  }

  claim passes_over_nobody(runner_up, rounds)

  prove every candidate, standing in last {
    if standing.status != :elected {
      every round in rounds { round.standings[candidate].votes <= runner_up.votes }
    }
  } by {
    if standing.status != :elected {
      rival = if standing.status == :continuing { candidate } else { leader }
      was_never_ahead(candidate, rival, rounds.size - 1, rounds, candidates)
    }
  }
}

// With no elimination after round k, the same candidates are out from then on, and gain no votes.
proof fn stays_out(k: Int, later: Int, rounds: [Round], candidates: Int) {
  require each_round_thins_the_field(rounds, candidates), 0 <= k <= later < rounds.size
  require every i in k + 1..rounds.size { not eliminates(rounds[i]) }

  claim every candidate, standing in rounds[later].standings {
    then = rounds[k].standings[candidate]
    (standing.status == :eliminated) == (then.status == :eliminated)
      and (standing.status != :eliminated or standing.votes <= then.votes)
  }

  if later > k { stays_out(k, later - 1, rounds, candidates) }
}

spec fn eliminates(round: Round) -> Bool {
  round.transfer is some(transfer) and transfer.reason == :elimination
}

proof fn the_last_out_passes_over_nobody(
  runner_up: RunnerUp,
  k: Int,
  transfer: Transfer,
  rounds: [Round],
  candidates: Int,
) {
  require each_round_thins_the_field(rounds, candidates), 1 <= k < rounds.size
  require rounds[k].transfer == transfer, transfer.reason == :elimination
  require runner_up.votes == transfer.held
  require every i in k + 1..rounds.size { not eliminates(rounds[i]) }

  spec last = rounds[rounds.size - 1].standings

  require every standing in last { standing.status != :continuing }

  claim has_standing(rounds[k - 1].standings, transfer.from, runner_up)
  claim is_last_out(transfer.from, rounds[k].standings, last)
  claim passes_over_nobody(runner_up, rounds)

  stays_out(k, rounds.size - 1, rounds, candidates)
  prove every candidate, standing in last {
    if standing.status == :eliminated {
      every round in rounds { round.standings[candidate].votes <= runner_up.votes }
    }
  } by {
    if standing.status == :eliminated {
      was_never_ahead(candidate, transfer.from, k - 1, rounds, candidates)
      prove every i in k..rounds.size {
        rounds[i].standings[candidate].votes <= runner_up.votes
      } by {
        stays_out(k, i, rounds, candidates)
      }
    }
  }
}
