// Runs the rounds, from the first choices until the seats are filled.

part proofs/counting

import ./decide { Contest, Decision, decide, elect, is_over }
import ./lists { has_no_repeats }
import ./piles {
  Paper, deal, has_no_negative_worth, have_only_rankings, is_ranking, move_pile, units_in, worth_of,
}
import ./promises {
  accounts_for, begins, can_receive, delivered, eliminates_only_the_lowest, follows, is_final,
  is_listed_in_order, names_elected, remaining, seated, votes_held, worth_after,
}
import ./proofs/handover { Handover }
import ./proofs/matching {
  first_round_matches, is_carried_out, next_round_matches, piles_match_ballots,
}
import ./proofs/rounding { rounding_loses_little }
import ./round { Parcel, Round, Standing, Transfer, Votes, max_ballots }
import ./setup { is_order_of }
import ./trail { matches_ballots }

// Each ranking is a counted ballot's choices.
pub fn count_rounds(rankings: [List<Int>], candidates: Size, contest: Contest) -> List<Round> {
  proved require is_sound_contest(contest, candidates, rankings.size), rankings.size <= max_ballots
  proved require every choices in rankings { is_ranking(choices, candidates) }

  claim terminates
  claim never panics
  claim matches_ballots(result, rankings, contest.quota)
  claim result.size >= 1 and begins(result[0], contest.seats, contest.quota)
  claim seated(result[result.size - 1].standings) == min(contest.seats, candidates)
  claim every i, round in result { is_final(round, contest.seats) == (i == result.size - 1) }
  claim every round in result {
    round.standings.size == candidates
      and accounts_for(round, rankings.size)
      and is_listed_in_order(round)
  }

  claim every round in result {
    keeps_its_winners(round.standings, result[result.size - 1].standings, contest.quota)
  }

  claim every i in 1..result.size {
    follows(result[i - 1], result[i], contest.seats, contest.quota, contest.tiebreak)
      and eliminates_only_the_lowest(result[i - 1].standings, result[i].standings)
  }

  var piles = deal(rankings, candidates)
  var rounds: List<Round> = [first_round(piles, contest)]
  proof first_round_matches(piles, rankings, rounds[0], contest.quota)
  while not is_over(rounds[rounds.size - 1].standings, contest.seats) {
    decreases transfers_left(rounds[rounds.size - 1].standings, contest.quota)
    invariant remaining(rounds[rounds.size - 1].standings) >= min(contest.seats, candidates)
    invariant every i in 0..rounds.size - 1 { not is_final(rounds[i], contest.seats) }
    invariant every past in rounds {
      past.standings.size == candidates
        and accounts_for(past, rankings.size)
        and is_listed_in_order(past)
    }

    invariant every past in rounds {
      keeps_its_winners(past.standings, rounds[rounds.size - 1].standings, contest.quota)
    }

    // The piles tie the record to the ballots. They're worth what the last round says, and they
    // hold just the ballots whose trails lead there.
    invariant match_piles(rounds[rounds.size - 1].standings, piles, contest.quota)
      and piles_match_ballots(piles, rankings, rounds)

    spec before = piles
    spec earlier = rounds
    round = next_round(rounds[rounds.size - 1], edit piles, contest)
    rounds.push(round)
    proof next_round_matches(before, piles, rankings, earlier, rounds, contest.quota)
  }

  proof fills_the_seats(rounds[rounds.size - 1], contest, rankings.size)
  rounds
}

fn first_round(piles: [List<Paper>], contest: Contest) -> Round {
  proved require has_no_negative_worth(piles), have_only_rankings(piles)
  proved require piles.sum(pile => units_in(pile)) <= max_ballots * 100_000

  claim never panics
  claim begins(result, contest.seats, contest.quota) and remaining(result.standings) == piles.size
  claim is_listed_in_order(result)
  claim votes_held(result.standings) == piles.sum(pile => units_in(pile))
  claim every standing in result.standings { standing.votes >= 0 }
  claim every candidate, pile in piles { result.standings[candidate].votes.units == units_in(pile) }
  claim is_settled(result.standings, contest)
  claim match_piles(result.standings, piles, contest.quota)

  var standings = piles.map(pile => Standing { votes: worth_of(pile), status: :continuing })
  elected = elect(edit standings, contest)
  Round { transfer: none, standings, exhausted: 0, lost_to_rounding: 0, elected }
}

fn next_round(previous: Round, edit piles: [List<Paper>], contest: Contest) -> Round {
  proved require is_order_of(contest.tiebreak, previous.standings.size), contest.quota > 0
  proved require is_settled(previous.standings, contest),
    match_piles(previous.standings, piles, contest.quota)
  proved require every standing in previous.standings { standing.votes >= 0 }
  proved require any standing in previous.standings { standing.status == :continuing }
  proved require previous.exhausted >= 0, previous.lost_to_rounding >= 0
  proved require votes_held(previous.standings)
      + previous.exhausted.units
      + previous.lost_to_rounding.units
    <= max_ballots * 100_000

  claim never panics
  claim follows(previous, result, contest.seats, contest.quota, contest.tiebreak)
  claim is_listed_in_order(result)
  claim is_carried_out(previous, result, old piles, piles)
  claim eliminates_only_the_lowest(previous.standings, result.standings)
  claim remaining(result.standings) >= contest.seats
  claim transfers_left(result.standings, contest.quota)
    < transfers_left(previous.standings, contest.quota)
  claim every ballots: Size {
    if accounts_for(previous, ballots) { accounts_for(result, ballots) }
  }

  claim is_settled(result.standings, contest)
  claim match_piles(result.standings, piles, contest.quota)

  Decision { reason, from, tied } = decide(previous.standings, contest)
  var standings = previous.standings, exhausted = previous.exhausted
  standings[from] = match reason {
    :surplus => Standing { votes: contest.quota, status: :elected }
    :elimination => Standing { votes: 0, status: :eliminated }
  }

  held = previous.standings[from].votes
  moved = held - standings[from].votes
  parcels = move_pile(edit piles, from, standings, held, moved)
  proof Handover { from, standings, held, moved }.ignores_own_standing(
    previous.standings,
    old piles,
    piles,
    parcels,
  )
  proof rounding_loses_little(parcels, held, moved)
  prove every candidate, standing in standings {
    delivered(parcels, candidate) >= 0
      and (standing.status == :continuing or delivered(parcels, candidate) == 0)
  }

  prove delivered(parcels, none) >= 0
  lost = moved - votes_in(parcels)
  credit(edit standings, edit exhausted, parcels)
  elected = elect(edit standings, contest)

  Round {
    transfer: Transfer { reason, from, tied, held, moved, parcels, lost_to_rounding: lost },
    standings,
    exhausted,
    lost_to_rounding: previous.lost_to_rounding + lost,
    elected,
  }
}

fn votes_in(parcels: [Parcel]) -> Votes {
  proved require every parcel in parcels { parcel.votes >= 0 }
  proved require worth_after(parcels) <= max_ballots * 100_000

  claim never panics
  claim result.units == worth_after(parcels)

  parcels.sum(parcel => parcel.votes)
}

// Adds each parcel's votes to the total of the place where it went.
fn credit(edit standings: [Standing], edit exhausted: Votes, parcels: [Parcel]) {
  proved require exhausted >= 0, every standing in standings { standing.votes >= 0 }
  proved require every parcel in parcels { parcel.votes >= 0 and can_receive(parcel.to, standings) }
  proved require votes_held(standings) + exhausted.units + worth_after(parcels)
    <= max_ballots * 100_000

  spec before = old standings

  claim never panics
  claim standings.size == before.size and remaining(standings) == remaining(before)
  claim every candidate, standing in before {
    standings[candidate].status == standing.status
      and standings[candidate].votes.units == standing.votes.units + delivered(parcels, candidate)
  }

  claim exhausted.units == (old exhausted).units + delivered(parcels, none)
  claim votes_held(standings) + exhausted.units
    == votes_held(before) + (old exhausted).units + worth_after(parcels)

  for parcel in parcels {
    match parcel.to {
      some(candidate) => standings[candidate].votes += parcel.votes
      none => exhausted += parcel.votes
    }
  }
}

pub fn elected_names(candidates: [Text], standings: [Standing]) -> List<Text> {
  proved require has_no_repeats(candidates), candidates.size == standings.size

  claim result == names_elected(candidates, standings)
  claim result.size == seated(standings)
  claim has_no_repeats(result) and every name in result { candidates.has(name) }
  claim every candidate, name in candidates {
    result.has(name) == (standings[candidate].status == :elected)
  }

  var names = List<Text>()
  for candidate, standing in standings {
    if standing.status == :elected { names.push(candidates[candidate]) }
  }

  names
}
