// Why the piles always hold just the ballots whose trails lead there, so the record matches them.

import ../piles { Paper, units_in }
import ../promises { adds_up, carries_totals, delivered, new_worth }
import ../round { Round, Transfer, Votes }
import ../trail {
  Spot, ballots_listed, goes, has_passed_on_surplus, matches_ballots, parcels_match_ballots,
  spot_after, totals_match_ballots, votes_with, worth_to,
}
import ./handover { Handover, are_dealt, copies_in }

pub spec fn piles_match_ballots(
  piles: [List<Paper>],
  rankings: [List<Int>],
  rounds: [Round],
) -> Bool {
  opaque

  every candidate, pile in piles { is_pile_of(candidate, pile, rankings, rounds) }
}

spec fn is_pile_of(candidate: Int, pile: [Paper], rankings: [List<Int>], rounds: [Round]) -> Bool {
  (every paper in pile {
    spot_after(paper.choices, rounds) == Spot { holder: candidate, worth: paper.worth.units }
  })
    and every choices: List<Int> {
      copies_in(pile, choices)
        == if spot_after(choices, rounds).holder == candidate {
          rankings.count_of(choices)
        } else {
          0
        }
    }
}

proof fn pile_has_its_ballots(
  candidate: Int,
  pile: [Paper],
  rankings: [List<Int>],
  rounds: [Round],
) {
  require is_pile_of(candidate, pile, rankings, rounds)

  spec on_pile = pile.map(paper => paper.choices)
  spec theirs = rankings.filter(choices => spot_after(choices, rounds).holder == candidate)

  claim is_permutation(on_pile, theirs)

  prove every choices in on_pile + theirs {
    on_pile.count_of(choices) == theirs.count_of(choices)
  } by {
    prove on_pile.count_of(choices) == copies_in(pile, choices)
  }
}

// Adding something up over a candidate's pile is adding it up over the ballots that they hold.
proof fn pile_sums_to(
  candidate: Int,
  pile: [Paper],
  rankings: [List<Int>],
  rounds: [Round],
  of_paper: fn(Paper) -> Int,
  of_ranking: fn(List<Int>) -> Int,
) {
  require is_pile_of(candidate, pile, rankings, rounds)
  require every paper in pile { of_paper(paper) == of_ranking(paper.choices) }
  require every choices in rankings {
    spot_after(choices, rounds).holder == candidate or of_ranking(choices) == 0
  }

  claim pile.sum(of_paper) == rankings.sum(of_ranking)

  on_pile = pile.map(paper => paper.choices)
  theirs = rankings.filter(choices => spot_after(choices, rounds).holder == candidate)
  pile_has_its_ballots(candidate, pile, rankings, rounds)
  permutation_sum(on_pile, theirs, of_ranking)
}

proof fn pile_is_worth_its_ballots(
  candidate: Int,
  pile: [Paper],
  rankings: [List<Int>],
  rounds: [Round],
) {
  require is_pile_of(candidate, pile, rankings, rounds)

  claim units_in(pile) == votes_with(candidate, rankings, rounds)

  pile_sums_to(
    candidate,
    pile,
    rankings,
    rounds,
    paper => paper.worth.units,
    choices => worth_to(candidate, spot_after(choices, rounds)),
  )
}

pub proof fn first_round_matches(
  piles: [List<Paper>],
  rankings: [List<Int>],
  round: Round,
  quota: Votes,
) {
  require are_dealt(piles, rankings),
    round.transfer is none,
    round.exhausted == 0,
    round.standings.size == piles.size
  require every candidate, pile in piles {
    round.standings[candidate].votes.units == units_in(pile)
  }

  claim piles_match_ballots(piles, rankings, [round])
  claim matches_ballots([round], rankings, quota)

  prove every candidate, pile in piles {
    units_in(pile) == votes_with(candidate, rankings, [round])
  } by {
    pile_is_worth_its_ballots(candidate, pile, rankings, [round])
  }

  prove votes_with(none, rankings, [round]) == 0
}

// The round's transfer is what happened to the piles, and it moved all that one of them was worth.
pub spec fn is_carried_out(
  previous: Round,
  round: Round,
  before: [List<Paper>],
  after: [List<Paper>],
) -> Bool {
  round.transfer is some(transfer)
    and handover_in(previous, transfer).empties(before, after, transfer.parcels)
    and units_in(before[transfer.from]) == transfer.held.units
}

pub spec fn handover_in(previous: Round, transfer: Transfer) -> Handover {
  Handover {
    from: transfer.from,
    standings: previous.standings,
    held: transfer.held,
    moved: transfer.moved,
  }
}

// One round's effect on one ballot.
spec fn spot_moved(choices: [Int], spot: Spot, handover: Handover) -> Spot {
  if spot.holder != handover.from { return spot }
  Spot {
    holder: handover.place_for(choices),
    worth: new_worth(spot.worth, handover.held.units, handover.moved.units),
  }
}

spec fn moves_spots(earlier: [Round], later: [Round], handover: Handover) -> Bool {
  every choices: List<Int> {
    spot_after(choices, later) == spot_moved(choices, spot_after(choices, earlier), handover)
  }
}

pub proof fn next_round_matches(
  before: [List<Paper>],
  after: [List<Paper>],
  rankings: [List<Int>],
  earlier: [Round],
  later: [Round],
  quota: Votes,
) {
  require earlier.size >= 1, later.size == earlier.size + 1, later[..earlier.size] == earlier

  spec previous = earlier[earlier.size - 1]
  spec round = later[earlier.size]

  require quota > 0, before.size == previous.standings.size
  require piles_match_ballots(before, rankings, earlier), matches_ballots(earlier, rankings, quota)
  require is_carried_out(previous, round, before, after)
  require round.transfer is some(transfer)
    and adds_up(transfer, previous.standings, quota)
    and carries_totals(previous, round, transfer)

  claim piles_match_ballots(after, rankings, later)
  claim matches_ballots(later, rankings, quota)

  if round.transfer is some(transfer) {
    handover = handover_in(previous, transfer)
    pile = before[transfer.from]
    piles_move_with_ballots(before, after, rankings, earlier, later, handover)
    pile_is_worth_its_ballots(transfer.from, pile, rankings, earlier)
    prove every to: Int? {
      votes_with(to, rankings, later)
        == if to == transfer.from {
          0
        } else {
          votes_with(to, rankings, earlier) + delivered(transfer.parcels, to)
        }
    } by {
      votes_move_with_ballots(to, pile, rankings, earlier, later, handover)
    }

    prove every candidate in 0..before.size {
      has_passed_on_surplus(candidate, later)
        == (has_passed_on_surplus(candidate, earlier)
          or (transfer.reason == :surplus and transfer.from == candidate))
    }

    prove every to: Int? {
      every worth: Int {
        ballots_listed(transfer.parcels, to, worth)
          == rankings.count(choices => goes(choices, later, transfer.from, to, worth))
      }
    } by {
      pile_counts_to(to, worth, pile, rankings, earlier, later, handover)
    }
  }
}

proof fn piles_move_with_ballots(
  before: [List<Paper>],
  after: [List<Paper>],
  rankings: [List<Int>],
  earlier: [Round],
  later: [Round],
  handover: Handover,
) {
  require 0 <= handover.from < before.size, moves_spots(earlier, later, handover)
  require handover.adds(before[handover.from], before.with_item_at(handover.from, []), after)
  require piles_match_ballots(before, rankings, earlier)

  claim piles_match_ballots(after, rankings, later)
}

proof fn votes_move_with_ballots(
  to: Int?,
  pile: [Paper],
  rankings: [List<Int>],
  earlier: [Round],
  later: [Round],
  handover: Handover,
) {
  require is_pile_of(handover.from, pile, rankings, earlier), moves_spots(earlier, later, handover)

  claim votes_with(to, rankings, later)
    == if to == handover.from {
      0
    } else {
      votes_with(to, rankings, earlier)
        + pile.sum(paper => if handover.place_for(paper.choices) == to {
          handover.worth_for(paper)
        } else {
          0
        })
    }

  if to != handover.from {
    pile_sums_to(
      handover.from,
      pile,
      rankings,
      earlier,
      paper => if handover.place_for(paper.choices) == to { handover.worth_for(paper) } else { 0 },
      choices => worth_to(to, spot_after(choices, later))
        - worth_to(to, spot_after(choices, earlier)),
    )
  }
}

proof fn pile_counts_to(
  to: Int?,
  worth: Int,
  pile: [Paper],
  rankings: [List<Int>],
  earlier: [Round],
  later: [Round],
  handover: Handover,
) {
  require is_pile_of(handover.from, pile, rankings, earlier), moves_spots(earlier, later, handover)
  require later.size >= 1, later[..later.size - 1] == earlier

  claim pile.count(paper => handover.place_for(paper.choices) == to and paper.worth.units == worth)
    == rankings.count(choices => goes(choices, later, handover.from, to, worth))

  pile_sums_to(
    handover.from,
    pile,
    rankings,
    earlier,
    paper => if handover.place_for(paper.choices) == to and paper.worth.units == worth {
      1
    } else {
      0
    },
    choices => if goes(choices, later, handover.from, to, worth) { 1 } else { 0 },
  )
}

// Neither the order of the ballots, nor those with no choices, make any difference.
pub proof fn matches_all_ballots(
  rounds: [Round],
  counted: [List<Int>],
  cast: [List<Int>],
  quota: Votes,
) {
  require is_permutation(counted, cast.filter(choices => choices.size > 0))
  require matches_ballots(rounds, counted, quota)

  claim matches_ballots(rounds, cast, quota)

  prove every so_far in 1..=rounds.size {
    totals_match_ballots(cast, rounds[..so_far], quota)
      and parcels_match_ballots(cast, rounds[..so_far])
  } by {
    round_matches_all_ballots(rounds[..so_far], counted, cast, quota)
  }
}

proof fn round_matches_all_ballots(
  rounds: [Round],
  counted: [List<Int>],
  cast: [List<Int>],
  quota: Votes,
) {
  require is_permutation(counted, cast.filter(choices => choices.size > 0))
  require totals_match_ballots(counted, rounds, quota), parcels_match_ballots(counted, rounds)

  claim totals_match_ballots(cast, rounds, quota)
  claim parcels_match_ballots(cast, rounds)
}
