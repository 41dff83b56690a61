// The ballots as they'd lie on a table in a hand count, with one pile for each candidate.

import ./promises {
  are_parcels_in_order, are_valued_rightly, can_receive, comes_before, delivered, is_valued_rightly,
  new_worth, worth_before,
}
import ./proofs/handover { Handover, are_dealt }
import ./round { Parcel, Standing, Votes, max_ballots }
import ./trail { ballots_listed }

// A counted ballot, and how much of its one vote it still carries.
pub data Paper { choices: List<Int>, worth: Votes }

// A paper that's on its way to a candidate's pile, or to none if it's exhausted.
data Move { to: Int?, paper: Paper }

pub spec fn units_in(pile: [Paper]) -> Int { pile.sum(paper => paper.worth.units) }

pub spec fn has_no_negative_worth(piles: [List<Paper>]) -> Bool {
  every pile in piles {
    every paper in pile { paper.worth >= 0 }
  }
}

// The choices of a counted ballot.
pub spec fn is_ranking(choices: [Int], candidates: Int) -> Bool {
  choices.size >= 1 and every choice in choices { 0 <= choice < candidates }
}

pub spec fn have_only_rankings(piles: [List<Paper>]) -> Bool {
  every pile in piles {
    every paper in pile { is_ranking(paper.choices, piles.size) }
  }
}

// Puts each ballot on the pile of its first choice.
pub fn deal(rankings: [List<Int>], candidates: Size) -> List<List<Paper>> {
  proved require every choices in rankings { is_ranking(choices, candidates) }

  claim never panics
  claim result.size == candidates and has_no_negative_worth(result) and have_only_rankings(result)
  claim result.sum(pile => units_in(pile)) == rankings.size * 100_000
  claim are_dealt(result, rankings)

  var piles = List.filled(candidates, List<Paper>())
  for at, choices in rankings {
    invariant are_dealt(piles, rankings[..at])

    piles[choices[0]].push(Paper { choices, worth: 1 })
  }

  piles
}

pub fn worth_of(pile: [Paper]) -> Votes {
  proved require every paper in pile { paper.worth >= 0 }
  proved require units_in(pile) <= max_ballots * 100_000

  claim never panics
  claim result.units == units_in(pile)

  pile.sum(paper => paper.worth)
}

// Moves each paper in one pile to its next choice, and says where they went. The pile is worth
// `held` votes, of which `moved` go with the papers.
pub fn move_pile(
  edit piles: [List<Paper>],
  from: Int,
  standings: [Standing],
  held: Votes,
  moved: Votes,
) -> List<Parcel> {
  proved require piles.size == standings.size,
    has_no_negative_worth(piles),
    have_only_rankings(piles)
  proved require 0 <= from < piles.size, 0 <= moved <= held, units_in(piles[from]) == held.units
  proved require standings[from].status != :continuing

  spec handover = Handover { from, standings, held, moved }

  claim never panics
  claim handover.empties(old piles, piles, result)
  claim are_parcels_in_order(result)
  claim are_valued_rightly(result, held, moved)
  claim every parcel in result { can_receive(parcel.to, standings) }
  claim piles.size == standings.size and has_no_negative_worth(piles) and have_only_rankings(piles)
  claim every candidate, pile in old piles {
    candidate == from or units_in(piles[candidate]) == units_in(pile) + delivered(result, candidate)
  }

  pile = replace(edit piles[from], [])
  spec others = piles
  moves = plan_moves(pile, standings)
  spec all_moves = moves
  spec papers = moves.map(move => move.paper)
  prove every move in moves { move.to == handover.place_for(move.paper.choices) }

  var parcels = List<Parcel>()
  for at, move in take moves {
    invariant handover.adds(papers[..at], others, piles)
    invariant handover.lists(papers[..at], parcels)
    invariant every parcel in parcels { can_receive(parcel.to, standings) }

    // The moves are sorted, so each one joins the last parcel or starts a later one.
    invariant are_parcels_in_order(parcels)
    invariant if at == 0 {
      parcels.is_empty()
    } else {
      ends_with(parcels, all_moves[at - 1].to, all_moves[at - 1].paper.worth)
    }

    invariant worth_before(parcels) == all_moves[..at].sum(done => done.paper.worth.units)

    // No parcel outgrows the pile that it came from.
    invariant are_within(parcels, at, worth_before(parcels))

    // What lands on each pile is just what the parcels say went there.
    invariant every candidate, before in old piles {
      candidate == from
        or units_in(piles[candidate]) == units_in(before) + delivered(parcels, candidate)
    }

    worth = share_of(move.paper.worth, held, moved)
    prove worth_before(parcels) + move.paper.worth.units <= held.units by {
      prove all_moves[at + 1..].sum(rest => rest.paper.worth.units) >= 0
    }

    prove can_receive(move.to, standings)
    add_to_parcels(edit parcels, move.to, move.paper.worth, worth)
    if move.to is some(candidate) { piles[candidate].push(Paper { ..move.paper, worth }) }
  }

  proof handover.ignores_order(papers, pile, others, piles, parcels)
  parcels
}

// Says where each paper goes, with the papers of each parcel together and in the record's order.
fn plan_moves(pile: [Paper], standings: [Standing]) -> List<Move> {
  proved require every paper in pile {
    is_ranking(paper.choices, standings.size) and paper.worth >= 0
  }

  claim never panics
  claim is_permutation(result.map(move => move.paper), pile)
  claim result.sum(move => move.paper.worth.units) == units_in(pile)
  claim every move in result {
    is_ranking(move.paper.choices, standings.size)
      and move.paper.worth >= 0
      and move.to == move.paper.choices.first_where(choice => can_receive(choice, standings))
  }

  claim every i in 1..result.size {
    not comes_before(
      result[i].to,
      result[i].paper.worth,
      result[i - 1].to,
      result[i - 1].paper.worth,
    )
  }

  var moves = pile.map(paper => Move { to: next_choice(paper.choices, standings), paper })

  // Like a minus, `~` puts the largest worth first, but it can't overflow.
  moves.sort_by(move => (move.to else standings.size, ~move.paper.worth.units))
  moves
}

fn next_choice(choices: [Int], standings: [Standing]) -> Int? {
  proved require is_ranking(choices, standings.size)

  claim never panics
  claim result == choices.first_where(choice => can_receive(choice, standings))

  choices.first_where(candidate => standings[candidate].status == :continuing)
}

// The part of a paper's worth that moves on. It's rounded down, so that no vote is ever made up.
fn share_of(worth: Votes, held: Votes, moved: Votes) -> Votes {
  proved require worth >= 0, 0 <= moved <= held

  claim 0 <= result <= worth and result.units == new_worth(worth.units, held.units, moved.units)

  // A candidate with no votes can be eliminated, so this mustn't divide.
  if moved == held { return worth }
  Votes.units(worth.units.mul_div(moved.units, held.units, :floor) else panic("moved exceeds held"))
}

spec fn ends_with(parcels: [Parcel], to: Int?, worth: Votes) -> Bool {
  parcels.last() is some(last) and last.to == to and last.worth_before == worth
}

// No parcel has more than this many ballots or units, so none overflows.
spec fn are_within(parcels: [Parcel], ballots: Int, units: Int) -> Bool {
  ballots >= 0 and units >= 0 and every parcel in parcels {
    parcel.ballots <= ballots and 0 <= parcel.votes.units <= units
  }
}

fn add_to_parcels(edit parcels: List<Parcel>, to: Int?, before: Votes, after: Votes) {
  claim ends_with(parcels, to, before)
  claim every ballots: Size {
    if are_within(old parcels, ballots, worth_before(old parcels)) and 0 <= after <= before {
      are_within(parcels, ballots + 1, worth_before(parcels))
    }
  }

  claim every held: Votes {
    every moved: Votes {
      if before >= 0
          and after.units == new_worth(before.units, held.units, moved.units)
          and every parcel in old parcels { is_valued_rightly(parcel, held, moved) } {
        every parcel in parcels { is_valued_rightly(parcel, held, moved) }
      }
    }
  }

  claim if are_parcels_in_order(old parcels)
      and (if (old parcels).last() is some(last) {
        not comes_before(to, before, last.to, last.worth_before)
      }) {
    are_parcels_in_order(parcels)
  }

  claim worth_before(parcels) == worth_before(old parcels) + before.units
  claim every place: Int? {
    delivered(parcels, place)
      == delivered(old parcels, place) + if place == to { after.units } else { 0 }
  }

  claim every place: Int? {
    every worth: Int {
      ballots_listed(parcels, place, worth)
        == ballots_listed(old parcels, place, worth)
          + if place == to and worth == before.units { 1 } else { 0 }
    }
  }

  if parcels.last() is some(last) and last.to == to and last.worth_before == before {
    edit parcel = parcels[parcels.size - 1]
    parcel.ballots += 1
    parcel.votes += after
  } else {
    parcels.push(Parcel { to, ballots: 1, worth_before: before, worth_after: after, votes: after })
  }
}
