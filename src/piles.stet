// The ballots as they'd lie on a table in a hand count, with one pile for each candidate.

import ./promises {
  are_valued_rightly, can_receive, delivered, is_valued_rightly, new_worth, worth_before,
}
import ./proofs/handover { Handover, are_dealt }
import ./round { Parcel, Standing, Votes, max_ballots }
import ./trail { ballots_listed }

// A counted ballot, and how much of its one vote it still carries.
pub data Paper { choices: List<Int>, worth: Votes }

// A paper that's on its way to a candidate's pile, or to none if it's exhausted.
data Move { to: Int?, paper: Paper }

pub spec fn units_in(pile: [Paper]) -> Int { pile.sum(paper => paper.worth.units) }

pub spec fn has_no_negative_worth(piles: [List<Paper>]) -> Bool {
  every pile in piles {
    every paper in pile { paper.worth >= 0 }
  }
}

// The choices of a counted ballot.
pub spec fn is_ranking(choices: [Int], candidates: Int) -> Bool {
  choices.size >= 1 and every choice in choices { 0 <= choice < candidates }
}

pub spec fn have_only_rankings(piles: [List<Paper>]) -> Bool {
  every pile in piles {
    every paper in pile { is_ranking(paper.choices, piles.size) }
  }
}

// Puts each ballot on the pile of its first choice.
pub fn deal(rankings: [List<Int>], candidates: Size) -> List<List<Paper>> {
  proved require every choices in rankings { is_ranking(choices, candidates) }

  claim never panics
  claim result.size == candidates and has_no_negative_worth(result) and have_only_rankings(result)
  claim result.sum(pile => units_in(pile)) == rankings.size * 100_000
  claim are_dealt(result, rankings)

  var piles = List.filled(candidates, List<Paper>())
  for at, choices in rankings {
    invariant are_dealt(piles, rankings[..at])

    piles[choices[0]].push(Paper { choices, worth: 1 })
  }

  piles
}

pub fn worth_of(pile: [Paper]) -> Votes {
  proved require every paper in pile { paper.worth >= 0 }
  proved require units_in(pile) <= max_ballots * 100_000

  claim never panics
  claim result.units == units_in(pile)

  pile.sum(paper => paper.worth)
}

// Moves each paper in one pile to its next choice, and says where they went. The pile is worth
// `held` votes, of which `moved` go with the papers.
pub fn move_pile(
  edit piles: [List<Paper>],
  from: Int,
  standings: [Standing],
  held: Votes,
  moved: Votes,
) -> List<Parcel> {
  proved require piles.size == standings.size,
    has_no_negative_worth(piles),
    have_only_rankings(piles)
  proved require 0 <= from < piles.size, 0 <= moved <= held, units_in(piles[from]) == held.units
  proved require standings[from].status != :continuing

  spec handover = Handover { from, standings, held, moved }

  claim never panics
  claim handover.empties(old piles, piles, result)
  claim are_valued_rightly(result, held, moved)
  claim every parcel in result { can_receive(parcel.to, standings) }
  claim piles.size == standings.size and has_no_negative_worth(piles) and have_only_rankings(piles)
  claim every candidate, pile in old piles {
    candidate == from or units_in(piles[candidate]) == units_in(pile) + delivered(result, candidate)
  }

  pile = replace(edit piles[from], [])
  spec others = piles
  var moves = pile.map(paper => Move { to: next_choice(paper.choices, standings), paper })

  // This brings together the papers of each parcel, in the record's order. Like a minus, `~` puts
  // the largest worth first, but it can't overflow.
  moves.sort_by(move => (move.to else standings.size, ~move.paper.worth.units))

  var parcels = List<Parcel>()
  spec all_moves = moves
  spec papers = moves.map(move => move.paper)
  prove every move in moves { move.to == handover.place_for(move.paper.choices) }
  prove is_permutation(papers, pile)
  prove every move in moves { move.paper.worth >= 0 }
  prove moves.sum(move => move.paper.worth.units) == held.units
  for at, move in take moves {
    invariant handover.adds(papers[..at], others, piles)
    invariant handover.lists(papers[..at], parcels)
    invariant every parcel in parcels {
      is_valued_rightly(parcel, held, moved) and can_receive(parcel.to, standings)
    }

    invariant worth_before(parcels) == all_moves[..at].sum(done => done.paper.worth.units)

    invariant every parcel in parcels {
      0 <= parcel.votes.units <= worth_before(parcels) and parcel.ballots <= at
    }

    // What lands on each pile is just what the parcels say went there.
    invariant every candidate, before in old piles {
      candidate == from
        or units_in(piles[candidate]) == units_in(before) + delivered(parcels, candidate)
    }

    worth = share_of(move.paper.worth, held, moved)
    prove worth_before(parcels) + move.paper.worth.units <= held.units by {
      prove all_moves[at + 1..].sum(rest => rest.paper.worth.units) >= 0
    }

    add_to_parcels(edit parcels, move.to, move.paper.worth, worth)
    if move.to is some(candidate) { piles[candidate].push(Paper { ..move.paper, worth }) }
  }

  proof handover.ignores_order(papers, pile, others, piles, parcels)
  parcels
}

fn next_choice(choices: [Int], standings: [Standing]) -> Int? {
  proved require is_ranking(choices, standings.size)

  claim never panics
  claim can_receive(result, standings)

  choices.first_where(candidate => standings[candidate].status == :continuing)
}

// The part of a paper's worth that moves on. It's rounded down, so that no vote is ever made up.
fn share_of(worth: Votes, held: Votes, moved: Votes) -> Votes {
  proved require worth >= 0, 0 <= moved <= held

  claim 0 <= result <= worth and result.units == new_worth(worth.units, held.units, moved.units)

  // A candidate with no votes can be eliminated, so this mustn't divide.
  if moved == held { return worth }
  Votes.units(worth.units.mul_div(moved.units, held.units, :floor) else panic("moved exceeds held"))
}

fn add_to_parcels(edit parcels: List<Parcel>, to: Int?, before: Votes, after: Votes) {
  claim worth_before(parcels) == worth_before(old parcels) + before.units
  claim every place: Int? {
    delivered(parcels, place)
      == delivered(old parcels, place) + if place == to { after.units } else { 0 }
  }

  claim every place: Int? {
    every worth: Int {
      ballots_listed(parcels, place, worth)
        == ballots_listed(old parcels, place, worth)
          + if place == to and worth == before.units { 1 } else { 0 }
    }
  }

  if parcels.last() is some(last) and last.to == to and last.worth_before == before {
    edit parcel = parcels[parcels.size - 1]
    parcel.ballots += 1
    parcel.votes += after
  } else {
    parcels.push(Parcel { to, ballots: 1, worth_before: before, worth_after: after, votes: after })
  }
}
