// The ballots as they'd lie on a table in a hand count, with one pile for each candidate.

import ./round { Parcel, Standing, Votes }

// A counted ballot, and how much of its one vote it still carries.
pub data Paper { choices: List<Int>, worth: Votes }

// A paper that's on its way to a candidate's pile, or to none if it's exhausted.
data Move { to: Int?, paper: Paper }

// Puts each ballot on the pile of its first choice.
pub fn deal(rankings: [List<Int>], candidates: Size) -> List<List<Paper>> {
  var piles = List.filled(candidates, List<Paper>())
  for choices in rankings { piles[choices[0]].push(Paper { choices, worth: 1 }) }
  piles
}

pub fn worth_of(pile: [Paper]) -> Votes { pile.sum(paper => paper.worth) }

// Moves each paper in one pile to its next choice, and says where they went. The pile is worth
// `held` votes, of which `moved` go with the papers.
pub fn move_pile(
  edit piles: [List<Paper>],
  from: Int,
  standings: [Standing],
  held: Votes,
  moved: Votes,
) -> List<Parcel> {
  pile = replace(edit piles[from], [])
  var moves = pile.map(paper => Move { to: next_choice(paper.choices, standings), paper })

  // This brings together the papers of each parcel, in the record's order.
  moves.sort_by(move => (move.to else standings.size, -move.paper.worth))

  var parcels = List<Parcel>()
  for move in take moves {
    worth = share_of(move.paper.worth, held, moved)
    add_to_parcels(edit parcels, move.to, move.paper.worth, worth)
    if move.to is some(candidate) { piles[candidate].push(Paper { ..move.paper, worth }) }
  }

  parcels
}

fn next_choice(choices: [Int], standings: [Standing]) -> Int? {
  choices.first_where(candidate => standings[candidate].status == :continuing)
}

// The part of a paper's worth that moves on. It's rounded down, so that no vote is ever made up.
fn share_of(worth: Votes, held: Votes, moved: Votes) -> Votes {
  // A candidate with no votes can be eliminated, so this mustn't divide.
  if moved == held { return worth }
  Votes.units(worth.units.mul_div(moved.units, held.units, :floor) else panic("moved exceeds held"))
}

fn add_to_parcels(edit parcels: List<Parcel>, to: Int?, worth_before: Votes, worth_after: Votes) {
  if parcels.last() is some(last) and last.to == to and last.worth_before == worth_before {
    edit parcel = parcels[parcels.size - 1]
    parcel.ballots += 1
    parcel.votes += worth_after
  } else {
    parcels.push(Parcel { to, ballots: 1, worth_before, worth_after, votes: worth_after })
  }
}
