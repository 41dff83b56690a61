// The ballots as they'd lie on a table in a hand count, with one pile for each candidate.

import ./round { Parcel, Standing, Votes }

// A counted ballot, and how much of its one vote it still carries.
pub data Paper { choices: List<Int>, worth: Votes }

// A paper that's on its way to a candidate's pile, or to none if it's exhausted.
data Move { to: Int?, paper: Paper }

// Puts each ballot on the pile of its first choice.
pub fn deal(rankings: [List<Int>], candidates: Size) -> List<List<Paper>> {
  var piles = List.filled(candidates, List<Paper>())
  for choices in rankings { piles[choices[0]].push(Paper { choices, worth: 1 }) }
  piles
}

pub fn worth_of(pile: [Paper]) -> Votes { pile.sum(paper => paper.worth) }

// Moves each paper in one pile to its next choice, and says where they went.
pub fn move_pile(edit piles: [List<Paper>], from: Int, standings: [Standing]) -> List<Parcel> {
  pile = replace(edit piles[from], [])
  var moves = pile.map(paper => Move { to: next_choice(paper.choices, standings), paper })

  // This brings together the papers of each parcel, in the record's order.
  moves.sort_by(move => move.to else standings.size)

  var parcels = List<Parcel>()
  for move in take moves {
    add_to_parcels(edit parcels, move.to, move.paper.worth)
    if move.to is some(candidate) { piles[candidate].push(move.paper) }
  }

  parcels
}

fn next_choice(choices: [Int], standings: [Standing]) -> Int? {
  choices.first_where(candidate => standings[candidate].status == :continuing)
}

fn add_to_parcels(edit parcels: List<Parcel>, to: Int?, worth: Votes) {
  if parcels.last() is some(last) and last.to == to {
    edit parcel = parcels[parcels.size - 1]
    parcel.ballots += 1
    parcel.votes += worth
  } else {
    parcels.push(Parcel { to, ballots: 1, votes: worth })
  }
}
