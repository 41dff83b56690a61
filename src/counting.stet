// Runs the rounds, from the first choices until the seats are filled.

import ./decide { Decision, Terms, decide, elect, is_over }
import ./piles { Paper, deal, move_pile, worth_of }
import ./round { Parcel, Round, Standing, Transfer, Votes }

// Each ranking is a counted ballot's choices.
pub fn count_rounds(rankings: [List<Int>], candidates: Size, terms: Terms) -> List<Round> {
  var piles = deal(rankings, candidates)
  var rounds: List<Round> = [first_round(piles, terms)]
  while not is_over(rounds[rounds.size - 1].standings, terms.seats) {
    round = next_round(rounds[rounds.size - 1], edit piles, terms)
    rounds.push(round)
  }

  rounds
}

fn first_round(piles: [List<Paper>], terms: Terms) -> Round {
  var standings = piles.map(pile => Standing { votes: worth_of(pile), status: :continuing })
  elected = elect(edit standings, terms)
  Round { transfer: none, standings, exhausted: 0, lost_to_rounding: 0, elected }
}

fn next_round(previous: Round, edit piles: [List<Paper>], terms: Terms) -> Round {
  Decision { reason, from, tied } = decide(previous.standings, terms)
  var standings = previous.standings, exhausted = previous.exhausted
  standings[from] = match reason {
    :surplus => Standing { votes: terms.quota, status: :elected }
    :elimination => Standing { votes: 0, status: :eliminated }
  }

  held = previous.standings[from].votes
  moved = held - standings[from].votes
  parcels = move_pile(edit piles, from, standings, held, moved)
  lost = moved - parcels.sum(parcel => parcel.votes)
  credit(edit standings, edit exhausted, parcels)
  elected = elect(edit standings, terms)

  Round {
    transfer: Transfer { reason, from, tied, held, moved, parcels, lost_to_rounding: lost },
    standings,
    exhausted,
    lost_to_rounding: previous.lost_to_rounding + lost,
    elected,
  }
}

// Adds each parcel's votes to the total of the place where it went.
fn credit(edit standings: [Standing], edit exhausted: Votes, parcels: [Parcel]) {
  for parcel in parcels {
    match parcel.to {
      some(candidate) => standings[candidate].votes += parcel.votes
      none => exhausted += parcel.votes
    }
  }
}
