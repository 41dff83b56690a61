// What dealing and moving do to the piles, ballot by ballot.

import ../piles { Paper }
import ../promises { delivered, new_worth }
import ../round { Parcel, Standing, Votes }
import ../trail { ballots_listed, highest_continuing }

pub spec fn copies_in(pile: [Paper], choices: [Int]) -> Int {
  pile.count(paper => paper.choices == choices)
}

// Each pile has just the ballots that put its candidate first, at a whole vote each.
pub spec fn are_dealt(piles: [List<Paper>], rankings: [List<Int>]) -> Bool {
  opaque

  every candidate, pile in piles {
    (every paper in pile { paper.choices.first() == candidate and paper.worth == 1 })
      and every choices: List<Int> {
        copies_in(pile, choices)
          == if choices.first() == candidate { rankings.count_of(choices) } else { 0 }
      }
  }
}

// What decides where a paper goes when its pile moves, and what it's then worth.
pub data Handover { from: Int, standings: List<Standing>, held: Votes, moved: Votes }

pub spec fn Handover.place_for(self, choices: [Int]) -> Int? {
  highest_continuing(choices, @standings, @from)
}

pub spec fn Handover.worth_for(self, paper: Paper) -> Int {
  new_worth(paper.worth.units, @held.units, @moved.units)
}

// The papers have joined the piles of their next choices, at their new worths, and nothing else
// has.
pub spec fn Handover.adds(
  self,
  papers: [Paper],
  before: [List<Paper>],
  after: [List<Paper>],
) -> Bool {
  after.size == before.size and every candidate, pile in after {
    (every paper in pile {
      before[candidate].has(paper) or any was in papers {
        was.choices == paper.choices
          and @place_for(was.choices) == candidate
          and paper.worth.units == @worth_for(was)
      }
    })
      and every choices: List<Int> {
        arrived = if @place_for(choices) == candidate { copies_in(papers, choices) } else { 0 }
        copies_in(pile, choices) == copies_in(before[candidate], choices) + arrived
      }
  }
}

// The parcels say how many of the papers went where, and what they delivered.
pub spec fn Handover.lists(self, papers: [Paper], parcels: [Parcel]) -> Bool {
  every to: Int? {
    delivered(parcels, to)
        == papers.sum(paper => if @place_for(paper.choices) == to { @worth_for(paper) } else { 0 })
      and every worth: Int {
        ballots_listed(parcels, to, worth)
          == papers.count(paper => @place_for(paper.choices) == to and paper.worth.units == worth)
      }
  }
}

pub spec fn Handover.empties(
  self,
  before: [List<Paper>],
  after: [List<Paper>],
  parcels: [Parcel],
) -> Bool {
  opaque

  0 <= @from < before.size
    and @adds(before[@from], before.with_item_at(@from, []), after)
    and @lists(before[@from], parcels)
}

pub proof fn Handover.ignores_order(
  self,
  a: [Paper],
  b: [Paper],
  before: [List<Paper>],
  after: [List<Paper>],
  parcels: [Parcel],
) {
  require is_permutation(a, b), @adds(a, before, after), @lists(a, parcels)

  claim @adds(b, before, after)
  claim @lists(b, parcels)
}

// It makes no difference whether the candidate whose ballots move has been marked yet.
pub proof fn Handover.ignores_own_standing(
  self,
  unmarked: [Standing],
  before: [List<Paper>],
  after: [List<Paper>],
  parcels: [Parcel],
) {
  require @empties(before, after, parcels), unmarked.size == @standings.size
  require every candidate, standing in unmarked {
    candidate == @from or standing == @standings[candidate]
  }

  claim Handover { ..self, standings: unmarked }.empties(before, after, parcels)

  prove every choices: List<Int> {
    highest_continuing(choices, unmarked, @from) == @place_for(choices)
  }
}
