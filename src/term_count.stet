// Counts the ballots again among some of the winners, to see which of them serve longer.

part proofs/term_count

import ./counting { count_rounds, elected_names }
import ./decide { Contest, quota_for }
import ./lists { are_some_of, has_no_repeats }
import ./piles { is_ranking }
import ./round { Round, Votes, max_ballots }
import ./setup { is_order_of }
import ./term_promises { among, keeps_the_round_promises, rankings_among }
import ./trail { matches_ballots }

// A count among winners. Everyone in it keeps their seat on the board, even if it eliminates them.
// In its tiebreak order and its rounds, a candidate is a position in its own list of candidates.
pub data TermCount {
  // The names of those who took part, in the order of the election's list of candidates.
  candidates: List<Text>,
  // The number of terms that were longer than the shortest one left.
  seats: Int,
  // The order that was drawn for the election, less anyone who didn't take part.
  tiebreak: List<Int>,
  // The counted ballots with a choice among those who took part. Each begins with one vote.
  ballots_used: Int,
  // The other counted ballots.
  ballots_set_aside: Int,
  quota: Votes,
  rounds: List<Round>,
  // The names of those who get one of the longer terms, in the order of the list of candidates.
  elected: List<Text>,
  // The term that the others got.
  months_for_others: Int,
}

// What the main count read, which every term count starts from. The tiebreak order and each counted
// ballot's ranking are positions in this list of candidates.
pub data Poll { candidates: [Text], tiebreak: [Int], rankings: [List<Int>] }

pub fn hold_term_count(
  poll: Poll,
  taking_part: [Text],
  seats: Int,
  months_for_others: Int,
) -> TermCount {
  proved require is_sound_poll(poll), are_some_of(taking_part, poll.candidates)
  proved require 1 <= seats <= taking_part.size

  claim terminates
  claim never panics
  claim result.candidates == taking_part and result.seats == seats
  claim result.months_for_others == months_for_others
  claim result.elected.size == seats and are_some_of(result.elected, taking_part)
  claim keeps_the_round_promises(result)
  claim is_held_on(result, poll)

  places = poll.candidates.map(name => taking_part.find(name))
  var rankings = poll.rankings.map(choices => narrow(choices, places))
  prove every at, choices in poll.rankings {
    rankings[at] == among(choices, poll.candidates, taking_part)
  } by {
    narrowing_keeps_those_taking_part(choices, places, poll.candidates, taking_part)
  }

  prove rankings == rankings_among(poll.rankings, poll.candidates, taking_part)
  rankings.retain(choices => not choices.is_empty())
  quota = quota_for(rankings.size, seats)
  tiebreak = narrow(poll.tiebreak, places)
  proof narrowing_keeps_those_taking_part(poll.tiebreak, places, poll.candidates, taking_part)
  proof narrowing_keeps_an_order(poll.tiebreak, poll.candidates, taking_part)
  rounds = count_rounds(rankings, taking_part.size, Contest { seats, quota, tiebreak })
  elected = elected_names(taking_part, rounds[rounds.size - 1].standings)
  TermCount {
    candidates: taking_part,
    seats,
    tiebreak,
    ballots_used: rankings.size,
    ballots_set_aside: poll.rankings.size - rankings.size,
    quota,
    rounds,
    elected,
    months_for_others,
  }
}

// Replaces each candidate with their place among those taking part, and leaves out the rest.
fn narrow(order: [Int], places: [Int?]) -> List<Int> {
  proved require every candidate in order { 0 <= candidate < places.size }

  claim never panics

  order.filter_map(candidate => places[candidate])
}
