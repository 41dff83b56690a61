// Why leaving out those who aren't taking part gives a sound count of its own.

part of term_count

pub spec fn is_sound_poll(poll: Poll) -> Bool {
  has_no_repeats(poll.candidates)
    and is_order_of(poll.tiebreak, poll.candidates.size)
    and poll.rankings.size <= max_ballots
    and every choices in poll.rankings { is_ranking(choices, poll.candidates.size) }
}

// The term count is of the poll's ballots and drawn order, less anyone who isn't taking part.
pub spec fn is_held_on(term_count: TermCount, poll: Poll) -> Bool {
  opaque

  used = rankings_among(poll.rankings, poll.candidates, term_count.candidates)
    .filter(choices => choices.size > 0)
  term_count.tiebreak == among(poll.tiebreak, poll.candidates, term_count.candidates)
    and term_count.ballots_used == used.size
    and term_count.ballots_used + term_count.ballots_set_aside == poll.rankings.size
    and matches_ballots(term_count.rounds, used, term_count.quota)
}

proof fn narrowing_keeps_those_taking_part(
  order: [Int],
  places: [Int?],
  candidates: [Text],
  taking_part: [Text],
) {
  require places == candidates.map(name => taking_part.find(name))
  require every candidate in order { 0 <= candidate < candidates.size }

  claim narrow(order, places) == among(order, candidates, taking_part)

  if order.size > 0 {
    narrowing_keeps_those_taking_part(order[..order.size - 1], places, candidates, taking_part)
  }
}

proof fn narrowing_keeps_an_order(order: [Int], candidates: [Text], taking_part: [Text]) {
  require has_no_repeats(candidates), has_no_repeats(taking_part), has_no_repeats(order)
  require every candidate in order { 0 <= candidate < candidates.size }

  spec narrowed = among(order, candidates, taking_part)

  claim has_no_repeats(narrowed)
  claim every place, name in taking_part {
    if (any candidate in order { candidates[candidate] == name }) { narrowed.has(place) }
  }

  if order.size > 0 {
    narrowing_keeps_an_order(order[..order.size - 1], candidates, taking_part)
  }
}
