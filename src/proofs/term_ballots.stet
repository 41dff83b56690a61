// Why a term count that's held on the main count's rankings is true to the ballots as marked.

import ../ballot { Ballot, are_the_counted_rankings }
import ../lists { are_some_of, has_no_repeats }
import ../marks { rankings_on }
import ../setup { spells }
import ../term_count { Poll, TermCount, is_held_on }
import ../term_promises {
  among, has_only_marked_votes, is_of_the_ballots, keeps_the_round_promises, rankings_among,
}
import ./harms {
  first_marks_are_counted, is_true_to_marks, reading_is_true_to_marks, votes_come_from_marks,
}
import ./matching { matches_all_ballots }

pub proof fn term_counts_are_true_to_the_ballots(
  counts: [TermCount],
  poll: Poll,
  ballots: [Ballot],
  drawn: [Text],
) {
  require has_no_repeats(poll.candidates), spells(poll.tiebreak, poll.candidates, drawn)
  require are_the_counted_rankings(poll.rankings, ballots, poll.candidates)
  require every term_count in counts {
    keeps_the_round_promises(term_count)
      and is_held_on(term_count, poll)
      and are_some_of(term_count.candidates, poll.candidates)
  }

  claim every term_count in counts {
    is_of_the_ballots(term_count, ballots, poll.candidates)
      and has_only_marked_votes(term_count, ballots)
      and spells(
        term_count.tiebreak,
        term_count.candidates,
        drawn.filter(name => term_count.candidates.has(name)),
      )
  } by {
    term_count_is_of_the_ballots(term_count, poll, ballots)
    term_votes_come_from_marks(term_count, ballots, poll.candidates)
    narrowing_keeps_the_draw(poll.tiebreak, drawn, poll.candidates, term_count.candidates)
  }
}

proof fn term_count_is_of_the_ballots(term_count: TermCount, poll: Poll, ballots: [Ballot]) {
  require is_held_on(term_count, poll)
  require are_the_counted_rankings(poll.rankings, ballots, poll.candidates)

  claim is_of_the_ballots(term_count, ballots, poll.candidates)

  cast = rankings_on(ballots, poll.candidates)
  counted = cast.filter(choices => choices.size > 0)
  narrowed = rankings_among(poll.rankings, poll.candidates, term_count.candidates)
  permutation_map(
    poll.rankings,
    counted,
    choices => among(choices, poll.candidates, term_count.candidates),
  )

  // The same ballots are used, in whatever order they come.
  permutation_filter(
    narrowed,
    rankings_among(counted, poll.candidates, term_count.candidates),
    choices => choices.size > 0,
  )
  uncounted_ballots_are_not_used(cast, poll.candidates, term_count.candidates)
  matches_all_ballots(
    term_count.rounds,
    narrowed.filter(choices => choices.size > 0),
    rankings_among(cast, poll.candidates, term_count.candidates),
    term_count.quota,
  )
}

proof fn uncounted_ballots_are_not_used(
  cast: [List<Int>],
  candidates: [Text],
  taking_part: [Text],
) {
  spec counted = cast.filter(choices => choices.size > 0)

  claim rankings_among(counted, candidates, taking_part).filter(choices => choices.size > 0)
    == rankings_among(cast, candidates, taking_part).filter(choices => choices.size > 0)

  if cast.size > 0 {
    uncounted_ballots_are_not_used(cast[..cast.size - 1], candidates, taking_part)
  }
}

proof fn term_votes_come_from_marks(term_count: TermCount, ballots: [Ballot], candidates: [Text]) {
  require has_no_repeats(candidates), are_some_of(term_count.candidates, candidates)
  require keeps_the_round_promises(term_count), is_of_the_ballots(term_count, ballots, candidates)

  claim has_only_marked_votes(term_count, ballots)

  cast = rankings_on(ballots, candidates)
  rankings = rankings_among(cast, candidates, term_count.candidates)
  reading_is_true_to_marks(ballots, candidates)
  prove every at, ballot in ballots {
    is_true_to_marks(rankings[at], ballot.ranks, term_count.candidates)
  } by {
    narrowing_is_true_to_marks(cast[at], ballot.ranks, candidates, term_count.candidates)
  }

  first_marks_are_counted(
    term_count.rounds, rankings, ballots, term_count.candidates, term_count.quota,
  )
  votes_come_from_marks(
    term_count.rounds, rankings, ballots, term_count.candidates, term_count.seats, term_count.quota,
    term_count.tiebreak,
  )
}

proof fn narrowing_is_true_to_marks(
  choices: [Int],
  ranks: [List<Text>],
  candidates: [Text],
  taking_part: [Text],
) {
  require are_some_of(taking_part, candidates), is_true_to_marks(choices, ranks, candidates)

  claim is_true_to_marks(among(choices, candidates, taking_part), ranks, taking_part)
}

proof fn narrowing_keeps_the_draw(
  order: [Int],
  drawn: [Text],
  candidates: [Text],
  taking_part: [Text],
) {
  require spells(order, candidates, drawn)

  claim spells(
    among(order, candidates, taking_part),
    taking_part,
    drawn.filter(name => taking_part.has(name)),
  )

  if order.size > 0 {
    narrowing_keeps_the_draw(
      order[..order.size - 1],
      drawn[..order.size - 1],
      candidates,
      taking_part,
    )
  }
}
