// Why reading ballots one rank at a time gives what marks.stet describes, in any order of ballots.

part of ballot

// The reading is right for the ranks above this one, and none of those was shared.
spec fn has_read_above(reading: Reading, ranks: [List<Text>], at: Int, candidates: [Text]) -> Bool {
  at <= stop_of(ranks, candidates)
    and not reading.has_shared_rank
    and reading.choices == choices_above(ranks, at, candidates)
    and reading.is_marked == (any above in 0..at { not ranks[above].is_empty() })
    and reading.has_skipped_rank == skips_a_rank(ranks, at - 1)
    and reading.has_unknown_name == marks_an_unknown_name(ranks, at - 1, candidates)
    and reading.has_repeated_name == repeats_a_name(ranks, at - 1, candidates)
    and every candidate, name in candidates {
      reading.choices.has(candidate) == is_named_above(ranks, at, name)
    }
}

// Of these names, just the new candidates are left, and the reading notes why the others aren't.
spec fn crosses_out(
  before: Reading,
  after: Reading,
  left: [Int],
  names: [Text],
  candidates: [Text],
) -> Bool {
  has_unknown_name = before.has_unknown_name or any name in names { not candidates.has(name) }
  has_repeated_name = before.has_repeated_name or any i, name in names {
    candidates.find(name) is some(candidate)
      and (names[..i].has(name) or before.choices.has(candidate))
  }

  identical(after, Reading { ..before, has_unknown_name, has_repeated_name })
    and has_no_repeats(left)
    and (every candidate in left { 0 <= candidate < candidates.size })
    and every candidate, name in candidates {
      left.has(candidate) == (names.has(name) and not before.choices.has(candidate))
    }
}

// These are the choices on the ballots that have any, in some order.
pub spec fn are_the_counted_rankings(
  rankings: [List<Int>],
  ballots: [Ballot],
  candidates: [Text],
) -> Bool {
  is_permutation(rankings, rankings_on(ballots, candidates).filter(choices => choices.size > 0))
}

pub proof fn order_of_ballots_is_ignored(a: [Ballot], b: [Ballot], candidates: [Text]) {
  require is_permutation(a, b), has_no_repeats(candidates)

  claim read_ballots(a, candidates) == read_ballots(b, candidates)

  first = read_ballots(a, candidates)
  second = read_ballots(b, candidates)
  prove first.summary == second.summary
  only_one_listing_fits(first.unknown_names, second.unknown_names, a, b, candidates)
  permutation_map(a, b, ballot => choices_on(ballot.ranks, candidates))
  permutation_filter(
    rankings_on(a, candidates),
    rankings_on(b, candidates),
    choices => choices.size > 0,
  )
  permutation_sorted(first.rankings, second.rankings, (x, y) => x < y)
}

proof fn summary_is_of_the_ballots(readings: [Reading], ballots: [Ballot], candidates: [Text]) {
  require readings.size == ballots.size
  require every at, reading in readings { is_reading_of(reading, ballots[at].ranks, candidates) }

  claim sums_up(summarize(readings), ballots, candidates)

  counts_agree(
    readings,
    is_counted,
    ballots,
    ballot => choices_on(ballot.ranks, candidates).size > 0,
  )
  counts_agree(
    readings,
    reading => not is_counted(reading) and not reading.is_marked,
    ballots,
    ballot => is_blank(ballot.ranks),
  )
  counts_agree(
    readings,
    reading => reading.has_skipped_rank,
    ballots,
    ballot => skips_a_rank(ballot.ranks, stop_of(ballot.ranks, candidates)),
  )
  counts_agree(
    readings,
    reading => reading.has_unknown_name,
    ballots,
    ballot => marks_an_unknown_name(ballot.ranks, stop_of(ballot.ranks, candidates), candidates),
  )
  counts_agree(
    readings,
    reading => reading.has_repeated_name,
    ballots,
    ballot => repeats_a_name(ballot.ranks, stop_of(ballot.ranks, candidates), candidates),
  )
  counts_agree(
    readings,
    reading => reading.has_shared_rank,
    ballots,
    ballot => stop_of(ballot.ranks, candidates) < ballot.ranks.size,
  )
}

proof fn rankings_are_of_the_ballots(readings: [Reading], ballots: [Ballot], candidates: [Text]) {
  require readings.size == ballots.size
  require every at, reading in readings { is_reading_of(reading, ballots[at].ranks, candidates) }

  claim readings.filter(is_counted).map(reading => reading.choices)
    == rankings_on(ballots, candidates).filter(choices => choices.size > 0)
}
