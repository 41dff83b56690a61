// Reads what a member marked, and decides how a mismarked ballot counts.

part proofs/ballot

import ./lists { counts_agree, has_no_repeats }
import ./marks {
  ballots_with_unknown_name, choices_above, choices_on, is_blank, is_named_above, is_reading_of,
  is_what_is_left, left_at, lists_the_unknown_names, marks_an_unknown_name, rankings_on,
  repeats_a_name, skips_a_rank, stop_of, sums_up,
}
import ./piles { is_ranking }
import ./promises { lists_first_rank_unknown_names, lists_only_marked_unknown_names }
import ./unknown_names {
  UnknownName, list_unknown_names, only_one_listing_fits, unknown_at, unknown_names_come_from_marks,
}

// One member's anonymous ballot, just as it was marked.
pub data Ballot {
  // The names marked at each rank, first choice first. A well-marked rank has exactly one.
  ranks: List<List<Text>>,
}

// What became of the ballots before the first round. Each ballot that was cast is counted, blank
// or spoiled. The other figures are numbers of ballots too, and one ballot may be in several.
pub data BallotSummary {
  cast: Int,
  // These have a usable choice, and begin with one vote each.
  counted: Int,
  // These have no marks at all.
  blank: Int,
  // These have marks, but no usable choice.
  spoiled: Int,
  // An empty rank above a marked one was passed over.
  with_skipped_rank: Int,
  // A name that isn't a candidate's was crossed out.
  with_unknown_name: Int,
  // A candidate's name was crossed out where it appeared again.
  with_repeated_name: Int,
  // Several candidates shared a rank, so the ballot was read only down to the rank above.
  with_shared_rank: Int,
}

// What one ballot says once its mismarks are dealt with.
pub data Reading {
  // Positions in the list of candidates, first choice first.
  choices: List<Int> = [],
  is_marked: Bool = false,
  has_skipped_rank: Bool = false,
  has_unknown_name: Bool = false,
  has_repeated_name: Bool = false,
  has_shared_rank: Bool = false,
}

// All that a count takes from the ballots.
pub data Intake {
  summary: BallotSummary,
  unknown_names: List<UnknownName>,
  // The choices of each counted ballot.
  rankings: List<List<Int>>,
}

pub fn read_ballots(ballots: [Ballot], candidates: [Text]) -> Intake {
  proved require has_no_repeats(candidates)

  claim never panics
  claim sums_up(result.summary, ballots, candidates)
  claim result.summary.counted == result.rankings.size
  claim result.summary.counted + result.summary.blank + result.summary.spoiled == ballots.size
  claim lists_the_unknown_names(result.unknown_names, ballots, candidates)
  claim lists_only_marked_unknown_names(result.unknown_names, ballots, candidates)
  claim lists_first_rank_unknown_names(result.unknown_names, ballots, candidates)
  claim are_the_counted_rankings(result.rankings, ballots, candidates)
  claim result.rankings.sorted((a, b) => a < b)
  claim every choices in result.rankings { is_ranking(choices, candidates.size) }

  // `crossed_out` has each unknown name once for every ballot that had it. To keep those names in
  // the readings would take more memory for every ballot, even one with no mismark.
  var readings = List<Reading>(), crossed_out = List<Text>()
  readings.reserve(ballots.size)
  for at, ballot in ballots {
    invariant every name: Text {
      crossed_out.count_of(name) == ballots_with_unknown_name(name, ballots[..at], candidates)
    }

    ReadingAndDepth { reading, ranks_read } = read_ballot(ballot, candidates)
    if reading.has_unknown_name {
      crossed_out.append(unknown_at(ballot.ranks[..ranks_read], candidates))
    }

    readings.push(reading)
  }

  unknown_names = list_unknown_names(crossed_out)
  proof unknown_names_come_from_marks(unknown_names, ballots, candidates)
  proof summary_is_of_the_ballots(readings, ballots, candidates)
  proof rankings_are_of_the_ballots(readings, ballots, candidates)

  // The rankings come last, so that the readings needn't stay in memory beside them.
  Intake { summary: summarize(readings), unknown_names, rankings: rankings_of(readings) }
}

data ReadingAndDepth {
  reading: Reading,
  // This includes any shared rank that stopped the reading.
  ranks_read: Int,
}

fn read_ballot(ballot: Ballot, candidates: [Text]) -> ReadingAndDepth {
  spec are_distinct = has_no_repeats(candidates)

  claim if are_distinct { is_reading_of(result.reading, ballot.ranks, candidates) }
  claim if are_distinct {
    result.ranks_read == min(stop_of(ballot.ranks, candidates) + 1, ballot.ranks.size)
  }

  var reading = Reading {}, has_passed_empty_rank = false
  for at, names in ballot.ranks {
    invariant if are_distinct { has_read_above(reading, ballot.ranks, at, candidates) }
    invariant has_passed_empty_rank == any above in 0..at { ballot.ranks[above].is_empty() }

    if names.is_empty() {
      prove left_at(ballot.ranks, at, candidates).size == 0
      has_passed_empty_rank = true
      continue
    }

    reading.is_marked = true
    reading.has_skipped_rank = has_passed_empty_rank
    left = reading.cross_out(names, candidates)
    proof if are_distinct { is_what_is_left(left, ballot.ranks, at, candidates) }
    match left {
      [] => {}
      [candidate] => reading.choices.push(candidate)
      else => {
        // To pick one of them, or to go on to a lower rank, would be to guess what was meant.
        reading.has_shared_rank = true
        return ReadingAndDepth { reading, ranks_read: at + 1 }
      }
    }
  }

  ReadingAndDepth { reading, ranks_read: ballot.ranks.size }
}

// Crosses out one rank's unknown and repeated names, and returns the candidates that are left.
fn Reading.cross_out(edit self, names: [Text], candidates: [Text]) -> List<Int> {
  spec are_distinct = has_no_repeats(candidates)

  claim if are_distinct { crosses_out(old self, self, result, names, candidates) }

  var left = List<Int>()
  for name in names {
    match candidates.find(name) {
      none => @has_unknown_name = true
      some(candidate) if @choices.has(candidate) or left.has(candidate) => @has_repeated_name = true
      some(candidate) => left.push(candidate)
    }
  }

  left
}

fn summarize(readings: [Reading]) -> BallotSummary {
  BallotSummary {
    cast: readings.size,
    counted: readings.count(is_counted),
    blank: readings.count(reading => not is_counted(reading) and not reading.is_marked),
    spoiled: readings.count(reading => not is_counted(reading) and reading.is_marked),
    with_skipped_rank: readings.count(reading => reading.has_skipped_rank),
    with_unknown_name: readings.count(reading => reading.has_unknown_name),
    with_repeated_name: readings.count(reading => reading.has_repeated_name),
    with_shared_rank: readings.count(reading => reading.has_shared_rank),
  }
}

// Returns the choices of each counted ballot. They're sorted, so that the count can't depend on the
// order that the ballots came in.
fn rankings_of(readings: [Reading]) -> List<List<Int>> {
  claim is_permutation(result, readings.filter(is_counted).map(reading => reading.choices))
  claim result.sorted((a, b) => a < b)

  var rankings = readings.filter(is_counted).map(reading => reading.choices)
  rankings.sort()
  rankings
}

fn is_counted(reading: Reading) -> Bool { not reading.choices.is_empty() }
