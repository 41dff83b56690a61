// Reads what a member marked, and decides how a mismarked ballot counts.

// One member's anonymous ballot, just as it was marked.
pub data Ballot {
  // The names marked at each rank, first choice first. A well-marked rank has exactly one.
  ranks: List<List<Text>>,
}

// What became of the ballots before the first round. Each ballot that was cast is counted, blank
// or spoiled. The other figures are numbers of ballots too, and one ballot may be in several.
pub data BallotSummary {
  cast: Int,
  // These have a usable choice, and begin with one vote each.
  counted: Int,
  // These have no marks at all.
  blank: Int,
  // These have marks, but no usable choice.
  spoiled: Int,
  // An empty rank above a marked one was passed over.
  with_skipped_rank: Int,
  // A name that isn't a candidate's was crossed out.
  with_unknown_name: Int,
  // A candidate's name was crossed out where it appeared again.
  with_repeated_name: Int,
  // Several candidates shared a rank, so the ballot was read only down to the rank above.
  with_shared_rank: Int,
}

// What one ballot says once its mismarks are dealt with.
pub data Reading {
  // Positions in the list of candidates, first choice first.
  choices: List<Int> = [],
  is_marked: Bool = false,
  has_skipped_rank: Bool = false,
  has_unknown_name: Bool = false,
  has_repeated_name: Bool = false,
  has_shared_rank: Bool = false,
}

// Each rank has one candidate, and nobody is ranked twice.
spec fn is_well_marked(ranks: [List<Text>], candidates: [Text]) -> Bool {
  every at, names in ranks {
    names.size == 1 and candidates.has(names[0]) and every above in 0..at { ranks[above] != names }
  }
}

// The choices are these ranks' candidates, in the same order.
spec fn is_read_as_marked(choices: [Int], ranks: [List<Text>], candidates: [Text]) -> Bool {
  choices.size == ranks.size and every at, choice in choices {
    0 <= choice < candidates.size and ranks[at].size == 1 and ranks[at][0] == candidates[choice]
  }
}

pub fn read_ballot(ballot: Ballot, candidates: [Text]) -> Reading {
  // A ballot's choices are all candidates whom it names.
  claim every choice in result.choices {
    0 <= choice < candidates.size and any names in ballot.ranks { names.has(candidates[choice]) }
  }

  spec is_clean = is_well_marked(ballot.ranks, candidates)

  claim if is_clean { is_read_as_marked(result.choices, ballot.ranks, candidates) }

  var reading = Reading {}, has_passed_empty_rank = false
  for names in ballot.ranks {
    if names.is_empty() {
      has_passed_empty_rank = true
      continue
    }

    reading.is_marked = true
    reading.has_skipped_rank = has_passed_empty_rank
    match reading.cross_out(names, candidates) {
      [] => {}
      [candidate] => reading.choices.push(candidate)
      else => {
        // To pick one of them, or to go on to a lower rank, would be to guess what was meant.
        reading.has_shared_rank = true
        break
      }
    }
  }

  reading
}

// Crosses out one rank's unknown and repeated names, and returns the candidates that are left.
fn Reading.cross_out(edit self, names: [Text], candidates: [Text]) -> List<Int> {
  claim @choices == old @choices
  claim if names.size == 1 and candidates.find(names[0]) is some(only) and not @choices.has(only) {
    result == [only]
  }

  claim every candidate in result {
    0 <= candidate < candidates.size and names.has(candidates[candidate])
  }

  var left = List<Int>()
  for name in names {
    match candidates.find(name) {
      none => @has_unknown_name = true
      some(candidate) if @choices.has(candidate) or left.has(candidate) => @has_repeated_name = true
      some(candidate) => left.push(candidate)
    }
  }

  left
}

pub fn summarize(readings: [Reading]) -> BallotSummary {
  BallotSummary {
    cast: readings.size,
    counted: readings.count(is_counted),
    blank: readings.count(reading => not is_counted(reading) and not reading.is_marked),
    spoiled: readings.count(reading => not is_counted(reading) and reading.is_marked),
    with_skipped_rank: readings.count(reading => reading.has_skipped_rank),
    with_unknown_name: readings.count(reading => reading.has_unknown_name),
    with_repeated_name: readings.count(reading => reading.has_repeated_name),
    with_shared_rank: readings.count(reading => reading.has_shared_rank),
  }
}

// Returns the choices of each counted ballot. They're sorted, so that the count can't depend on the
// order that the ballots came in.
pub fn rankings_of(readings: [Reading]) -> List<List<Int>> {
  claim is_permutation(result, readings.filter(is_counted).map(reading => reading.choices))
  claim result.sorted((a, b) => a < b)

  var rankings = readings.filter(is_counted).map(reading => reading.choices)
  rankings.sort()
  rankings
}

fn is_counted(reading: Reading) -> Bool { not reading.choices.is_empty() }

pub proof fn order_of_readings_is_ignored(a: [Reading], b: [Reading]) {
  require is_permutation(a, b)

  claim summarize(a) == summarize(b)
  claim rankings_of(a) == rankings_of(b)

  permutation_filter(a, b, is_counted)
  permutation_map(a.filter(is_counted), b.filter(is_counted), reading => reading.choices)
  permutation_sorted(rankings_of(a), rankings_of(b), (x, y) => x < y)
}
