// What a ballot's marks mean, in the words of RULES.md. Only claims use these. They describe each
// rank by the marks above it, and share no code with `read_ballot`.

part proofs/marks

import ./ballot { Ballot, BallotSummary, Reading }
import ./lists { has_no_repeats }
import ./unknown_names { UnknownName }

// Each figure is the number of ballots that RULES.md puts in it.
pub spec fn sums_up(summary: BallotSummary, ballots: [Ballot], candidates: [Text]) -> Bool {
  opaque

  summary.cast == ballots.size
    and summary.counted == ballots.count(ballot => choices_on(ballot.ranks, candidates).size > 0)
    and summary.blank == ballots.count(ballot => is_blank(ballot.ranks))
    and summary.spoiled == ballots.count(ballot => is_spoiled(ballot.ranks, candidates))
    and summary.with_skipped_rank
      == ballots.count(ballot => skips_a_rank(ballot.ranks, stop_of(ballot.ranks, candidates)))
    and summary.with_unknown_name == ballots.count(
      ballot => marks_an_unknown_name(ballot.ranks, stop_of(ballot.ranks, candidates), candidates)
    )
    and summary.with_repeated_name == ballots.count(
      ballot => repeats_a_name(ballot.ranks, stop_of(ballot.ranks, candidates), candidates)
    )
    and summary.with_shared_rank
      == ballots.count(ballot => stop_of(ballot.ranks, candidates) < ballot.ranks.size)
}

// Each name that any ballot has crossed out as unknown is listed once, with the number of those
// ballots, and no other name is. The one on the most ballots comes first, and then the lesser name.
pub spec fn lists_the_unknown_names(
  listed: [UnknownName],
  ballots: [Ballot],
  candidates: [Text],
) -> Bool {
  opaque

  (every unknown in listed {
    unknown.ballots >= 1
      and unknown.ballots == ballots_with_unknown_name(unknown.name, ballots, candidates)
  })
    and (every name: Text {
      ballots_with_unknown_name(name, ballots, candidates) == 0
        or any unknown in listed { unknown.name == name }
    })
    and every j, later in listed {
      every earlier in listed[..j] {
        earlier.name != later.name
          and (earlier.ballots > later.ballots
            or (earlier.ballots == later.ballots and earlier.name < later.name))
      }
    }
}

// The number of ballots on which this name is crossed out as unknown.
pub spec fn ballots_with_unknown_name(name: Str, ballots: [Ballot], candidates: [Text]) -> Int {
  ballots.count(
    ballot => is_unknown_on(ballot.ranks, stop_of(ballot.ranks, candidates), name, candidates)
  )
}

pub spec fn is_reading_of(reading: Reading, ranks: [List<Text>], candidates: [Text]) -> Bool {
  opaque

  stop = stop_of(ranks, candidates)
  reading.choices == choices_on(ranks, candidates)
    and reading.is_marked == not is_blank(ranks)
    and reading.has_skipped_rank == skips_a_rank(ranks, stop)
    and reading.has_unknown_name == marks_an_unknown_name(ranks, stop, candidates)
    and reading.has_repeated_name == repeats_a_name(ranks, stop, candidates)
    and reading.has_shared_rank == (stop < ranks.size)
}

// The candidates who are left at a rank once its unknown and repeated names are crossed out.
pub spec fn left_at(ranks: [List<Text>], at: Int, candidates: [Text]) -> [Int] {
  range_list(0, candidates.size)
    .filter(candidate => is_first_named(ranks, at, candidates[candidate]))
}

pub spec fn is_first_named(ranks: [List<Text>], at: Int, name: Str) -> Bool {
  0 <= at < ranks.size and ranks[at].has(name) and not is_named_above(ranks, at, name)
}

pub spec fn is_named_above(ranks: [List<Text>], at: Int, name: Str) -> Bool {
  any above, names in ranks { above < at and names.has(name) }
}

pub spec fn is_shared(ranks: [List<Text>], at: Int, candidates: [Text]) -> Bool {
  left_at(ranks, at, candidates).size >= 2
}

// Reading stops at the first shared rank. This is its position, or with none the number of ranks.
pub spec fn stop_of(ranks: [List<Text>], candidates: [Text]) -> Int {
  claim 0 <= result <= ranks.size
  claim every at in 0..result { not is_shared(ranks, at, candidates) }
  claim result == ranks.size or is_shared(ranks, result, candidates)

  range_list(0, ranks.size).find_where(at => is_shared(ranks, at, candidates)) else ranks.size
}

// A ballot's choices are the candidates who are left above its first shared rank, in order.
pub spec fn choices_on(ranks: [List<Text>], candidates: [Text]) -> [Int] {
  choices_above(ranks, stop_of(ranks, candidates), candidates)
}

pub spec fn rankings_on(ballots: [Ballot], candidates: [Text]) -> [List<Int>] {
  ballots.map(ballot => choices_on(ballot.ranks, candidates))
}

pub spec fn choices_above(ranks: [List<Text>], at: Int, candidates: [Text]) -> [Int] {
  claim every choice in result {
    0 <= choice < candidates.size and any names in ranks { names.has(candidates[choice]) }
  }

  if at <= 0 { return [] }
  choices_above(ranks, at - 1, candidates) + left_at(ranks, at - 1, candidates)
}

pub spec fn is_blank(ranks: [List<Text>]) -> Bool {
  every names in ranks { names.is_empty() }
}

pub spec fn is_spoiled(ranks: [List<Text>], candidates: [Text]) -> Bool {
  not is_blank(ranks) and choices_on(ranks, candidates).is_empty()
}

// An empty rank has a marked one below it. As with the next three, only the ranks down to `last`
// count.
pub spec fn skips_a_rank(ranks: [List<Text>], last: Int) -> Bool {
  any at, names in ranks {
    at <= last and not names.is_empty() and any above in 0..at { ranks[above].is_empty() }
  }
}

pub spec fn marks_an_unknown_name(ranks: [List<Text>], last: Int, candidates: [Text]) -> Bool {
  any at, names in ranks {
    at <= last and any name in names { not candidates.has(name) }
  }
}

pub spec fn is_unknown_on(ranks: [List<Text>], last: Int, name: Str, candidates: [Text]) -> Bool {
  not candidates.has(name) and is_named_above(ranks, last + 1, name)
}

pub spec fn repeats_a_name(ranks: [List<Text>], last: Int, candidates: [Text]) -> Bool {
  any at, names in ranks {
    at <= last and any i, name in names {
      candidates.has(name) and (names[..i].has(name) or is_named_above(ranks, at, name))
    }
  }
}

// Each rank has one candidate, and nobody is ranked twice.
spec fn is_well_marked(ranks: [List<Text>], candidates: [Text]) -> Bool {
  every at, names in ranks {
    names.size == 1 and candidates.has(names[0]) and every above in 0..at { ranks[above] != names }
  }
}

// The choices are these ranks' candidates, in the same order.
spec fn is_read_as_marked(choices: [Int], ranks: [List<Text>], candidates: [Text]) -> Bool {
  choices.size == ranks.size and every at, choice in choices {
    0 <= choice < candidates.size and ranks[at].size == 1 and ranks[at][0] == candidates[choice]
  }
}
