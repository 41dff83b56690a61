const candidates: List<Text> = ["Ana", "Ben", "Cy"]

fn reading_of(take ranks: List<List<Text>>) -> Reading {
  read_ballot(Ballot { ranks }, candidates).reading
}

test "a well-marked ballot is read as it stands" {
  expect reading_of([["Cy"], ["Ana"], ["Ben"]]) == Reading { choices: [2, 0, 1], is_marked: true }
}

test "unused ranks at the bottom aren't a mismark" {
  expect reading_of([["Ben"], [], []]) == Reading { choices: [1], is_marked: true }
  expect reading_of([[], []]) == Reading {}
}

test "a skipped rank is passed over" {
  expect reading_of([[], ["Ben"], [], [], ["Ana"]])
    == Reading { choices: [1, 0], is_marked: true, has_skipped_rank: true }
}

test "a name that isn't exactly a candidate's is crossed out" {
  expect reading_of([[each("Zed", "ana", "Ana ", "")], ["Ben"]])
    == Reading { choices: [1], is_marked: true, has_unknown_name: true }
}

test "a candidate counts only at their highest rank" {
  expect reading_of([["Ben", "Ben"], ["Ana"], ["Ben"], ["Cy"]])
    == Reading { choices: [1, 0, 2], is_marked: true, has_repeated_name: true }
}

test "a ballot ends above a shared rank, and nothing below it is read" {
  expect reading_of([["Ben"], ["Ana", "Cy"], [], ["Ana"], ["Zed"]])
    == Reading { choices: [1], is_marked: true, has_shared_rank: true }
}

test "names are crossed out before a rank is judged to be shared" {
  expect reading_of([["Zed", "Ben"], ["Ben", "Cy"]])
    == Reading { choices: [1, 2], is_marked: true, has_unknown_name: true, has_repeated_name: true }
}

test "one ballot can have every kind of mismark, and is in each figure" {
  ranks: List<List<Text>> = each(
    [["Ben"], [], ["Zed"], ["Ben"], ["Ana", "Cy"]],
    // The shared rank's own mismarks are reported, even those that follow its second candidate.
    [["Ben"], [], ["Ana", "Cy", "Ben", "Zed"]],
  )

  expect summarize([reading_of(ranks)]) == BallotSummary {
    cast: 1,
    counted: 1,
    blank: 0,
    spoiled: 0,
    with_skipped_rank: 1,
    with_unknown_name: 1,
    with_repeated_name: 1,
    with_shared_rank: 1,
  }
}

test "the summary counts ballots, and not marks" {
  readings = [
    reading_of([["Ana"]]),
    reading_of([["Ana"], ["Ana"], ["Ana"]]),
    reading_of([[], ["Zed"], ["Ben"]]),
    reading_of([["Zed"], ["Yan"]]),
    reading_of([["Ana", "Ben"], ["Cy"]]),
    reading_of([]),
  ]

  expect summarize(readings) == BallotSummary {
    cast: 6,
    counted: 3,
    blank: 1,
    spoiled: 2,
    with_skipped_rank: 1,
    with_unknown_name: 2,
    with_repeated_name: 1,
    with_shared_rank: 1,
  }
}
