const candidates: List<Text> = ["Ana", "Ben", "Cy", "Dee"]

fn votes_in(round: Round) -> List<Votes> { round.standings.map(standing => standing.votes) }

test "a ballot keeps its choices among those taking part, or is set aside" {
  rankings: List<List<Int>> = [[0], [0, 2], [0, 3, 1], [1, 3], [2, 0, 3], [3]]
  poll = Poll { candidates, tiebreak: [0, 1, 2, 3], rankings }
  held = hold_term_count(poll, ["Ben", "Dee"], 1, 12)
  expect held.candidates == ["Ben", "Dee"] and held.seats == 1
  expect (held.ballots_used, held.ballots_set_aside, held.quota) == (4, 2, 3)
  expect held.rounds.map(votes_in) == [[1, 3]]
  expect held.elected == ["Dee"] and held.months_for_others == 12
}

test "only those taking part are tied, and the drawn order settles it" {
  rankings: List<List<Int>> = [[1], [1]]
  poll = Poll { candidates, tiebreak: [3, 0, 2, 1], rankings }
  held = hold_term_count(poll, ["Ana", "Cy", "Dee"], 2, 12)
  expect (held.ballots_used, held.ballots_set_aside, held.quota) == (0, 2, 1)
  expect held.tiebreak == [2, 0, 1]
  expect held.rounds.map(round => round.transfer?.tied) == [none, some([2, 0, 1])]
  expect held.elected == ["Ana", "Dee"]
}
