const candidates: List<Text> = ["Ana", "Ben", "Cy", "Dee"]

fn votes_in(round: Round) -> List<Votes> { round.standings.map(standing => standing.votes) }

test "a ballot keeps its choices among those taking part, or is set aside" {
  rankings: List<List<Int>> = [[0], [0, 2], [0, 3, 1], [1, 3], [2, 0, 3], [3]]
  poll = Poll { candidates, tiebreak: [0, 1, 2, 3], rankings }
  term_count = hold_term_count(poll, ["Ben", "Dee"], 1, 12)
  expect term_count.candidates == ["Ben", "Dee"] and term_count.seats == 1
  expect (term_count.ballots_used, term_count.ballots_set_aside, term_count.quota) == (4, 2, 3)
  expect term_count.rounds.map(votes_in) == [[1, 3]]
  expect term_count.elected == ["Dee"] and term_count.months_for_others == 12
}

test "only those taking part are tied, and the drawn order settles it" {
  rankings: List<List<Int>> = [[1], [1]]
  poll = Poll { candidates, tiebreak: [3, 0, 2, 1], rankings }
  term_count = hold_term_count(poll, ["Ana", "Cy", "Dee"], 2, 12)
  expect (term_count.ballots_used, term_count.ballots_set_aside, term_count.quota) == (0, 2, 1)
  expect term_count.tiebreak == [2, 0, 1]
  expect term_count.rounds.map(round => round.transfer?.tied) == [none, some([2, 0, 1])]
  expect term_count.elected == ["Ana", "Dee"]
}
