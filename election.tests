import ./src/round { Parcel, Transfer }

// ---- Making elections ----

fn names(text: Str) -> List<Text> { text.words().map(word => Text(word)) }

// Each pile is a number of ballots and their ranking, as in (3, "A B").
fn election_of(candidates: Str, seats: Int, tiebreak: Str, piles: [(Int, Str)]) -> Election {
  var ballots = List<Ballot>()
  for (size, ranking) in piles {
    ballots.grow_by(size, Ballot { ranks: names(ranking).map(name => List.filled(1, name)) })
  }

  Election { candidates: names(candidates), seats, ballots, tiebreak: names(tiebreak) }
}

fn with_terms(election: Election, terms: [Int]) -> Election { Election { ..election, terms } }

// Ana, Ben and Cy have 6, 2 and 1 first choices, and each ballot's unused rank is passed as "".
fn with_unused_ranks(candidates: [Text]) -> Election {
  var election = election_of("", 2, "", [(6, "Ana"), (2, "Ben"), (1, "Cy")])
  for edit ballot in election.ballots { ballot.ranks.push([""]) }
  Election { ..election, candidates, tiebreak: candidates }
}

// This is the election under "An example" in RULES.md.
fn board() -> Election {
  piles = [
    (6, "Ana Ben"),
    (3, "Ana"),
    (3, "Ben"),
    (4, "Cy Ben"),
    (4, "Dee Cy"),
    (1, ""),
    (1, "Zed"),
  ]
  election_of("Ana Ben Cy Dee", 2, "Dee Ana Cy Ben", piles)
}

// This is the election with three lengths, under "An example with terms" in RULES.md.
fn staggered(terms: [Int]) -> Election {
  piles = [(7, "Ana Cy"), (3, "Ben"), (2, "Cy")]
  with_terms(election_of("Ana Ben Cy", 3, "Ana Ben Cy", piles), terms)
}

// ---- Reading records ----

fn votes_in(round: Round) -> List<Votes> { round.standings.map(standing => standing.votes) }

fn transfer_in(round: Round) -> Transfer { round.transfer else panic("it's the first round") }

fn unknown_in(record: Record) -> List<(Text, Int)> {
  record.unknown_names.map(unknown => (unknown.name, unknown.ballots))
}

fn terms_in(record: Record) -> List<(Text, Int)> {
  record.terms.map(term => (term.winner, term.months))
}

// A term count's seats, its ballots used and set aside, and its quota.
fn figures_in(term_count: TermCount) -> (Int, Int, Int, Votes) {
  (term_count.seats, term_count.ballots_used, term_count.ballots_set_aside, term_count.quota)
}

// ---- The setup ----

expect count(election_of("A B", 1, "A", [(1, "A")])) fails :missing_from_tiebreak("B")

test "a blank line in the list of candidates doesn't take Ben's seat" {
  expect count(with_unused_ranks(["Ana", "Ben", "Cy", ""])) fails :blank_candidate(3)
}

test "a blank name is refused even if there's a seat for everyone" {
  candidates: List<Text> = ["Ana", "Ben", "\r"]
  ballots: List<Ballot> = [Ballot { ranks: [["Ana"]] }]
  expect count(Election {
    candidates,
    seats: 3,
    ballots,
    tiebreak: candidates,
  }) fails :blank_candidate(2)
}

test "no name is trimmed" {
  candidates: List<Text> = ["Ana", " Ana"]
  ballots = [" Ana", " Ana", "Ana"].map(name => Ballot { ranks: [[name]] })
  record = count(Election { candidates, seats: 1, ballots, tiebreak: candidates })
  expect record.quota == 2 and record.rounds.size == 1 and record.winners == [" Ana"]
}

test "a bad list of terms is refused, after anything else that's wrong" {
  election = election_of("Ana Ben", 2, "Ana Ben", [])
  expect count(with_terms(election, [36])) fails :wrong_number_of_terms(1, 2)
  expect count(with_terms(election, [36, 0])) fails :term_too_short(1)
  expect count(with_terms(election, [0, -1, 12])) fails :wrong_number_of_terms(3, 2)

  without_ben = election_of("Ana Ben", 2, "Ana", [])
  expect count(with_terms(without_ben, [36])) fails :missing_from_tiebreak("Ben")
}

// ---- Unknown names ----

test "a blank name on a ballot is crossed out" {
  record = count(with_unused_ranks(["Ana", "Ben", "Cy"]))
  expect record.ballots.counted == 9 and record.ballots.with_unknown_name == 9
  expect record.quota == 4
  expect record.rounds[1].exhausted == 1.99998 and record.rounds[1].lost_to_rounding == 0.00002
  third = transfer_in(record.rounds[2])
  expect third.reason == :elimination and third.from == 2
  expect record.winners == ["Ana", "Ben"]
}

test "a spelling that only looks like a candidate's is crossed out, and listed as it was marked" {
  (listed, marked) = each(("\u{feff}Ana", "Ana"), ("Jos\u{e9}", "Jose\u{301}"))
  record = count(election_of("{listed} Ben", 1, "{listed} Ben", [(3, "{marked} Ben")]))
  expect record.winners == ["Ben"] and unknown_in(record) == [(Text(marked), 3)]
}

test "an unknown name counts once for each ballot, down to any shared rank" {
  var election =
    election_of("Ana Ben", 1, "Ana Ben", [(1, "Zed Zed Ana"), (1, "Zed"), (1, "ana Ze Ben")])
  election.ballots.push(Ballot { ranks: [["Ana", "Ben", "Yul"], ["Xi"]] })
  election.ballots.push(Ballot { ranks: [[""], ["Ana"]] })
  election.ballots.swap(each(0..5), each(0..5))
  expect unknown_in(count(election)) == [("Zed", 2), ("", 1), ("Yul", 1), ("Ze", 1), ("ana", 1)]
}

test "unknown names on equally many ballots go by code point, and a name before one that it begins" {
  record = count(election_of("A", 1, "A", [(1, "\u{1f600} \u{ff5e} \u{e9} z Zed Ze")]))
  expect record.unknown_names.map(unknown => unknown.name)
    == ["Ze", "Zed", "z", "\u{e9}", "\u{ff5e}", "\u{1f600}"]
}

// ---- The quota and the rounds ----

test "the quota leaves out blank and spoiled ballots" {
  record = count(election_of("A B", 1, "A B", [(3, "A"), (2, "B"), (4, ""), (5, "Zed")]))
  expect record.ballots.counted == 5 and record.quota == 3
  expect record.rounds.map(votes_in) == [[3, 2]]
  expect record.winners == ["A"]
}

test "an eliminated candidate's ballots move on, or are exhausted" {
  record = count(election_of("A B C", 1, "A B C", [(5, "A"), (4, "B"), (2, "C B"), (1, "C")]))
  expect record.quota == 7
  expect record.rounds.map(votes_in) == [[5, 4, 3], [5, 6, 0], [0, 6, 0]]
  expect record.rounds.map(round => round.exhausted) == [0, 1, 6]
  expect transfer_in(record.rounds[1]).parcels.map(parcel => (parcel.to, parcel.votes))
    == [(some(1), 2), (none, 1)]

  // B is short of the quota, but is the last one left.
  expect record.rounds.map(round => round.elected) == [[], [], [1]]
  expect record.winners == ["B"]
}

test "a moving ballot passes over any number of candidates who are out" {
  // Those in between have no votes, and go first. Then the one long ballot decides the seat.
  between = List.filled_by(each(0, 3, 4, 40), at => "X{at}").join(" ")
  candidates = "A B C {between}"
  record = count(election_of(candidates, 1, candidates, [(2, "A"), (2, "B"), (1, "C {between} B")]))
  expect record.winners == ["B"]
}

test "a surplus moves as a fraction of every ballot, rounded down" {
  piles = [(6, "A B"), (2, "A C"), (1, "A"), (3, "B"), (4, "C B"), (4, "D C")]
  record = count(election_of("A B C D", 2, "A B C D", piles))
  expect record.quota == 7
  expect transfer_in(record.rounds[1]) == Transfer {
    reason: :surplus,
    from: 0,
    tied: [],
    held: 9,
    moved: 2,
    parcels: [
      Parcel { to: 1, ballots: 6, worth_before: 1, worth_after: 0.22222, votes: 1.33332 },
      Parcel { to: 2, ballots: 2, worth_before: 1, worth_after: 0.22222, votes: 0.44444 },
      Parcel { to: none, ballots: 1, worth_before: 1, worth_after: 0.22222, votes: 0.22222 },
    ],
    lost_to_rounding: 0.00002,
  }

  // The surplus saves B, who was last.
  expect record.rounds.map(votes_in)
    == [[9, 3, 4, 4], [7, 4.33332, 4.44444, 4], [7, 4.33332, 8.44444, 0]]
  expect record.winners == ["A", "C"]
}

test "a ballot that's in a second surplus is reduced again, in a parcel of its own" {
  piles = [(9, "A B C"), (5, "B C"), (3, "C"), (4, "D"), (2, "E")]
  record = count(election_of("A B C D E", 3, "A B C D E", piles))
  second = transfer_in(record.rounds[2])
  expect (second.from, second.held, second.moved) == (1, 7.99997, 1.99997)
  expect second.parcels == [
    Parcel { to: 2, ballots: 5, worth_before: 1, worth_after: 0.24999, votes: 1.24995 },
    Parcel { to: 2, ballots: 9, worth_before: 0.33333, worth_after: 0.08333, votes: 0.74997 },
  ]

  expect record.rounds[..3].map(round => round.lost_to_rounding) == [0, 0.00003, 0.00008]
}

test "the largest surplus moves first, and passes over those already elected" {
  piles = [(6, "A C"), (8, "B A D"), (2, "C"), (1, "D")]
  record = count(election_of("A B C D", 3, "A B C D", piles))
  expect record.rounds[1..3].map(round => transfer_in(round).from) == [1, 0]
  expect votes_in(record.rounds[1]) == [6, 5, 2, 4]
}

test "a winner with exactly the quota has nothing to move" {
  record = count(election_of("A B C", 2, "A B C", [(4, "A C"), (3, "B"), (2, "C")]))
  expect transfer_in(record.rounds[1]).reason == :elimination
  expect record.winners == ["A", "B"]
}

// ---- Rounding ----

test "a gap that's only rounding isn't a tie" {
  // With exact fractions B would have 3 votes, and win the tie with C.
  record = count(election_of("A B C", 2, "A B C", [(6, "A B"), (1, "B"), (3, "C")]))
  expect votes_in(record.rounds[1]) == [4, 2.99998, 3]
  expect transfer_in(record.rounds[2]).tied == []
  expect record.winners == ["A", "C"]
}

test "a group with nine quotas can miss its ninth seat once rounding has lost a whole vote" {
  (quota, is_a_vote_lost) = each((1562, false), (1563, true))
  slate = "A B C D E F G H I"
  record = count(election_of("{slate} X", 9, "{slate} X", [(9 * quota, slate), (quota - 1, "X")]))
  expect record.quota == Votes(quota)
  expect record.rounds.any(round => round.lost_to_rounding >= 1) == is_a_vote_lost
  expect record.winners.has("X") == is_a_vote_lost
}

test "a group with six quotas can miss its sixth seat, though rounding loses less than a vote" {
  // The first three piles are the group's 7,440 ballots, of 12,399.
  piles = [
    (7377, "A B C D E F"),
    (5, "D E F A B C"),
    (58, "E F A B C D"),
    (414, "W X"),
    (414, "W Y"),
    (414, "W Z"),
    (1239, "X"),
    (1239, "Y"),
    (1239, "Z"),
  ]
  candidates = "A B C D E F W X Y Z"
  record = count(election_of(candidates, 9, candidates, piles))
  expect record.ballots.counted == 12_399 and record.quota == 1240
  expect record.winners == names("A B C D E W X Y Z")
  expect record.runner_up == RunnerUp { name: "F", votes: 1239.66625, tied: [] }
  expect record.rounds[record.rounds.size - 1].lost_to_rounding == 0.33413
}

// ---- Ties ----

test "the last in the tiebreak order of those tied for fewest is eliminated" {
  record = count(election_of("A B C D", 1, "D B C A", [(3, "A"), (2, "B"), (2, "C"), (2, "D")]))
  transfers = record.rounds[1..].map(transfer_in)
  expect transfers.map(transfer => transfer.from) == [2, 1, 3]
  expect transfers.map(transfer => transfer.tied) == [[3, 1, 2], [3, 1], []]
}

test "of equal surpluses, the first in the tiebreak order moves first" {
  piles = [(7, "A C"), (7, "B D"), (1, "C"), (2, "D")]
  record = count(election_of("A B C D", 3, "C B D A", piles))
  expect record.rounds[1..3].map(transfer_in).map(transfer => (transfer.from, transfer.tied))
    == [(1, [1, 0]), (0, [])]
}

test "earlier rounds play no part in a tie" {
  // B led C in round 1, but comes later in the tiebreak order.
  record = count(election_of("A B C D", 1, "A C B D", [(4, "A"), (3, "B"), (2, "C"), (1, "D C")]))
  expect record.rounds[..2].map(votes_in) == [[4, 3, 2, 1], [4, 3, 3, 0]]
  third = transfer_in(record.rounds[2])
  expect third.tied == [2, 1] and third.from == 1
}

test "a tie that decides nothing isn't recorded" {
  record = count(election_of("A B C", 2, "C B A", [(2, "A"), (2, "B"), (1, "C A")]))
  expect record.rounds.size == 1 and record.winners == ["A", "B"]
}

// ---- Too few ballots or candidates ----

test "with no ballots, the tiebreak order fills the seats in the open" {
  record = count(election_of("A B C", 2, "C A B", []))
  expect transfer_in(record.rounds[1]).tied == [2, 0, 1]
  expect record.winners == ["A", "C"]
}

test "the count goes ahead when every ballot is blank or spoiled" {
  ballots: List<Ballot> = [Ballot { ranks: [] }, Ballot { ranks: [[""]] }]
  record = count(Election { ..election_of("Ana Ben", 1, "Ben Ana", []), ballots })
  expect (record.ballots.blank, record.ballots.spoiled, record.ballots.counted) == (1, 1, 0)
  expect record.quota == 1
  second = transfer_in(record.rounds[1])
  expect second.tied == [1, 0] and second.held == 0
  expect second.reason == :elimination and second.from == 0
  expect record.winners == ["Ben"]
}

test "seats stay vacant only for lack of candidates" {
  seats = each(2, 3, Int.max_value())
  record = count(election_of("A B", seats, "A B", [(1, "B")]))
  expect record.rounds.size == 1 and record.winners == ["A", "B"]
  expect record.vacant_seats == seats - 2
  expect count(election_of("", seats, "", [(1, "B")])).vacant_seats == seats
}

// ---- The runner-up ----

test "the runner-up is the one who's still continuing, whatever the terms" {
  terms: List<Int> = each([], [36, 12])
  record = count(with_terms(board(), terms))
  expect record.winners == ["Ana", "Ben"]
  expect record.runner_up == RunnerUp { name: "Dee", votes: 4, tied: [] }
}

test "of several who are continuing, the runner-up has the most votes" {
  piles = [(7, "Ana"), (1, "Ben"), (3, "Cy"), (2, "Dee")]
  record = count(election_of("Ana Ben Cy Dee", 1, "Ana Ben Cy Dee", piles))
  expect record.rounds.size == 1 and record.winners == ["Ana"]
  expect record.runner_up == RunnerUp { name: "Cy", votes: 3, tied: [] }
}

test "with nobody continuing, the runner-up is the last eliminated, with the votes they held" {
  record = count(election_of("Ana Ben Cy", 1, "Ana Ben Cy", [(5, "Ana"), (4, "Ben"), (2, "Cy")]))
  expect record.rounds.map(votes_in) == [[5, 4, 2], [5, 4, 0], [5, 0, 0]]
  expect record.winners == ["Ana"]
  expect record.runner_up == RunnerUp { name: "Ben", votes: 4, tied: [] }
}

test "the runner-up's votes include what was transferred to them" {
  piles = [(11, "Ana Dee"), (5, "Ben"), (3, "Cy"), (1, "Dee")]
  record = count(election_of("Ana Ben Cy Dee", 2, "Ana Ben Cy Dee", piles))
  expect record.quota == 7
  expect transfer_in(record.rounds[1]).parcels.map(parcel => parcel.worth_after) == [0.36363]
  expect record.rounds[1..].map(round => transfer_in(round).from) == [0, 2, 3]
  expect record.winners == ["Ana", "Ben"]
  expect record.runner_up == RunnerUp { name: "Dee", votes: 4.99993, tied: [] }
}

test "there's no runner-up if nobody loses, even if a term count eliminates someone" {
  record = count(staggered([12, 24, 36]))
  expect record.term_counts[0].rounds[2].standings[1].status == :eliminated
  expect record.runner_up is none
  expect count(election_of("", 2, "", [])).runner_up is none
}

test "a runner-up needs no votes, and the winner's surplus doesn't move to find one" {
  record = count(election_of("Ana Ben", 1, "Ana Ben", [(3, each("Ana", "Ana Ben"))]))
  expect record.rounds.size == 1
  expect record.runner_up == RunnerUp { name: "Ben", votes: 0, tied: [] }
}

// This is the election under "The runner-up" in RULES.md.
test "one first choice makes a runner-up, ahead of 99 second choices that never move" {
  record = count(election_of("Ana Ben Cy", 1, "Ana Ben Cy", [(99, "Ana Ben"), (1, "Cy")]))
  expect record.rounds.map(votes_in) == [[99, 0, 1]]
  expect record.runner_up == RunnerUp { name: "Cy", votes: 1, tied: [] }
}

test "the first in the tiebreak order of those tied for the most votes is the runner-up" {
  piles = [(9, "A"), (2, "B"), (2, "C"), (2, "D"), (1, "E")]
  record = count(election_of("A B C D E", 1, "E C A D B", piles))
  expect record.runner_up == RunnerUp { name: "C", votes: 2, tied: [2, 3, 1] }
}

test "a tie below the runner-up isn't recorded" {
  record = count(election_of("A B C D", 1, "A B C D", [(9, "A"), (1, "B"), (1, "C"), (2, "D")]))
  expect record.runner_up == RunnerUp { name: "D", votes: 2, tied: [] }
}

test "a tie that eliminated the runner-up is recorded in its round alone" {
  record = count(election_of("A B C D", 2, "A B C D", [(1, "A")]))
  expect record.rounds[1..].map(transfer_in).map(transfer => transfer.tied) == [[1, 2, 3], [1, 2]]
  expect record.runner_up == RunnerUp { name: "C", votes: 0, tied: [] }
}

// ---- Terms of office ----

test "a term count follows the main count, and changes nothing in it" {
  record = count(with_terms(board(), [36, 12]))
  expect Record { ..record, terms: [], term_counts: [] } == count(board())
  expect record.term_counts.map(figures_in) == [(1, 16, 4, 9)]
  term_count = record.term_counts[0]
  expect term_count.candidates == ["Ana", "Ben"] and term_count.rounds.map(votes_in) == [[9, 7]]
  expect term_count.elected == ["Ana"] and term_count.months_for_others == 12
  expect terms_in(record) == [("Ana", 36), ("Ben", 12)]
}

test "equal terms need no term count" {
  record = count(with_terms(board(), [24, 24]))
  expect terms_in(record) == [("Ana", 24), ("Ben", 24)] and record.term_counts == []
}

test "the first to be elected needn't get the longest term" {
  election = election_of("Ana Ben Cy", 2, "Ana Ben Cy", [(5, "Ana"), (4, "Ben"), (3, "Cy Ben")])
  record = count(with_terms(election, [12, 36]))
  expect record.rounds.map(round => round.elected) == [[0], [1]]
  expect record.term_counts.map(figures_in) == [(1, 12, 0, 7)]
  expect record.term_counts[0].rounds.map(votes_in) == [[5, 7]]
  expect terms_in(record) == [("Ana", 12), ("Ben", 36)]
}

test "three lengths take two term counts, in whatever order they're listed" {
  record = count(staggered([12, 36, 24]))
  expect record.rounds.map(round => round.elected) == [[0, 1, 2]]
  expect record.term_counts.map(figures_in) == [(2, 12, 0, 5), (1, 9, 3, 5)]

  first = record.term_counts[0]
  expect first.rounds.map(votes_in) == [[7, 3, 2], [5, 3, 3.99997], [5, 0, 3.99997]]
  expect first.rounds.map(round => round.elected) == [[0], [], [2]]
  expect transfer_in(first.rounds[1]).parcels.map(parcel => parcel.worth_after) == [0.28571]
  expect first.rounds[1].lost_to_rounding == 0.00003
  expect first.rounds[2].standings[1].status == :eliminated and first.rounds[2].exhausted == 3

  second = record.term_counts[1]
  expect second.candidates == ["Ana", "Cy"] and second.rounds.map(votes_in) == [[7, 2]]
  expect terms_in(record) == [("Ana", 36), ("Ben", 12), ("Cy", 24)]
  expect count(staggered([36, 24, 12])) == record
}

test "the drawn order settles a tie for the longer term, and both keep their seats" {
  (each_has, quota) = each((2, 3), (0, 1))
  election = election_of("Ana Ben", 2, "Ben Ana", [(each_has, "Ana"), (each_has, "Ben")])
  record = count(with_terms(election, [24, 12]))
  expect record.term_counts.map(figures_in) == [(1, 2 * each_has, 0, Votes(quota))]
  second = transfer_in(record.term_counts[0].rounds[1])
  expect second.tied == [1, 0] and second.held == Votes(each_has)
  expect second.reason == :elimination and second.from == 0
  expect record.winners == ["Ana", "Ben"] and terms_in(record) == [("Ana", 12), ("Ben", 24)]
}

test "a shared rank still stops a ballot when only one who shares it is taking part" {
  var election = election_of("Ana Ben Cy Dee", 2, "Ana Ben Cy Dee", [(3, "Ana"), (4, "Ben")])
  election.ballots.grow_by(2, Ballot { ranks: [["Cy"], ["Ana", "Dee"]] })
  record = count(with_terms(election, [36, 12]))
  expect record.term_counts.map(figures_in) == [(1, 7, 2, 4)]
  expect record.term_counts[0].rounds.map(votes_in) == [[3, 4]]
  expect terms_in(record) == [("Ana", 12), ("Ben", 36)]
}

test "the shortest terms are the vacant ones" {
  election = election_of("Ana Ben", 4, "Ana Ben", [(1, "Ana"), (2, "Ben")])
  level = count(with_terms(election, [12, 36, 24, 36]))
  expect terms_in(level) == [("Ana", 36), ("Ben", 36)]
  expect level.vacant_terms == [24, 12] and level.term_counts == []

  uneven = count(with_terms(election, [12, 36, 24, 12]))
  expect terms_in(uneven) == [("Ana", 24), ("Ben", 36)]
  expect uneven.vacant_terms == [12, 12] and uneven.term_counts.map(figures_in) == [(1, 3, 0, 2)]

  empty = count(with_terms(election_of("", 2, "", []), [12, 36]))
  expect empty.winners == [] and empty.terms == [] and empty.vacant_terms == [36, 12]
}
