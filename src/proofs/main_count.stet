// Why rounds that are counted from the rankings are true to the ballots as marked.

import ../ballot { Ballot, are_the_counted_rankings }
import ../decide { Contest }
import ../lists { has_no_repeats }
import ../marks { rankings_on }
import ../promises { accounts_for, each_round_follows, has_only_own_votes, has_own_first_marks }
import ../round { Round }
import ../term_count { Poll }
import ../trail { matches_ballots }
import ./harms { first_marks_are_counted, reading_is_true_to_marks, votes_come_from_marks }
import ./matching { matches_all_ballots }

pub proof fn main_count_is_true_to_the_ballots(
  rounds: [Round],
  contest: Contest,
  poll: Poll,
  ballots: [Ballot],
) {
  require has_no_repeats(poll.candidates),
    are_the_counted_rankings(poll.rankings, ballots, poll.candidates)
  require contest.quota > 0,
    each_round_follows(rounds, contest.seats, contest.quota, contest.tiebreak)
  require matches_ballots(rounds, poll.rankings, contest.quota)
  require every round in rounds {
    round.standings.size == poll.candidates.size and accounts_for(round, poll.rankings.size)
  }

  spec marked = rankings_on(ballots, poll.candidates)

  claim matches_ballots(rounds, marked, contest.quota)
  claim has_own_first_marks(rounds[0], ballots, poll.candidates)
  claim every round in rounds { has_only_own_votes(round, ballots, poll.candidates) }

  Contest { seats, quota, tiebreak } = contest
  matches_all_ballots(rounds, poll.rankings, marked, quota)
  reading_is_true_to_marks(ballots, poll.candidates)
  first_marks_are_counted(rounds, marked, ballots, poll.candidates, quota)
  votes_come_from_marks(rounds, marked, ballots, poll.candidates, seats, quota, tiebreak)
}
