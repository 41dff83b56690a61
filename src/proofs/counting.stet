// What the count keeps true from round to round, and why it never elects too many.

part of counting

// The quota is high enough that no more candidates can reach it than there are seats.
spec fn is_sound_contest(contest: Contest, candidates: Int, ballots: Int) -> Bool {
  contest.seats >= 1
    and contest.quota > 0
    and contest.quota.units * (contest.seats + 1) > ballots * 100_000
    and is_order_of(contest.tiebreak, candidates)
}

// Everyone who has won is elected, and nobody else.
spec fn is_settled(standings: [Standing], contest: Contest) -> Bool {
  is_contested = remaining(standings) > contest.seats
  every standing in standings {
    match standing.status {
      :continuing => is_contested and standing.votes < contest.quota
      :elected => not is_contested or standing.votes >= contest.quota
      :eliminated => standing.votes == 0
    }
  }
}

// Each pile that may yet move is worth just what the record says that its candidate holds.
spec fn match_piles(standings: [Standing], piles: [List<Paper>], quota: Votes) -> Bool {
  piles.size == standings.size
    and has_no_negative_worth(piles)
    and have_only_rankings(piles)
    and every candidate, standing in standings {
      if standing.status == :continuing or standing.votes > quota {
        units_in(piles[candidate]) == standing.votes.units
      }
    }
}

// Whoever had the quota earlier stands elected later.
spec fn keeps_its_winners(earlier: [Standing], later: [Standing], quota: Votes) -> Bool {
  later.size == earlier.size and every candidate, standing in earlier {
    standing.votes < quota or later[candidate].status == :elected
  }
}

// A candidate's ballots move at most once.
spec fn transfers_left(standings: [Standing], quota: Votes) -> Int {
  standings.count(standing => standing.status == :continuing or standing.votes > quota)
}

// No more are elected than there are seats, since that would take more votes than were cast.
proof fn fills_the_seats(round: Round, contest: Contest, ballots: Int) {
  require is_sound_contest(contest, round.standings.size, ballots)
  require accounts_for(round, ballots), is_settled(round.standings, contest)

  claim seated(round.standings) <= contest.seats

  if remaining(round.standings) > contest.seats {
    quotas_take_votes(round.standings, contest.quota)
  }
}

proof fn quotas_take_votes(standings: [Standing], quota: Votes) {
  require every standing in standings {
    standing.votes >= 0 and (standing.status != :elected or standing.votes >= quota)
  }

  claim seated(standings) * quota.units <= votes_held(standings)

  if standings.size > 0 { quotas_take_votes(standings[..standings.size - 1], quota) }
}
