// The count's decisions: the quota, who's elected, and whose ballots move next.

import ./promises { are_in_order, has_won, is_due, remaining, shows_any_tie, votes_held }
import ./round { Reason, Standing, Votes, max_ballots }
import ./setup { is_order_of }

// What stays the same from round to round.
pub data Contest { seats: Int, quota: Votes, tiebreak: List<Int> }

// Whose ballots move next, and why. The fields mean what they do in a Transfer.
pub data Decision { reason: Reason, from: Int, tied: List<Int> }

// The smallest whole number of votes that no more candidates can reach than there are seats.
pub fn quota_for(ballots: Size, seats: Int) -> Votes {
  require seats >= 1
  proved require ballots <= max_ballots

  claim result.units == (ballots / (seats + 1) + 1) * 100_000
  claim result.units * (seats + 1) > ballots * 100_000

  // The first case follows from the second, but keeps `seats + 1` from overflowing.
  Votes(if seats >= ballots { 1 } else { ballots / (seats + 1) + 1 })
}

// Marks those who win a seat as things stand, and returns them.
pub fn elect(edit standings: [Standing], contest: Contest) -> List<Int> {
  spec before = old standings

  claim standings.size == before.size
  claim remaining(standings) == remaining(before) and votes_held(standings) == votes_held(before)
  claim every candidate, standing in before {
    has_seat = has_won(standing, remaining(before), contest.seats, contest.quota)
    standings[candidate].votes == standing.votes
      and standings[candidate].status == (if has_seat { :elected } else { standing.status })
      and result.has(candidate) == has_seat
  }

  claim are_in_order(result, standings.size)

  is_uncontested = standings.count(standing => standing.status != :eliminated) <= contest.seats
  var elected = List<Int>()
  for candidate in 0..standings.size {
    invariant are_in_order(elected, candidate)

    edit standing = standings[candidate]
    if standing.status == :continuing and (standing.votes >= contest.quota or is_uncontested) {
      standing.status = :elected
      elected.push(candidate)
    }
  }

  elected
}

pub fn is_over(standings: [Standing], seats: Int) -> Bool {
  standings.count(standing => standing.status == :elected) >= seats
    or standings.all(standing => standing.status != :continuing)
}

// Surpluses move before anyone is eliminated, since one of them might save the trailing candidate.
pub fn decide(standings: [Standing], contest: Contest) -> Decision {
  proved require is_order_of(contest.tiebreak, standings.size)
  proved require any standing in standings { standing.status == :continuing }
  proved require every standing in standings {
    (standing.status == :elected) == (standing.votes >= contest.quota)
  }

  claim never panics
  claim is_due(result.reason, result.from, standings, contest.quota)
  claim shows_any_tie(result.reason, result.from, result.tied, standings, contest.tiebreak)

  with_surplus = contest.tiebreak.filter(candidate => standings[candidate].votes > contest.quota)
  if with_surplus.max_by(candidate => standings[candidate].votes) is some(leader) {
    level = level_with(leader, standings, contest.tiebreak)
    return Decision { reason: :surplus, from: level[0], tied: as_tie(level) }
  }

  continuing = contest.tiebreak.filter(candidate => standings[candidate].status == :continuing)
  trailer =
    continuing.min_by(candidate => standings[candidate].votes) else panic("the count is over")
  level = level_with(trailer, standings, contest.tiebreak)
  Decision { reason: :elimination, from: level[level.size - 1], tied: as_tie(level) }
}

// Returns the candidates who stand just as this one does, this one included, in tiebreak order.
pub fn level_with(candidate: Int, standings: [Standing], tiebreak: [Int]) -> List<Int> {
  tiebreak.filter(other => standings[other] == standings[candidate])
}

pub fn as_tie(level: [Int]) -> List<Int> {
  if level.size > 1 { level } else { [] }
}
