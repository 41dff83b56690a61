// The lines of the record. Throughout, a candidate is a position in the record's list of
// candidates.

// A number of votes, exact to five decimal places.
pub type Votes = Decimal(5)

// Votes has room for a little more than this. No machine could hold so many ballots.
pub const max_ballots = 90_000_000_000_000

// A candidate who's still continuing after the last round wasn't elected.
pub type Status = continuing | elected | eliminated

pub data Standing { votes: Votes, status: Status }

// One round's transfer, and where every vote stands after it.
pub data Round {
  // The first round has none, since it only adds up the first choices.
  transfer: Transfer?,
  // One for each candidate, in the order of the list of candidates.
  standings: List<Standing>,
  // The votes, from all rounds so far, on ballots that had no continuing candidate to move to.
  exhausted: Votes,
  // The votes that rounding has dropped, in all rounds so far.
  lost_to_rounding: Votes,
  // Those elected in this round, in the order of the list of candidates. One who's short of the
  // quota was elected because no more candidates remained than there are seats.
  elected: List<Int>,
}

pub type Reason = surplus | elimination

// One candidate's ballots, moving on to their next choices.
pub data Transfer {
  reason: Reason,
  from: Int,
  // If the tiebreak order decided whose ballots moved, these are all the candidates who were tied,
  // in that order. The first one's surplus moves, or the last one is eliminated. Otherwise it's
  // empty.
  tied: List<Int>,
  // The candidate's votes before the transfer.
  held: Votes,
  // The surplus, or in an elimination all that was held. The exact fraction of each ballot that
  // moves on is moved ÷ held.
  moved: Votes,
  // Where the ballots went, in the order of the list of candidates, with exhausted ones last. Among
  // those that went to one place, the ones that were worth most come first.
  parcels: List<Parcel>,
  // What was moved, less what the parcels delivered.
  lost_to_rounding: Votes,
}

// The ballots in a transfer that had the same worth and went to the same place.
pub data Parcel {
  // This is absent if the ballots were exhausted.
  to: Int?,
  ballots: Int,
  // What each ballot was worth before the transfer.
  worth_before: Votes,
  // The worth before × moved ÷ held, rounded down to five places. An elimination doesn't change it.
  worth_after: Votes,
  // The number of ballots × the worth after.
  votes: Votes,
}
