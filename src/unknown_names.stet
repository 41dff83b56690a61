// Lists the names that were crossed out as unknown, so that a member can see what cost any votes.

// A name on the ballots that isn't a candidate's.
pub data UnknownName {
  // This is exactly as it was marked, so it may be any text at all that a member wrote.
  name: Text,
  // How many ballots had it at a rank that was read, whether they were counted or spoiled.
  ballots: Int,
}
