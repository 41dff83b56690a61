// Checks how the voting service set an election up. Nothing that a member marks can fail here.

// Why an election can't be counted.
pub type Problem =
  | no_seats
  | duplicate_candidate(Text)
  | unknown_in_tiebreak(Text)
  | duplicate_in_tiebreak(Text)
  | missing_from_tiebreak(Text)

pub Problem is Shown {
  fn text(self) -> Text {
    match self {
      :no_seats => "an election needs at least one seat"
      :duplicate_candidate(name) => "two candidates are named \"{name}\""
      :unknown_in_tiebreak(name) => "the tiebreak order has \"{name}\", who isn't a candidate"
      :duplicate_in_tiebreak(name) => "the tiebreak order has \"{name}\" more than once"
      :missing_from_tiebreak(name) => "the tiebreak order leaves out \"{name}\""
    }
  }
}

// Returns the tiebreak order as positions in the list of candidates. An order that's incomplete is
// refused even if no tie would come up, so that nobody gets to finish it after seeing the votes.
pub fn check_setup(candidates: [Text], seats: Int, tiebreak: [Text]) -> List<Int> fails Problem {
  if seats < 1 { fail :no_seats }
  for at, name in candidates {
    if candidates[..at].has(name) { fail :duplicate_candidate(name) }
  }

  var order = List<Int>()
  for name in tiebreak {
    candidate = candidates.find(name) else fail :unknown_in_tiebreak(name)
    if order.has(candidate) { fail :duplicate_in_tiebreak(name) }
    order.push(candidate)
  }

  for candidate, name in candidates {
    if not order.has(candidate) { fail :missing_from_tiebreak(name) }
  }

  order
}
