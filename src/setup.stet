// Checks how the voting service set an election up. Nothing that a member marks can fail here.

import ./lists { has_no_repeats }

// Why an election can't be counted.
pub type Problem =
  | no_seats
  // The position, from 0, of the first blank name in the list of candidates. A name is blank if
  // it's empty, or has nothing but spaces, tabs, carriage returns and line feeds.
  | blank_candidate(Int)
  | duplicate_candidate(Text)
  | unknown_in_tiebreak(Text)
  | duplicate_in_tiebreak(Text)
  | missing_from_tiebreak(Text)
  // Terms of office were listed, but not one for each seat.
  | wrong_number_of_terms(terms: Int, seats: Int)
  // The position, from 0, of the first term that's under 1 month.
  | term_too_short(Int)

pub Problem is Shown {
  fn text(self) -> Text {
    match self {
      :no_seats => "an election needs at least one seat"
      :blank_candidate(at) => "the candidate at position {at}, counting from 0, has a blank name"
      :duplicate_candidate(name) => "two candidates are named \"{name}\""
      :unknown_in_tiebreak(name) => "the tiebreak order has \"{name}\", who isn't a candidate"
      :duplicate_in_tiebreak(name) => "the tiebreak order has \"{name}\" more than once"
      :missing_from_tiebreak(name) => "the tiebreak order leaves out \"{name}\""
      :wrong_number_of_terms(terms, seats) => {
        listed = terms.with_noun("term", "terms")
        "the list of terms has {listed} for {seats.with_noun("seat", "seats")}"
      }
      :term_too_short(at) => "the term at position {at}, counting from 0, is under 1 month"
    }
  }
}

pub spec fn is_sound_setup(candidates: [Text], seats: Int, tiebreak: [Text]) -> Bool {
  seats >= 1
    and has_no_blanks(candidates)
    and has_no_repeats(candidates)
    and has_no_repeats(tiebreak)
    and (every name in tiebreak { candidates.has(name) })
    and (every name in candidates { tiebreak.has(name) })
}

// Either no terms of office are listed, or each seat has one of a month or more.
pub spec fn are_sound_terms(terms: [Int], seats: Int) -> Bool {
  terms.is_empty() or (terms.size == seats and every months in terms { months >= 1 })
}

// The positions are those of these names, in the same order.
pub spec fn spells(positions: [Int], candidates: [Text], names: [Text]) -> Bool {
  positions.size == names.size and every at, position in positions {
    0 <= position < candidates.size and candidates[position] == names[at]
  }
}

// The order has each candidate exactly once.
pub spec fn is_order_of(order: [Int], candidates: Int) -> Bool {
  has_no_repeats(order)
    and (every candidate in order { 0 <= candidate < candidates })
    and (every candidate in 0..candidates { order.has(candidate) })
}

pub spec fn is_blank_name(name: Str) -> Bool {
  every byte in name.bytes { byte == ' ' or byte == '\t' or byte == '\r' or byte == '\n' }
}

pub spec fn has_no_blanks(names: [Text]) -> Bool {
  every name in names { not is_blank_name(name) }
}

pub spec fn has_twice(names: [Text], name: Str) -> Bool {
  any at, other in names { other == name and names[..at].has(name) }
}

// `Str.is_blank` and `trim` take more characters than these for spacing, such as a form feed.
const spacing = ascii_set(" \t\r\n")

// Returns the tiebreak order as positions in the list of candidates. An order that's incomplete is
// refused even if no tie would come up, so that nobody gets to finish it after seeing the votes.
pub fn check_setup(candidates: [Text], seats: Int, tiebreak: [Text]) -> List<Int> fails Problem {
  claim succeeds == is_sound_setup(candidates, seats, tiebreak)
  claim if succeeds {
    spells(result, candidates, tiebreak) and is_order_of(result, candidates.size)
  }

  if seats < 1 { fail :no_seats }
  if candidates.find_where(name => name.bytes.all(byte => spacing.has(byte))) is some(at) {
    fail :blank_candidate(at)
  }

  for at, name in candidates {
    invariant has_no_repeats(candidates[..at])

    if candidates[..at].has(name) { fail :duplicate_candidate(name) }
  }

  var order = List<Int>()
  for at, name in tiebreak {
    invariant spells(order, candidates, tiebreak[..at]) and has_no_repeats(order)

    candidate = candidates.find(name) else fail :unknown_in_tiebreak(name)
    if order.has(candidate) { fail :duplicate_in_tiebreak(name) }
    order.push(candidate)
  }

  for candidate, name in candidates {
    prove every at, other in tiebreak {
      if other == name { order[at] == candidate }
    }

    if not order.has(candidate) { fail :missing_from_tiebreak(name) }
  }

  order
}

pub fn check_terms(terms: [Int], seats: Int) fails Problem {
  claim succeeds == are_sound_terms(terms, seats)

  if terms.is_empty() { return }
  if terms.size != seats { fail :wrong_number_of_terms(terms.size, seats) }
  if terms.find_where(months => months < 1) is some(at) { fail :term_too_short(at) }
}
