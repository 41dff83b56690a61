const trio: List<Text> = ["Ana", "Ben", "Cy"]

expect check_setup(trio, 2, ["Cy", "Ana", "Ben"]) == [2, 0, 1]
expect check_setup(trio, 9, trio) == [0, 1, 2]
expect check_setup([], 1, []) == []

test "an election needs a seat" {
  expect check_setup(trio, each(0, -1, Int.min_value()), trio) fails :no_seats
}

test "a candidate needs a name" {
  candidates: List<Text> = ["Ana", each("", " ", "\t", "\r", "\n", " \t\r\n "), "Cy"]
  expect check_setup(candidates, 1, candidates) fails :blank_candidate(1)
}

test "any other character makes a name, even one that can't be seen" {
  other = each("A", "\u{0}", "\u{b}", "\u{c}", "\u{85}", "\u{a0}", "\u{200b}", "\u{feff}")
  candidates: List<Text> = [other, " {other}", "{other}\r\n"]
  expect check_setup(candidates, 1, candidates) == [0, 1, 2]
}

test "the first blank name is reported ahead of everything but having no seats" {
  candidates: List<Text> = ["Ana", "Ana", " ", ""]
  expect check_setup(candidates, 1, []) fails :blank_candidate(2)
  expect check_setup(candidates, 0, []) fails :no_seats
}

test "a blank name that's only in the tiebreak order isn't a candidate" {
  expect check_setup(["Ana", "Ben"], 1, ["Ana", "Ben", ""]) fails :unknown_in_tiebreak("")
}

test "candidates need different names" {
  expect check_setup(["Ana", "Ben", "Ana"], 1, ["Ana", "Ben"]) fails :duplicate_candidate("Ana")
}

test "the tiebreak order names each candidate once" {
  expect check_setup(trio, 1, ["Ana", "Ben", "Cy", "Zed"]) fails :unknown_in_tiebreak("Zed")
  expect check_setup(trio, 1, ["Ana", "Ben", "Ana"]) fails :duplicate_in_tiebreak("Ana")
  expect check_setup(trio, 1, ["Cy", "Ana"]) fails :missing_from_tiebreak("Ben")
}

expect Problem.missing_from_tiebreak("Ben").text() == "the tiebreak order leaves out \"Ben\""

test "terms are optional, and may be any length from 1 month" {
  check_terms([], 3)
  check_terms([1, Int.max_value(), 1], 3)
}

test "a list of terms has one for each seat" {
  expect check_terms([36], 2) fails :wrong_number_of_terms(1, 2)
  expect check_terms([0, -1, 12], 2) fails :wrong_number_of_terms(3, 2)
}

test "the first term that's under 1 month is reported" {
  expect check_terms([36, each(0, -1, Int.min_value()), -5], 3) fails :term_too_short(1)
}

expect Problem.wrong_number_of_terms(1, 2).text() == "the list of terms has 1 term for 2 seats"
expect Problem.wrong_number_of_terms(3, 1).text() == "the list of terms has 3 terms for 1 seat"
