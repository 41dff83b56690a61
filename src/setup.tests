const trio: List<Text> = ["Ana", "Ben", "Cy"]

expect check_setup(trio, 2, ["Cy", "Ana", "Ben"]) == [2, 0, 1]
expect check_setup(trio, 9, trio) == [0, 1, 2]
expect check_setup([], 1, []) == []

test "an election needs a seat" {
  expect check_setup(trio, each(0, -1, Int.min_value()), trio) fails :no_seats
}

test "candidates need different names" {
  expect check_setup(["Ana", "Ben", "Ana"], 1, ["Ana", "Ben"]) fails :duplicate_candidate("Ana")
}

test "the tiebreak order names each candidate once" {
  expect check_setup(trio, 1, ["Ana", "Ben", "Cy", "Zed"]) fails :unknown_in_tiebreak("Zed")
  expect check_setup(trio, 1, ["Ana", "Ben", "Ana"]) fails :duplicate_in_tiebreak("Ana")
  expect check_setup(trio, 1, ["Cy", "Ana"]) fails :missing_from_tiebreak("Ben")
}

expect Problem.missing_from_tiebreak("Ben").text() == "the tiebreak order leaves out \"Ben\""
