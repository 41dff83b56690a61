// Why the term counts come to an end, and give out just the terms that were listed.

part of terms

proof fn longer_terms_come_first(longest_first: [Int], shortest: Int) {
  require longest_first.sorted((a, b) => a > b)

  claim every at, months in longest_first {
    (months > shortest) == (at < longest_first.count(other => other > shortest))
  }

  if longest_first.size > 0 {
    longer_terms_come_first(longest_first[..longest_first.size - 1], shortest)
  }
}
