// What claims and proofs need to say about any list.

part proofs/lists

pub spec fn has_no_repeats<T: Exact>(items: [T]) -> Bool {
  every i in 0..items.size {
    every j in 0..i { not identical(items[i], items[j]) }
  }
}

pub spec fn are_some_of(names: [Text], all: [Text]) -> Bool {
  has_no_repeats(names) and every name in names { all.has(name) }
}
