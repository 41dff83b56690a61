// Facts about counting the items of any list.

part of lists

pub proof fn appears_at_most_once(names: [Text], name: Text) {
  require has_no_repeats(names)

  claim names.count_of(name) == if names.has(name) { 1 } else { 0 }
}

pub proof fn counts_agree<A: Exact, B: Exact>(a: [A], f: fn(A) -> Bool, b: [B], g: fn(B) -> Bool) {
  require a.size == b.size, every i in 0..a.size { f(a[i]) == g(b[i]) }

  claim a.count(f) == b.count(g)

  if a.size > 0 { counts_agree(a[..a.size - 1], f, b[..b.size - 1], g) }
}
