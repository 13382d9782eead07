// Facts about any list or Map, which the proofs of the rules use.

pub proof fn sums_agree<T: Exact>(a: [T], b: [T], f: fn(T) -> Int, g: fn(T) -> Int) {
  require a.size == b.size and every i in 0..a.size { f(a[i]) == g(b[i]) }
  claim a.sum(f) == b.sum(g)

  if a.size > 0 { sums_agree(a[1..], b[1..], f, g) }
}

pub proof fn sums_add<T: Exact>(all: [T], whole: fn(T) -> Int, f: fn(T) -> Int, g: fn(T) -> Int) {
  require every one in all { whole(one) == f(one) + g(one) }
  claim all.sum(whole) == all.sum(f) + all.sum(g)

  if all.size > 0 { sums_add(all[1..], whole, f, g) }
}

pub proof fn filter_then_map<T: Exact, K: Exact>(
  all: [T],
  key: fn(T) -> K,
  is_kept: fn(K) -> Bool,
) {
  claim all.filter(one => is_kept(key(one))).map(key) == all.map(key).filter(is_kept)

  if all.size > 0 { filter_then_map(all[1..], key, is_kept) }
}

pub proof fn filters_agree<T: Exact>(
  all: [T],
  a: fn(T) -> Bool,
  b: fn(T) -> Bool,
  c: fn(T) -> Bool,
  d: fn(T) -> Bool,
) {
  require every one in all { (a(one) and b(one)) == (c(one) and d(one)) }
  claim all.filter(a).filter(b) == all.filter(c).filter(d)

  if all.size > 0 { filters_agree(all[1..], a, b, c, d) }
}

pub proof fn keep_their_order<K: Key + Copy, V: Copy + Equal>(before: Map<K, V>, after: Map<K, V>) {
  require after.entry_list() == before.entry_list().filter(entry => after.has(entry.key))
  claim after.keys() == before.keys().filter(key => after.has(key))

  filter_then_map(before.entry_list(), entry => entry.key, key => after.has(key))
}
