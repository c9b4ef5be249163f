// Two lists with the same members and no repeats are the same size.
pub proof fn same_members<T: Exact>(a: [T], b: [T]) {
  require a.all_distinct(x => x), every x in a { b.has(x) }
  require b.all_distinct(x => x), every x in b { a.has(x) }
  claim a.size == b.size

  pigeonhole(a, x => x, b)
  pigeonhole(b, x => x, a)
}
