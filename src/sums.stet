// Lemmas about sums, for the proofs about cores.

// A sum in which at most one item counts.
pub proof fn one_term<T: Exact>(items: [T], counts: fn(T) -> Bool, value: Int, term: fn(T) -> Int) {
  require every later, item in items {
    every earlier in 0..later { not (counts(item) and counts(items[earlier])) }
  }

  require every item in items {
    term(item) == if counts(item) { value } else { 0 }
  }

  claim items.sum(term) == if items.any(counts) { value } else { 0 }

  if items.size > 0 { one_term(items[..items.size - 1], counts, value, term) }
}

// A sum can be taken group by group, if no item is in two groups and the others add nothing.
pub proof fn by_groups<T: Exact, G: Exact>(
  items: [T],
  groups: [G],
  is_in: fn(T, G) -> Bool,
  term: fn(T) -> Int,
  subtotal: fn(G) -> Int,
) {
  require every item in items {
    every later, group in groups {
      every earlier in 0..later { not (is_in(item, group) and is_in(item, groups[earlier])) }
    }
  }

  require every item in items {
    term(item) == 0 or any group in groups { is_in(item, group) }
  }

  require every group in groups {
    subtotal(group) == items.sum(item => if is_in(item, group) { term(item) } else { 0 })
  }

  claim items.sum(term) == groups.sum(subtotal)

  sum_by_rows_or_columns(
    items,
    groups,
    (item, group) => if is_in(item, group) { term(item) } else { 0 },
    term,
    subtotal,
  )
}

// If what one item gives another is what that one takes from it, then nothing is gained in all.
pub proof fn exchanges_cancel<T: Exact>(items: [T], gives: fn(T, T) -> Int, total: fn(T) -> Int) {
  require every a in items {
    every b in items { gives(a, b) == -gives(b, a) }
  }

  require every a in items { total(a) == items.sum(b => gives(a, b)) }
  claim items.sum(total) == 0

  sum_by_rows_or_columns(items, items, gives, total, b => -total(b))
}

// A sum over some of the items is the same in whatever order they're listed.
pub proof fn over_a_subset<T: Exact>(items: [T], chosen: [T], term: fn(T) -> Int) {
  require every later, item in items {
    every earlier in 0..later { items[earlier] != item }
  }

  require every later, item in chosen {
    every earlier in 0..later { chosen[earlier] != item }
  }

  require every item in chosen { items.has(item) }
  claim items.sum(item => if chosen.has(item) { term(item) } else { 0 }) == chosen.sum(term)

  by_groups(
    items,
    chosen,
    (item, one) => item == one,
    item => if chosen.has(item) { term(item) } else { 0 },
    term,
  )
}
