// Facts about lists. Only proofs use this.

// Whether items that have the same key are next to each other.
pub spec fn is_grouped<T: Exact, K: Equal + Exact>(items: [T], key: fn(T) -> K) -> Bool {
  every k in 0..items.size {
    every j in 0..k {
      every i in 0..j {
        key(items[i]) != key(items[k]) or key(items[i]) == key(items[j])
      }
    }
  }
}

pub spec fn is_in_order<T: Exact>(items: [T], before: fn(T, T) -> Bool) -> Bool {
  every j in 0..items.size {
    every i in 0..j { before(items[i], items[j]) }
  }
}

// Each key has one run, which has all of its items.
pub proof fn runs_are_groups<T: Exact, K: Equal + Exact>(items: [T], key: fn(T) -> K) {
  require is_grouped(items, key)
  decreases items.size
  claim every run in items.chunks_by(key) {
    identical(run, items.filter(item => key(item) == key(run[0])))
  }

  claim items.chunks_by(key).all_distinct(run => key(run[0]))
  claim every item in items {
    any run in items.chunks_by(key) { key(run[0]) == key(item) }
  }

  if items.size > 0 {
    end = items.chunks_by(key)[0].size
    head = items[..end]
    rest = items[end..]
    prove identical(items.chunks_by(key), [head] + rest.chunks_by(key))
    prove identical(items, head + rest)
    prove every item in head { key(item) == key(items[0]) }

    // The first run has all of its key's items, so the rest can be grouped without it.
    prove every item in rest { key(item) != key(items[0]) }
    runs_are_groups(rest, key)
    prove every run in rest.chunks_by(key) { key(run[0]) != key(items[0]) }
    prove every run in items.chunks_by(key) {
      identical(run, items.filter(item => key(item) == key(run[0])))
    } by {
      // A key's items are all in the first run, or all after it.
      if key(run[0]) == key(items[0]) {
        filter_all(head, item => key(item) == key(run[0]))
        filter_none(rest, item => key(item) == key(run[0]))
      } else {
        filter_none(head, item => key(item) == key(run[0]))
      }
    }
  }
}

pub proof fn runs_keep_order<T: Exact, K: Equal + Exact>(
  items: [T],
  key: fn(T) -> K,
  before: fn(T, T) -> Bool,
) {
  require is_in_order(items, before)
  decreases items.size
  claim every run in items.chunks_by(key) { is_in_order(run, before) }
  claim every run in items.chunks_by(key) {
    any item in items { identical(item, run[0]) }
  }

  claim every at, run in items.chunks_by(key) {
    every earlier in 0..at { before(items.chunks_by(key)[earlier][0], run[0]) }
  }

  if items.size > 0 {
    runs_keep_order(items[items.chunks_by(key)[0].size..], key, before)
  }
}

// If the items pair off with the keys, there are as many of each.
pub proof fn pair_off<T: Exact, K: Equal + Exact>(items: [T], key: fn(T) -> K, keys: [K]) {
  require items.all_distinct(key), keys.all_distinct(each => each)
  require every item in items { keys.has(key(item)) }
  require every each in keys {
    any item in items { key(item) == each }
  }

  claim items.size == keys.size

  pigeonhole(items, key, keys)
  pigeonhole(keys, each => each, items.map(key))
}

pub proof fn filter_stays_distinct<T: Exact, K: Exact>(
  items: [T],
  key: fn(T) -> K,
  is_kept: fn(T) -> Bool,
) {
  require items.all_distinct(key)
  claim items.filter(is_kept).all_distinct(key)
}

// Counting the items comes to the same as counting the keys, if each key that counts has one item.
pub proof fn counts_agree<T: Exact, K: Equal + Exact>(
  items: [T],
  key: fn(T) -> K,
  keys: [K],
  counts: fn(K) -> Bool,
) {
  require items.all_distinct(key), keys.all_distinct(each => each)
  require every item in items { keys.has(key(item)) }
  require every each in keys {
    not counts(each) or any item in items { key(item) == each }
  }

  claim items.count(item => counts(key(item))) == keys.count(counts)

  filter_stays_distinct(items, key, item => counts(key(item)))
  filter_stays_distinct(keys, each => each, counts)
  pair_off(items.filter(item => counts(key(item))), key, keys.filter(counts))
}

// A filter makes no difference before a stricter one.
pub proof fn filter_within<T: Exact>(items: [T], loose: fn(T) -> Bool, strict: fn(T) -> Bool) {
  require every item in items { loose(item) or not strict(item) }
  claim identical(items.filter(loose).filter(strict), items.filter(strict))

  if items.size > 0 { filter_within(items[..items.size - 1], loose, strict) }
}

pub proof fn filters_commute<T: Exact>(items: [T], first: fn(T) -> Bool, second: fn(T) -> Bool) {
  claim identical(items.filter(first).filter(second), items.filter(second).filter(first))

  if items.size > 0 { filters_commute(items[..items.size - 1], first, second) }
}
