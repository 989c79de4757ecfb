// Lemmas about sums by a key. Proofs use them to add up matches or shares by line or by receipt,
// and the journal's entries by their likeness.
import ./freight { Quantity }

// The amounts of the items whose keys are chosen can be added up item by item, or key by key.
pub proof fn sum_by_key<T: Exact>(
  items: [T],
  key: fn(T) -> Int,
  amount: fn(T) -> Int,
  key_count: Int,
  is_chosen: fn(Int) -> Bool,
) {
  require key_count >= 0
  claim items.sum(item => if 0 <= key(item) < key_count and is_chosen(key(item)) {
    amount(item)
  } else {
    0
  })
    == range_list(0, key_count).sum(k => {
      if is_chosen(k) {
        items.sum(item => if key(item) == k { amount(item) } else { 0 })
      } else {
        0
      }
    })

  if key_count > 0 {
    last = key_count - 1
    sum_by_key(items, key, amount, last, is_chosen)
  }
}

// If no key's amounts add up to more than its limit, that still holds when each key has a weight.
pub proof fn weighed_sum_at_most<T: Exact>(
  items: [T],
  key: fn(T) -> Int,
  amount: fn(T) -> Int,
  limits: [Quantity],
  weight: fn(Int) -> Int,
) {
  require every k in 0..limits.size {
    weight(k) >= 0 and items.sum(item => if key(item) == k { amount(item) } else { 0 }) <= limits[k]
  }

  claim items.sum(item => if 0 <= key(item) < limits.size {
    weight(key(item)) * amount(item)
  } else {
    0
  }) <= range_list(0, limits.size).sum(k => weight(k) * limits[k])

  if limits.size > 0 {
    last = limits.size - 1
    weighed_sum_at_most(items, key, amount, limits[..last], weight)
    sum_scaled(
      items,
      weight(last),
      item => if key(item) == last { amount(item) } else { 0 },
      item => if key(item) == last { weight(key(item)) * amount(item) } else { 0 },
    )
    prove items.sum(item => if key(item) == last { weight(key(item)) * amount(item) } else { 0 })
      <= weight(last) * limits[last]
    prove items.sum(item => if 0 <= key(item) < limits.size {
      weight(key(item)) * amount(item)
    } else {
      0
    })
      == items.sum(item => if 0 <= key(item) < last { weight(key(item)) * amount(item) } else { 0 })
        + items.sum(item => if key(item) == last { weight(key(item)) * amount(item) } else { 0 })
  }
}

// If each key's amounts add up to the same in two lists, that still holds when each key has a
// weight.
pub proof fn weighed_sums_agree<K: Key>(a: [(K, Int)], b: [(K, Int)], weight: fn(K) -> Int) {
  require every key: K {
    a.sum(x => if x.0 == key { x.1 } else { 0 }) == b.sum(x => if x.0 == key { x.1 } else { 0 })
  }

  claim a.sum(x => weight(x.0) * x.1) == b.sum(x => weight(x.0) * x.1)
  decreases a.size + b.size

  if (a + b).first() is some((key, _)) {
    weighed_sums_agree(a.filter(x => x.0 != key), b.filter(x => x.0 != key), weight)
    without_key(a, key, weight)
    without_key(b, key, weight)
  }
}

proof fn without_key<K: Key>(items: [(K, Int)], key: K, weight: fn(K) -> Int) {
  claim items.sum(x => weight(x.0) * x.1)
    == items.filter(x => x.0 != key).sum(x => weight(x.0) * x.1)
      + weight(key) * items.sum(x => if x.0 == key { x.1 } else { 0 })

  sum_scaled(
    items,
    weight(key),
    x => if x.0 == key { x.1 } else { 0 },
    x => if x.0 == key { weight(x.0) * x.1 } else { 0 },
  )
}
