// A lemma about sums, for the proofs that add up matches by line or by receipt.

// The amounts of the items whose keys are chosen can be added up item by item, or key by key.
pub proof fn sum_by_key<T: Exact>(
  items: [T],
  key: fn(T) -> Int,
  amount: fn(T) -> Int,
  key_count: Int,
  is_chosen: fn(Int) -> Bool,
) {
  require key_count >= 0
  claim items.sum(item => if 0 <= key(item) < key_count and is_chosen(key(item)) {
    amount(item)
  } else {
    0
  })
    == range_list(0, key_count).sum(k => {
      if is_chosen(k) {
        items.sum(item => if key(item) == k { amount(item) } else { 0 })
      } else {
        0
      }
    })

  if key_count > 0 {
    last = key_count - 1
    sum_by_key(items, key, amount, last, is_chosen)
  }
}
