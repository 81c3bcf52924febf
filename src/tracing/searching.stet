// Finds where each of a basket's scanned lines went, by a binary search for its sort key.
part of tracing

// Where the first line with this key is, in a basket that begins at `start`.
pub spec fn place(key: Int, basket: [Line], start: Int) -> Int {
  if basket.find_where(one => sort_key(one) == key) is some(rank) { start + rank } else { nowhere }
}

// Replaces each key with its destination in a sorted basket that begins at `start`.
fn look_up(edit keys: [Int], basket: [Line], start: Size) {
  proved require is_in_order(basket)
  claim never panics
  claim every at in 0..keys.size { keys[at] == place((old keys)[at], basket, start) }

  // Searching a list of keys takes a third less time than searching the lines.
  sorted = basket.map(one => sort_key(one))
  if keys.size > max_lines and not sorted.is_empty() {
    // A huge basket is shared among the cores.
    keys.parallel_chunks(
      searches_at_once,
      (_, edit own) => look_up_together(edit own, sorted, start),
    )
    return
  }

  for edit key in keys {
    rank = sorted.partition_point(one => one < key)
    key = if sorted.get(rank) == key { start + rank } else { nowhere }
  }
}

const searches_at_once = 64

// In a basket that's larger than the cache, each step of a binary search waits for memory. So these
// searches take each step together, with no branch, and their waits overlap.
fn look_up_together(edit keys: [Int], sorted: [Int], start: Size) {
  require keys.size <= searches_at_once, not sorted.is_empty()
  proved require sorted.is_sorted()
  claim never panics
  claim every at in 0..keys.size {
    keys[at] == if sorted.find((old keys)[at]) is some(rank) { start + rank } else { nowhere }
  }

  var ranks = [0; searches_at_once], width = sorted.size
  while width > 1 {
    invariant width >= 1
      and every at in 0..keys.size { brackets(ranks[at], width, keys[at], sorted) }
    decreases width

    half = width / 2
    for at, key in keys { ranks[at] += half * Int(sorted[ranks[at] + half - 1] < key) }
    width -= half
  }

  for at, edit key in keys {
    key = if sorted[ranks[at]] == key { start + ranks[at] } else { nowhere }
  }
}

// Whether the key's first match, if it has one, is among the `width` items from `rank` on.
spec fn brackets(rank: Int, width: Int, key: Int, sorted: [Int]) -> Bool {
  0 <= rank < rank + width <= sorted.size
    and (rank == 0 or sorted[rank - 1] < key)
    and (rank + width == sorted.size or key <= sorted[rank + width - 1])
}
