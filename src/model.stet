// What the answer has to be, said as plainly as possible. Only claims use this, so none of it runs.
// proved.stet shows that it keeps the package's rules.
//
// A claim's numbers and lists have no limits, so claims throughout the package state one of two.
// `Size.largest()`, or 2^56, is enough where a number only has to be a Size. `Size.max_items()`, or
// 2^48, is the most that a real list holds. It's needed where a number becomes a list's size, or is
// added to another and still has to be a Size.
import ./line { Line, sort_key }

part proofs/model

// Where a basket begins. The one after the last begins at the end of the lines.
pub spec fn bound(offsets: [Int], line_count: Int, at: Int) -> Int {
  if 0 <= at < offsets.size { offsets[at] } else { line_count }
}

// Whether the offsets never decrease, and are all within the lines.
pub spec fn are_bounds(offsets: [Int], line_count: Int) -> Bool {
  (every at in 0..offsets.size { 0 <= offsets[at] <= line_count }) and every j in 0..offsets.size {
    every i in 0..j { offsets[i] <= offsets[j] }
  }
}

pub spec fn basket_at(lines: [Line], offsets: [Int], at: Int) -> List<Line> {
  (start, end) = (bound(offsets, lines.size, at), bound(offsets, lines.size, at + 1))
  if 0 <= start <= end <= lines.size { lines[start..end] } else { [] }
}

pub spec fn baskets_of(lines: [Line], offsets: [Int]) -> List<List<Line>> {
  opaque

  claim result.size == offsets.size
  claim every at in 0..offsets.size { result[at] == basket_at(lines, offsets, at) }

  range_list(0, offsets.size).map(at => basket_at(lines, offsets, at))
}

// What a basket becomes.
pub spec fn normal_form(basket: [Line]) -> List<Line> {
  opaque

  claim result.size <= basket.size

  last = basket.last() else return []
  with_line(normal_form(basket[..basket.size - 1]), last)
}

// Adds one line to a basket that's in normal form.
spec fn with_line(basket: [Line], line: Line) -> List<Line> {
  opaque

  decreases basket.size
  claim result.size <= basket.size + 1

  if line.quantity == 0 { return basket }
  last = basket.last() else return [line]
  rest = basket[..basket.size - 1]
  if sort_key(line) > sort_key(last) { return basket + [line] }
  if sort_key(line) < sort_key(last) { return with_line(rest, line) + [last] }
  sum = last.quantity + line.quantity
  full = Line { ..line, quantity: capped(sum) }
  if full.quantity == sum { return with_line(rest, full) }
  rest + [full, Line { ..line, quantity: capped(sum - full.quantity) }]
}

// As much of a total as one line holds.
pub spec fn capped(sum: Int) -> i32 { i32(max(min(sum, 2_147_483_647), -2_147_483_648)) }

// The baskets' normal forms, one after another.
pub spec fn joined(baskets: [List<Line>]) -> List<Line> {
  opaque

  last = baskets.last() else return []
  joined(baskets[..baskets.size - 1]) + normal_form(last)
}

// Where a basket begins among those.
pub spec fn new_offset(baskets: [List<Line>], at: Int) -> Int {
  opaque

  claim result >= 0

  if 0 <= at <= baskets.size { joined(baskets[..at]).size } else { 0 }
}

// Whether these are the baskets' offsets, once their normal forms are laid out from `start` on.
pub spec fn are_new_offsets(offsets: [Int], baskets: [List<Line>], start: Int) -> Bool {
  every at in 0..offsets.size { offsets[at] == start + new_offset(baskets, at) }
}

// The whole quantity of one product at one price, which `item` gives as a sort key.
pub spec fn total(lines: [Line], item: Int) -> Int {
  lines.sum(line => if sort_key(line) == item { Int(line.quantity) } else { 0 })
}

pub spec fn has_same_totals(a: [Line], b: [Line]) -> Bool {
  every item: Int { total(a, item) == total(b, item) }
}

pub spec fn is_in_order(lines: [Line]) -> Bool {
  every j in 0..lines.size {
    every i in 0..j { sort_key(lines[i]) <= sort_key(lines[j]) }
  }
}

pub spec fn is_sorted_form(after: [Line], before: [Line]) -> Bool {
  opaque

  after.size == before.size and is_in_order(after) and is_permutation(after, before)
}

// A line may repeat an earlier one only if it has no quantity, or has what that had no room for.
pub spec fn may_precede(a: Line, b: Line) -> Bool {
  sort_key(a) < sort_key(b)
    or (sort_key(a) == sort_key(b) and a.quantity == capped(a.quantity + b.quantity))
}

// Whether the lines are in normal form, apart from any that have no quantity.
pub spec fn is_pooled(lines: [Line]) -> Bool {
  every j in 0..lines.size {
    every i in 0..j { may_precede(lines[i], lines[j]) }
  }
}

pub spec fn is_tidy(lines: [Line]) -> Bool {
  is_pooled(lines) and every at in 0..lines.size { lines[at].quantity != 0 }
}

pub spec fn without_gaps(lines: [Line]) -> List<Line> { lines.filter(line => line.quantity != 0) }
