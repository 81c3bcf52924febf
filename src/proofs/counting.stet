// Where a counting sort puts each item, given each one's digit.

pub spec fn below(digits: [Int], limit: Int) -> Int { digits.count(digit => digit < limit) }
pub spec fn equal(digits: [Int], wanted: Int) -> Int { digits.count(digit => digit == wanted) }

pub proof fn buckets_touch(digits: [Int], digit: Int) {
  claim below(digits, digit + 1) == below(digits, digit) + equal(digits, digit)
}

pub proof fn buckets_are_in_order(digits: [Int], low: Int, high: Int) {
  claim if low <= high { below(digits, low) <= below(digits, high) }
}

pub spec fn place(digits: [Int], at: Int) -> Int {
  opaque

  require 0 <= at < digits.size
  claim 0 <= below(digits, digits[at]) <= result < below(digits, digits[at] + 1) <= digits.size

  proof buckets_touch(digits, digits[at])
  prove equal(digits[..at], digits[at]) < equal(digits[..at + 1], digits[at])

  below(digits, digits[at]) + equal(digits[..at], digits[at])
}

// Items with the same digit keep their order.
pub proof fn places_are_in_order(digits: [Int], a: Int, b: Int) {
  require 0 <= a < digits.size, 0 <= b < digits.size
  claim (place(digits, a) < place(digits, b))
    == (digits[a] < digits[b] or (digits[a] == digits[b] and a < b))

  if digits[a] == digits[b] {
    unfold place(digits, a)
    unfold place(digits, b)
    prove equal(digits[..a], digits[a]) < equal(digits[..a + 1], digits[a])
  } else {
    buckets_are_in_order(digits, digits[a] + 1, digits[b])
    buckets_are_in_order(digits, digits[b] + 1, digits[a])
  }
}

pub proof fn places_differ(digits: [Int]) {
  claim every b in 0..digits.size {
    every a in 0..b { place(digits, a) != place(digits, b) }
  } by {
    places_are_in_order(digits, a, b)
  }
}

// The item that goes to this place.
pub spec fn source(digits: [Int], to: Int) -> Int {
  opaque

  require 0 <= to < digits.size
  claim 0 <= result < digits.size and place(digits, result) == to

  proof places_differ(digits)
  proof pigeonhole_in_range(
    range_list(0, digits.size),
    at => safe_place(digits, at),
    0,
    digits.size,
  )

  range_list(0, digits.size).first_where(at => safe_place(digits, at) == to) else 0
}

spec fn safe_place(digits: [Int], at: Int) -> Int {
  if 0 <= at < digits.size { place(digits, at) } else { 0 }
}

// Moving each item to a place of its own loses none.
pub proof fn moving_is_permuting<T: Exact>(after: [T], before: [T], places: [Int]) {
  require after.size == before.size, places.size == before.size
  require every at in 0..places.size {
    0 <= places[at] < after.size and identical(after[places[at]], before[at])
  }

  require every b in 0..places.size {
    every a in 0..b { places[a] != places[b] }
  }

  decreases places.size
  claim is_permutation(after, before)

  if places.last() is some(gap) {
    rest = places[..places.size - 1].map(to => if to > gap { to - 1 } else { to })
    moving_is_permuting(after.without(gap), before[..before.size - 1], rest)
  }
}

// Whether the first `count` items are in their places.
pub spec fn are_moved<T: Exact>(after: [T], before: [T], digits: [Int], count: Int) -> Bool {
  after.size == digits.size
    and before.size == digits.size
    and count <= digits.size
    and every at in 0..count { identical(after[place(digits, at)], before[at]) }
}

pub proof fn moving_sorts<T: Exact>(after: [T], before: [T], digits: [Int]) {
  require are_moved(after, before, digits, digits.size)
  claim is_permutation(after, before)
  claim every to in 0..after.size { identical(after[to], before[source(digits, to)]) }
  claim every j in 0..after.size {
    every i in 0..j {
      (a, b) = (source(digits, i), source(digits, j))
      digits[a] < digits[b] or (digits[a] == digits[b] and a < b)
    }
  } by {
    places_are_in_order(digits, source(digits, i), source(digits, j))
  }

  places_differ(digits)
  moving_is_permuting(after, before, range_list(0, digits.size).map(at => safe_place(digits, at)))
}
