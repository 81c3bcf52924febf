// A network that merges every input of zeros and ones merges any keys at all. So the build tries
// each stage on all such inputs, and the lemmas here show that that's enough.
part of network

// The prover knows a constant's value and its type, but not how it was worked out. So the type says
// what passing means.
type Verdict { has_passed: Bool }
  claim if @has_passed {
    every size in 0..=max_size { is_right(size) }
  }

const verdict = Verdict { has_passed: check_all() }

spec fn is_right(size: Int) -> Bool {
  0 <= size <= max_size
    and stays_inside(for_size[size], size)
    and sorts(for_size[size], size, 0, size)
}

pub proof fn networks_sort(keys: [Int]) {
  require keys.size <= max_size
  claim is_ascending(run(for_size[keys.size], keys))

  prove verdict.has_passed and is_right(keys.size)
}

pub proof fn networks_stay_inside(size: Int) {
  require 0 <= size <= max_size
  claim stays_inside(for_size[size], size)
}

pub spec fn stays_inside(exchanges: [Exchange], size: Int) -> Bool {
  every at in 0..exchanges.size { exchanges[at].low < exchanges[at].high < size }
}

spec data Keys { list: List<Int> }

// Whether this range of any `size` keys ends up in order.
pub spec fn sorts(exchanges: [Exchange], size: Int, from: Int, to: Int) -> Bool {
  opaque

  every keys: Keys {
    keys.list.size != size or ascends(run(exchanges, keys.list), from, to)
  }
}

fn check_all() -> Bool {
  claim if result {
    every size in 0..=max_size { is_right(size) }
  }

  for size in 0..max_size + 1 {
    if not for_size[size].all(exchange => exchange.low < exchange.high < size) { return false }
    if not check_sorts(for_size[size], size, 0, size) { return false }
  }

  true
}

// The exchanges have to sort each of the range's two parts before any joins them, and then merge.
pub fn check_sorts(exchanges: [Exchange], size: Size, from: Size, to: Size) -> Bool {
  require from <= to <= size <= max_size
  decreases to - from
  claim if result { sorts(exchanges, size, from, to) }

  if to - from <= 1 { return true }
  middle = from + (1 << ((to - from - 1).bit_width() - 1))
  first = exchanges.find_where(one => from <= one.low < middle <= one.high < to) else return false
  (earlier, later) = (exchanges[..first], exchanges[first..])
  if not check_sorts(earlier, size, from, middle) { return false }
  if not check_sorts(earlier, size, middle, to) { return false }
  if not check_merges(later, size, from, middle, to) { return false }

  prove every keys: Keys {
    keys.list.size != size or ascends(run(exchanges, keys.list), from, to)
  } by {
    merging(later, run(earlier, keys.list), from, middle, to)
    running_in_parts(exchanges, first, keys.list)
  }

  true
}

proof fn running_in_parts(exchanges: [Exchange], cut: Int, keys: [Int]) {
  require 0 <= cut <= exchanges.size
  claim run(exchanges, keys) == run(exchanges[cut..], run(exchanges[..cut], keys))

  if cut > 0 {
    running_in_parts(exchanges[1..], cut - 1, exchanged(keys, exchanges[0]))
  }
}

// Whether no exchange moves a key into or out of this range.
spec fn keeps_apart(exchanges: [Exchange], from: Int, to: Int) -> Bool {
  every one in exchanges { (from <= one.low < to) == (from <= one.high < to) }
}

// Zeros and then ones on each side of `middle`, where the ones begin at `left` and `right`.
spec fn two_runs(size: Int, left: Int, middle: Int, right: Int) -> List<Int> {
  opaque

  require size >= 0
  claim result.size == size
  claim every at in 0..size { result[at] == Int(left <= at < middle or right <= at) }

  range_list(0, size).map(at => Int(left <= at < middle or right <= at))
}

pub spec fn merges_bits(exchanges: [Exchange], size: Int, from: Int, middle: Int, to: Int) -> Bool {
  0 <= from <= middle <= to <= size
    and keeps_apart(exchanges, from, to)
    and every left in from..middle + 1 {
      every right in middle..to + 1 {
        ascends(run(exchanges, two_runs(size, left, middle, right)), from, to)
      }
    }
}

pub fn check_merges(exchanges: [Exchange], size: Size, from: Size, middle: Size, to: Size) -> Bool {
  require from <= middle <= to <= size <= max_size
  claim if result { merges_bits(exchanges, size, from, middle, to) }

  for left in from..middle + 1 {
    invariant every done in from..left {
      every right in middle..to + 1 {
        ascends(run(exchanges, two_runs(size, done, middle, right)), from, to)
      }
    }

    for right in middle..to + 1 {
      invariant every done in middle..right {
        ascends(run(exchanges, two_runs(size, left, middle, done)), from, to)
      }

      var bits = List.filled_by(size, at => Int(left <= at < middle or right <= at))
      try_out(exchanges, edit bits)
      if not bits[from..to].is_sorted() { return false }
      proof order.neighbors_decide_the_order(bits[from..to])
    }
  }

  exchanges.all(one => (from <= one.low < to) == (from <= one.high < to))
}

fn try_out(exchanges: [Exchange], edit keys: List<Int>) {
  claim keys == run(exchanges, old keys)

  for at, one in exchanges {
    invariant run(exchanges[at..], keys) == run(exchanges, old keys)

    if one.low < one.high < keys.size and keys[one.low] > keys[one.high] {
      keys.swap(one.low, one.high)
    }
  }
}

pub proof fn running_one(exchanges: [Exchange], at: Int, keys: [Int]) {
  require 0 <= at < exchanges.size
  claim run(exchanges[at..], keys) == run(exchanges[at + 1..], exchanged(keys, exchanges[at]))
}

// Whether `bits` shows which keys of the range reach the limit.
spec fn marks(bits: [Int], keys: [Int], from: Int, to: Int, limit: Int) -> Bool {
  0 <= from
    and to <= keys.size
    and bits.size == keys.size
    and every at in from..to { bits[at] == Int(keys[at] >= limit) }
}

proof fn marks_follow_keys(
  exchanges: [Exchange],
  bits: [Int],
  keys: [Int],
  from: Int,
  to: Int,
  limit: Int,
) {
  require keeps_apart(exchanges, from, to), marks(bits, keys, from, to, limit)
  claim marks(run(exchanges, bits), run(exchanges, keys), from, to, limit)

  if exchanges.first() is some(one) {
    marks_follow_keys(exchanges[1..], exchanged(bits, one), exchanged(keys, one), from, to, limit)
  }
}

pub proof fn merging(exchanges: [Exchange], keys: [Int], from: Int, middle: Int, to: Int) {
  require merges_bits(exchanges, keys.size, from, middle, to)
  require ascends(keys, from, middle), ascends(keys, middle, to)
  claim ascends(run(exchanges, keys), from, to)

  after = run(exchanges, keys)
  prove every i in from..to {
    every j in i + 1..to { after[i] <= after[j] }
  } by {
    left = order.first_at_least(keys, from, middle, after[i])
    right = order.first_at_least(keys, middle, to, after[i])
    bits = two_runs(keys.size, left, middle, right)
    marks_follow_keys(exchanges, bits, keys, from, to, after[i])
    prove ascends(run(exchanges, bits), from, to)
  }
}
