// Sorts a medium basket by merging the short runs that the networks have sorted.
import ./line { Line, sort_key }
import ./model { is_in_order }
import ./network
import ./proofs/counting { place }

part proofs/merge

// A basket with more lines is large, and is sorted by radix passes.
pub const max_size = 512
const max_levels = 4

// A basket is cut into 2^levels runs. This is the fewest levels at which each run fits a network.
pub fn levels(size: Size) -> Int {
  require size > 0
  claim if size <= max_size {
    0 <= result <= max_levels and size <= network.max_size << result
  }

  ((size - 1) / network.max_size).bit_width()
}

// Where a run begins. At any level the runs' sizes differ by at most one, which `merge` relies on.
pub fn run_start(size: Size, level: Int, run: Int) -> Size {
  proved require is_run(size, level, run)
  claim never panics
  claim result == edge(size, level, run)

  (size * run) >> level
}

pub spec fn is_run(size: Int, level: Int, run: Int) -> Bool {
  0 <= size <= max_size and 0 <= level <= max_levels and 0 <= run <= 1 << level
}

// The same as `run_start`, for claims.
pub spec fn edge(size: Int, level: Int, run: Int) -> Int {
  opaque

  claim if is_run(size, level, run) {
    0 <= result <= size and (run > 0 or result == 0) and (run < 1 << level or result == size)
  }

  if is_run(size, level, run) { (size * run) >> level } else { 0 }
}

pub spec fn has_sorted_runs(lines: [Line], level: Int) -> Bool {
  is_run(lines.size, level, 0) and every run in 0..1 << level { is_sorted_run(lines, level, run) }
}

pub spec fn is_sorted_run(lines: [Line], level: Int, run: Int) -> Bool {
  rises(lines, edge(lines.size, level, run), edge(lines.size, level, run + 1))
}

pub spec fn rises(lines: [Line], from: Int, to: Int) -> Bool {
  0 <= from and to <= lines.size and every j in from..to {
    every i in from..j { sort_key(lines[i]) <= sort_key(lines[j]) }
  }
}

// Sorts a basket whose runs are each sorted already.
pub fn merge_runs(edit basket: [Line], edit spare: [Line]) {
  require spare.size == basket.size, basket.size > 0
  proved require basket.size <= max_size, has_sorted_runs(basket, levels(basket.size))
  claim never panics
  claim is_in_order(basket) and is_permutation(basket, old basket)

  var is_in_spare = false
  for level in reverse 0..levels(basket.size) {
    spec merged = if is_in_spare { spare } else { basket }

    invariant is_permutation(merged, old basket) and has_sorted_runs(merged, level)

    if is_in_spare {
      merge_pairs(spare, edit basket, level)
    } else {
      merge_pairs(basket, edit spare, level)
    }

    is_in_spare = not is_in_spare
  }

  if is_in_spare { basket.copy_from(spare) }
  prove is_sorted_run(basket, 0, 0)
}

// Makes each run of this level from two of the next.
fn merge_pairs(from: [Line], edit to: [Line], level: Int) {
  proved require level >= 0, to.size == from.size, has_sorted_runs(from, level + 1)
  claim never panics
  claim is_permutation(to, from) and has_sorted_runs(to, level)

  for run in 0..1 << level {
    spec reached = edge(from.size, level, run)

    invariant is_permutation(to[..reached], from[..reached])
    invariant every done in 0..run {
      edge(from.size, level, done + 1) <= reached and is_sorted_run(to, level, done)
    }

    start = run_start(from.size, level, run)
    middle = run_start(from.size, level + 1, 2 * run + 1)
    end = run_start(from.size, level, run + 1)
    proof runs_are_halved(from.size, level, run)
    prove is_sorted_run(from, level + 1, 2 * run) and is_sorted_run(from, level + 1, 2 * run + 1)
    merge(from[start..end], middle - start, edit to[start..end])
    prove rises(to, start, end)
    prove to[..end] == to[..start] + to[start..end]
      and from[..end] == from[..start] + from[start..end]
  }
}

// Merges the sorted halves on either side of `middle`, from both ends at once. Each end takes only
// half of the lines, so it can't use up either side early, and needs no test for that.
// Ties have to go left at the front and right at the back, or both ends could take the same line.
fn merge(from: [Line], middle: Size, edit to: [Line]) {
  require to.size == from.size, from.size / 2 <= middle <= (from.size + 1) / 2
  proved require rises(from, 0, middle), rises(from, middle, from.size)
  claim never panics
  claim is_in_order(to) and is_permutation(to, from)

  spec keys = keys_of(from)
  proof counting.places_differ(keys)
  var left = 0, right: Int = middle, last_left = middle - 1, last_right = from.size - 1
  for at in 0..from.size / 2 {
    // Each end has taken just the lines that belong there.
    invariant is_cut(keys, middle, left, right, at)
      and is_cut(keys, middle, last_left + 1, last_right + 1, from.size - at)
    invariant 0 <= left and middle <= right and left + right == middle + at
    invariant every one in 0..from.size {
      at <= place(keys, one) < from.size - at or to[place(keys, one)] == from[one]
    }

    proof taking_the_first(keys, middle, left, right, at)
    proof taking_the_last(keys, middle, last_left, last_right, from.size - 1 - at)
    takes_right = Int(sort_key(from[right]) < sort_key(from[left]))
    to[at] = from[choose(takes_right, right, left)]
    right += takes_right
    left += 1 - takes_right

    takes_left = Int(sort_key(from[last_right]) < sort_key(from[last_left]))
    to[to.size - 1 - at] = from[choose(takes_left, last_left, last_right)]
    last_left -= takes_left
    last_right -= 1 - takes_left
  }

  if from.size % 2 == 1 {
    to[from.size / 2] = from[choose(Int(left <= last_left), left, right)]
  }

  proof counting.moving_sorts(to, from, keys)
}

inline fn choose(bit: Int, one: Int, zero: Int) -> Int {
  if bit == 1 { one } else { zero }
}
