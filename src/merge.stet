// Sorts a medium basket by merging the short runs that the networks have sorted.
import ./line { Line, sort_key }
import ./network

// A basket is cut into 2^levels runs. This is the fewest levels at which each run fits a network.
pub fn levels(size: Size) -> Int {
  require size > 0

  ((size - 1) / network.max_size).bit_width()
}

// Where a run begins. At any level the runs' sizes differ by at most one, which `merge` relies on.
pub fn run_start(size: Size, level: Int, run: Int) -> Size { (size * run) >> level }

// Sorts a basket whose runs are each sorted already.
pub fn merge_runs(edit basket: [Line], edit spare: [Line]) {
  require spare.size == basket.size, basket.size > 0

  var is_in_spare = false
  for level in reverse 1..=levels(basket.size) {
    if is_in_spare {
      merge_pairs(spare, edit basket, level)
    } else {
      merge_pairs(basket, edit spare, level)
    }

    is_in_spare = not is_in_spare
  }

  if is_in_spare { basket.copy_from(spare) }
}

fn merge_pairs(from: [Line], edit to: [Line], level: Int) {
  for run in 0..1 << level by 2 {
    start = run_start(from.size, level, run)
    middle = run_start(from.size, level, run + 1)
    end = run_start(from.size, level, run + 2)
    merge(from[start..end], middle - start, edit to[start..end])
  }
}

// Merges the sorted halves on either side of `middle`, from both ends at once. Each end takes only
// half of the lines, so it can't use up either side early, and needs no test for that.
// Ties have to go left at the front and right at the back, or both ends could take the same line.
fn merge(from: [Line], middle: Size, edit to: [Line]) {
  require to.size == from.size, from.size / 2 <= middle <= (from.size + 1) / 2

  var left = 0, right: Int = middle, last_left = middle - 1, last_right = from.size - 1
  for at in 0..from.size / 2 {
    takes_right = Int(sort_key(from[right]) < sort_key(from[left]))
    to[at] = from[choose(takes_right, right, left)]
    right += takes_right
    left += 1 - takes_right

    takes_left = Int(sort_key(from[last_right]) < sort_key(from[last_left]))
    to[to.size - 1 - at] = from[choose(takes_left, last_left, last_right)]
    last_left -= takes_left
    last_right -= 1 - takes_left
  }

  if from.size % 2 == 1 {
    to[from.size / 2] = from[choose(Int(left <= last_left), left, right)]
  }
}

inline fn choose(bit: Int, one: Int, zero: Int) -> Int {
  if bit == 1 { one } else { zero }
}
