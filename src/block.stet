// Sorts and merges the columns of an 8 by 8 block of keys, which stays in vector registers.
// Copy a block to or from memory a row at a time, or it goes through the stack.
import ./proofs/levels { level_of }
import ./network { Exchange, exchanged, run }
import ./proofs/order { ascends, is_ascending }

part proofs/block

pub const lanes = 8

pub type Row = [Int; lanes]
pub type Block = [Row; lanes]

pub spec fn column(rows: [Row], lane: Int) -> List<Int> {
  opaque

  require 0 <= lane < lanes
  claim result.size == rows.size
  claim every row in 0..rows.size { result[row] == rows[row][lane] }

  rows.map(row => row[lane])
}

// The rows' keys, one row after another.
pub spec fn keys_of(rows: [Row]) -> List<Int> {
  opaque

  claim result.size == lanes * rows.size
  claim every at in 0..lanes * rows.size { result[at] == rows[at / lanes][at % lanes] }

  range_list(0, lanes * rows.size).map(at => rows[at / lanes][at % lanes])
}

pub inline fn transposed(block: Block) -> Block {
  claim every row in 0..lanes {
    every lane in 0..lanes { result[row][lane] == block[lane][row] }
  }

  var turned = [[0; lanes]; lanes]
  for row in 0..lanes {
    for lane in 0..lanes { turned[row][lane] = block[lane][row] }
  }

  turned
}

// Batcher's networks, with the two rows of each step as the digits of a byte. They're written out
// so that the compiler unrolls them.
const sort_8: [u8; 19] = [
  0x01, 0x23, 0x45, 0x67, 0x02, 0x13, 0x46, 0x57, 0x12, 0x56,
  0x04, 0x37, 0x15, 0x26, 0x24, 0x35, 0x12, 0x34, 0x56,
]

const merge_16: [u8; 25] = [
  0x08, 0x19, 0x2a, 0x3b, 0x4c, 0x5d, 0x6e, 0x7f, 0x48, 0x59, 0x6a, 0x7b,
  0x24, 0x35, 0x68, 0x79, 0xac, 0xbd, 0x12, 0x34, 0x56, 0x78, 0x9a, 0xbc, 0xde,
]

pub inline fn sort_columns(edit block: Block) {
  claim every lane in 0..lanes {
    is_ascending(column(block, lane))
      and is_permutation(column(block, lane), column(old block, lane))
  } by {
    sort_8_sorts(column(old block, lane))
  }

  apply(edit block, sort_8)
}

// What a row keeps when each key is compared with the one in `other` whose lane differs by `mask`.
// The smaller key goes to the earlier lane, or within a lane, to the top row.
pub spec fn crossed(own: Row, other: Row, mask: Int, is_top: Bool) -> Row {
  opaque

  require 0 <= mask < lanes
  claim every lane in 0..lanes { result[lane] == crossed_at(own, other, mask, is_top, lane) }

  var kept = own
  for lane in 0..lanes {
    invariant every done in 0..lane { kept[done] == crossed_at(own, other, mask, is_top, done) }

    kept[lane] = crossed_at(own, other, mask, is_top, lane)
  }

  kept
}

pub spec fn crossed_at(own: Row, other: Row, mask: Int, is_top: Bool, lane: Int) -> Int {
  require 0 <= mask < lanes, 0 <= lane < lanes

  is_first = lane < (lane ^ mask) or (mask == 0 and is_top)
  if is_first { min(own[lane], other[lane ^ mask]) } else { max(own[lane], other[lane ^ mask]) }
}

// Crosses each row with the one whose number differs by `row_mask`.
pub spec fn stepped_rows(rows: [Row], row_mask: Int, lane_mask: Int) -> List<Row> {
  opaque

  require 0 <= lane_mask < lanes
  claim result.size == rows.size
  claim every at in 0..rows.size { result[at] == stepped_row(rows, row_mask, lane_mask, at) }

  range_list(0, rows.size).map(at => stepped_row(rows, row_mask, lane_mask, at))
}

pub spec fn stepped_row(rows: [Row], row_mask: Int, lane_mask: Int, at: Int) -> Row {
  require 0 <= lane_mask < lanes, 0 <= at < rows.size

  crossed(rows[at], rows.get(at ^ row_mask) else rows[at], lane_mask, at < (at ^ row_mask))
}

pub spec fn halved_thrice(rows: [Row], stride: Int) -> List<Row> {
  stepped_rows(stepped_rows(stepped_rows(rows, 4 * stride, 0), 2 * stride, 0), stride, 0)
}

// Sorts columns that rise and then fall, or are a rotation of one that does.
pub inline fn sort_bitonic_columns(edit block: Block) {
  claim never panics
  claim block[..] == halved_thrice(old block, 1)

  halve<4>(edit block)
  halve<2>(edit block)
  halve<1>(edit block)
}

inline fn halve<distance>(edit block: Block) {
  claim never panics
  claim block[..] == stepped_rows(old block, distance, 0)

  for low in 0..lanes {
    invariant every row in 0..lanes {
      block[row]
        == if min(row, row ^ distance) < low {
          stepped_row(old block, distance, 0, row)
        } else {
          (old block)[row]
        }
    }

    if low < (low ^ distance) { compare_and_swap(edit block, low, low ^ distance) }
  }
}

// A tile is several blocks, one above another, and a level is a block's place in it.
pub inline fn put<n>(edit tile: [Row; n], level: Size, block: Block) {
  proved require level * lanes + lanes <= n
  claim every row in 0..n {
    tile[row] == if row / lanes == level { block[row - level * lanes] } else { (old tile)[row] }
  }

  for row in 0..lanes { tile[level * lanes + row] = block[row] }
}

// Merges the sorted columns of two levels, of which `high` gets the larger halves.
pub inline fn merge_columns<n>(edit tile: [Row; n], low: Size, high: Size) {
  proved require low < high
  proved require every lane in 0..lanes { levels.are_sorted(column(tile, lane), high + 1) }
  proved require high * lanes + lanes <= n
  claim every lane in 0..lanes {
    levels.is_merge(column(tile, lane), column(old tile, lane), low, high)
  }

  var rows = two_levels(tile, low, high)
  spec before = rows
  apply(edit rows, merge_16)
  put_two_levels(edit tile, low, high, rows)
  prove every lane in 0..lanes {
    levels.is_merge(column(tile, lane), column(old tile, lane), low, high)
  } by {
    merge_16_merges(column(before, lane))
  }
}

spec fn has_two_levels(rows: [Row], tile: [Row], low: Int, high: Int) -> Bool {
  every lane in 0..lanes {
    column(rows, lane) == level_of(column(tile, lane), low) + level_of(column(tile, lane), high)
  }
}

inline fn two_levels<n>(tile: [Row; n], low: Size, high: Size) -> [Row; 2 * lanes] {
  proved require low < high, high * lanes + lanes <= n
  claim has_two_levels(result, tile, low, high)

  var rows = [[0; lanes]; 2 * lanes]
  for row in 0..lanes {
    rows[row] = tile[low * lanes + row]
    rows[lanes + row] = tile[high * lanes + row]
  }

  rows
}

inline fn put_two_levels<n>(edit tile: [Row; n], low: Size, high: Size, rows: [Row; 2 * lanes]) {
  proved require low < high, high * lanes + lanes <= n
  claim has_two_levels(rows, tile, low, high)
  claim every row in 0..n {
    row / lanes == low or row / lanes == high or tile[row] == (old tile)[row]
  }

  for row in 0..lanes {
    tile[low * lanes + row] = rows[row]
    tile[high * lanes + row] = rows[lanes + row]
  }
}

inline fn apply<n, m>(edit rows: [Row; n], steps: [u8; m]) {
  proved require every step in 0..m { steps[step] / 16 < steps[step] % 16 < n }
  claim every lane in 0..lanes {
    column(rows, lane) == run(decoded(steps), column(old rows, lane))
  }

  for step in 0..m {
    invariant every lane in 0..lanes {
      run(decoded(steps)[step..], column(rows, lane)) == run(decoded(steps), column(old rows, lane))
    }

    spec before = rows
    compare_and_swap(edit rows, steps[step] / 16, steps[step] % 16)
    prove every lane in 0..lanes {
      run(decoded(steps)[step + 1..], column(rows, lane))
        == run(decoded(steps)[step..], column(before, lane))
    } by {
      prove column(rows, lane) == exchanged(column(before, lane), decoded(steps)[step])
      network.running_one(decoded(steps), step, column(before, lane))
    }
  }
}

// Intel's chips have only one unit for a minimum or a maximum of this width, so the larger key is
// found by exclusive or.
inline fn compare_and_swap<n>(edit rows: [Row; n], low: Size, high: Size) {
  proved require low < high < n
  claim every lane in 0..lanes {
    rows[low][lane] == min((old rows)[low][lane], (old rows)[high][lane])
      and rows[high][lane] == max((old rows)[low][lane], (old rows)[high][lane])
  }

  claim every row in 0..n { row == low or row == high or rows[row] == (old rows)[row] }

  var smaller = [0; lanes], larger = [0; lanes]
  for lane in 0..lanes {
    smaller[lane] = min(rows[low][lane], rows[high][lane])
    larger[lane] = rows[low][lane] ^ rows[high][lane] ^ smaller[lane]
  }

  (rows[low], rows[high]) = (smaller, larger)
}
