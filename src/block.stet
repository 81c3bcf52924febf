// Sorts and merges the columns of an 8 by 8 block of keys, which stays in vector registers.
// Copy a block to or from memory a row at a time, or it goes through the stack.

pub const lanes = 8

pub type Row = [Int; lanes]
pub type Block = [Row; lanes]

pub inline fn transposed(block: Block) -> Block {
  var result = [[0; lanes]; lanes]
  for row in 0..lanes {
    for lane in 0..lanes { result[row][lane] = block[lane][row] }
  }

  result
}

// Batcher's networks, as pairs of rows. They're written out so that the compiler unrolls them.
const sort_8: [(u8, u8); 19] = [
  (0, 1),
  (2, 3),
  (4, 5),
  (6, 7),
  (0, 2),
  (1, 3),
  (4, 6),
  (5, 7),
  (1, 2),
  (5, 6),
  (0, 4),
  (3, 7),
  (1, 5),
  (2, 6),
  (2, 4),
  (3, 5),
  (1, 2),
  (3, 4),
  (5, 6),
]

const merge_16: [(u8, u8); 25] = [
  (0, 8),
  (1, 9),
  (2, 10),
  (3, 11),
  (4, 12),
  (5, 13),
  (6, 14),
  (7, 15),
  (4, 8),
  (5, 9),
  (6, 10),
  (7, 11),
  (2, 4),
  (3, 5),
  (6, 8),
  (7, 9),
  (10, 12),
  (11, 13),
  (1, 2),
  (3, 4),
  (5, 6),
  (7, 8),
  (9, 10),
  (11, 12),
  (13, 14),
]

pub inline fn sort_columns(edit block: Block) {
  for step in 0..sort_8.size { compare_and_swap(edit block, sort_8[step].0, sort_8[step].1) }
}

// Merges each sorted column of `low` with that of `high`, which gets the larger half.
pub inline fn merge_columns(edit low: Block, edit high: Block) {
  var rows = [[0; lanes]; 2 * lanes]
  for row in 0..lanes { (rows[row], rows[lanes + row]) = (low[row], high[row]) }
  for step in 0..merge_16.size {
    compare_and_swap(edit rows, merge_16[step].0, merge_16[step].1)
  }

  for row in 0..lanes { (low[row], high[row]) = (rows[row], rows[lanes + row]) }
}

// Intel's chips have only one unit for a minimum or a maximum of this width, so the larger key is
// found by exclusive or.
inline fn compare_and_swap<n>(edit rows: [Row; n], low: Size, high: Size) {
  var smaller = [0; lanes], larger = [0; lanes]
  for lane in 0..lanes {
    smaller[lane] = min(rows[low][lane], rows[high][lane])
    larger[lane] = rows[low][lane] ^ rows[high][lane] ^ smaller[lane]
  }

  (rows[low], rows[high]) = (smaller, larger)
}
