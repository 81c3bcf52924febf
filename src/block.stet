// Sorts and merges the columns of an 8 by 8 block of keys, which stays in vector registers.
// Copy a block to or from memory a row at a time, or it goes through the stack.

pub const lanes = 8

pub type Row = [Int; lanes]
pub type Block = [Row; lanes]

pub inline fn transposed(block: Block) -> Block {
  var result = [[0; lanes]; lanes]
  for row in 0..lanes {
    for lane in 0..lanes { result[row][lane] = block[lane][row] }
  }

  result
}

// Batcher's networks, with the two rows of each step as the digits of a byte. They're written out
// so that the compiler unrolls them.
const sort_8: [u8; 19] = [
  0x01, 0x23, 0x45, 0x67, 0x02, 0x13, 0x46, 0x57, 0x12, 0x56,
  0x04, 0x37, 0x15, 0x26, 0x24, 0x35, 0x12, 0x34, 0x56,
]

const merge_16: [u8; 25] = [
  0x08, 0x19, 0x2a, 0x3b, 0x4c, 0x5d, 0x6e, 0x7f, 0x48, 0x59, 0x6a, 0x7b,
  0x24, 0x35, 0x68, 0x79, 0xac, 0xbd, 0x12, 0x34, 0x56, 0x78, 0x9a, 0xbc, 0xde,
]

const bitonic_8: [u8; 12] = [0x04, 0x15, 0x26, 0x37, 0x02, 0x13, 0x46, 0x57, 0x01, 0x23, 0x45, 0x67]

pub inline fn sort_columns(edit block: Block) { apply(edit block, sort_8) }

// Sorts columns that rise and then fall, or are a rotation of one that does.
pub inline fn sort_bitonic_columns(edit block: Block) { apply(edit block, bitonic_8) }

// A tile is several blocks, one above another, and a level is a block's place in it.
pub inline fn put<n>(edit tile: [Row; n], level: Size, block: Block) {
  for row in 0..lanes { tile[level * lanes + row] = block[row] }
}

// Merges the sorted columns of two levels, of which `high` gets the larger halves.
pub inline fn merge_columns<n>(edit tile: [Row; n], low: Size, high: Size) {
  var rows = [[0; lanes]; 2 * lanes]
  for row in 0..lanes {
    rows[row] = tile[low * lanes + row]
    rows[lanes + row] = tile[high * lanes + row]
  }

  apply(edit rows, merge_16)
  for row in 0..lanes {
    tile[low * lanes + row] = rows[row]
    tile[high * lanes + row] = rows[lanes + row]
  }
}

inline fn apply<n, m>(edit rows: [Row; n], network: [u8; m]) {
  for step in 0..m {
    compare_and_swap(edit rows, network[step] / 16, network[step] % 16)
  }
}

// Intel's chips have only one unit for a minimum or a maximum of this width, so the larger key is
// found by exclusive or.
inline fn compare_and_swap<n>(edit rows: [Row; n], low: Size, high: Size) {
  var smaller = [0; lanes], larger = [0; lanes]
  for lane in 0..lanes {
    smaller[lane] = min(rows[low][lane], rows[high][lane])
    larger[lane] = rows[low][lane] ^ rows[high][lane] ^ smaller[lane]
  }

  (rows[low], rows[high]) = (smaller, larger)
}
