// Sorts and combines packed baskets eight at a time, with each one in a column of some blocks.
import cpu/simd512
import ./block { Block, Row, lanes }
import ./network
import ./packing { Packing }

pub const max_blocks = network.max_size
pub const max_size = max_blocks * lanes

// Where a basket's keys are, and the first of the rows that its result goes in.
pub data Slot { start: u16, size: u16, first_row: u16, basket: u16 }

pub inline fn rows_for(size: Size) -> Size { (size + lanes - 1) / lanes }

// From `max_size - size` on, this has all bits set for the keys that are past a basket's end.
const past_end: List<Int> = List.filled_by(2 * max_size, at => if at < max_size { 0 } else { -1 })

// Puts each basket's keys in its rows, in order. The first of a group of matching keys gets their
// total quantity, and the others get 0, as does the rest of the last row. A basket with a total
// that doesn't fit a key is added to `overflowed`.
//
// The slots come in full batches, whose first has the most rows. None may be empty, and `keys` has
// to go on for `max_size` past each one's start.
pub simd fn sort(
  packing: Packing,
  keys: [Int],
  slots: [Slot],
  edit rows: [Row],
  edit overflowed: List<Size>,
) {
  simd512.enable()
  var tile = [[[0; lanes]; lanes]; max_blocks]
  mask = packing.quantity_mask()
  for number in 0..slots.size / lanes {
    batch = slots[number * lanes..][..lanes]
    count = rows_for(batch[0].size)
    var carry = [0; lanes], overflows = [0; lanes]
    if count == 1 {
      var only = sorted_block(keys, batch, 0, mask)
      combine(edit only, unlike(only[0]), mask, edit carry, edit overflows)
      store(only, batch, 0, edit rows)
    } else if count == 2 {
      var low = sorted_block(keys, batch, 0, mask), high = sorted_block(keys, batch, 1, mask)
      block.merge_columns(edit low, edit high)
      combine(edit high, low[lanes - 1], mask, edit carry, edit overflows)
      store(high, batch, 1, edit rows)
      combine(edit low, unlike(low[0]), mask, edit carry, edit overflows)
      store(low, batch, 0, edit rows)
    } else {
      for level in 0..count {
        sorted = sorted_block(keys, batch, level, mask)
        for row in 0..lanes { tile[level][row] = sorted[row] }
      }

      for exchange in network.for_size[count] {
        var low = [[0; lanes]; lanes], high = [[0; lanes]; lanes]
        for row in 0..lanes {
          (low[row], high[row]) = (tile[exchange.low][row], tile[exchange.high][row])
        }

        block.merge_columns(edit low, edit high)
        for row in 0..lanes {
          (tile[exchange.low][row], tile[exchange.high][row]) = (low[row], high[row])
        }
      }

      for level in reverse 0..count {
        var sorted = [[0; lanes]; lanes]
        for row in 0..lanes { sorted[row] = tile[level][row] }
        above = if level > 0 { tile[level - 1][lanes - 1] } else { unlike(sorted[0]) }
        combine(edit sorted, above, mask, edit carry, edit overflows)
        store(sorted, batch, level, edit rows)
      }
    }

    var flagged: u8 = 0
    for lane in 0..lanes {
      flagged |= if (overflows[lane] & (mask ^ (mask >> 1))) != 0 { u8(1) << lane } else { 0 }
    }

    while flagged != 0 {
      overflowed.push(batch[flagged.trailing_zeros()].basket)
      flagged &= flagged - 1
    }
  }
}

// Eight keys of each basket, as sorted columns. A basket that has run out is padded with the
// largest product and price, and no quantity.
inline fn sorted_block(keys: [Int], batch: [Slot], level: Size, mask: Int) -> Block {
  padding = Int.max_value() & ~mask
  var rows = [[0; lanes]; lanes]
  for row in 0..lanes {
    slot = batch[row]
    own = keys[level * lanes + slot.start..][..lanes]
    unused = past_end[level * lanes + max_size - slot.size..][..lanes]
    for lane in 0..lanes {
      rows[row][lane] = (own[lane] & ~unused[lane]) | (padding & unused[lane])
    }
  }

  var columns = block.transposed(rows)
  block.sort_columns(edit columns)
  columns
}

// A row that matches this one in no lane.
inline fn unlike(row: Row) -> Row {
  var flipped = [0; lanes]
  for lane in 0..lanes { flipped[lane] = ~row[lane] }
  flipped
}

// Moves each quantity up to the previous key if they match. `above` is the row before the block.
// `carry` brings in what the next block passed up, and takes out what this one does.
// A sum that doesn't fit sets the quantity's sign bit in `overflows`.
inline fn combine(edit rows: Block, above: Row, mask: Int, edit carry: Row, edit overflows: Row) {
  for row in reverse 0..lanes {
    previous = if row > 0 { rows[row - 1] } else { above }
    for lane in 0..lanes {
      key = rows[row][lane]
      sum = key +% carry[lane]  // Only the quantity's bits of this mean anything.
      overflows[lane] |= (sum ^ key) & (sum ^ carry[lane])
      carry[lane] = if ((key ^ previous[lane]) & ~mask) == 0 { sum } else { 0 }
      rows[row][lane] = (key & ~mask) | ((sum ^ carry[lane]) & mask)
    }
  }
}

// A shorter basket has no row at this level, so its last is overwritten until its turn comes.
inline fn store(columns: Block, batch: [Slot], level: Size, edit rows: [Row]) {
  results = block.transposed(columns)
  for row in 0..lanes {
    slot = batch[row]
    own_level = if level == 0 { 0 } else { min(level, rows_for(slot.size) - 1) }
    rows[slot.first_row + own_level] = results[row]
  }
}
