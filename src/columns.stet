// Sorts and combines packed baskets eight at a time, with each one in a column of some blocks.
import cpu/simd512
import ./block { Block, Row, lanes }
import ./fetcher { Fetcher }
import ./lane_sets { all_lanes, lanes_where }
import ./network
import ./packing { Packing }
import ./plan { Basket, Plan, max_height, max_rows }
import ./stretch { max_lines }

// Lists of these sizes need no guards, whatever the plan says.
pub const key_room = max_lines + max_height * lanes
pub const row_room = max_rows + max_height

type Batch = [Basket; lanes]

// Which of a batch's blocks, counting from the top.
type Level = Int where 0 <= it < max_height

// Puts the keys of each basket that isn't long in its rows, in order. The first of a group of
// matching keys gets their total quantity, and the others get none, nor does the padding after
// them. A basket with a total that doesn't fit a key is added to `overflowed`.
pub fn sort(
  packing: Packing,
  keys: [Int],
  plan: Plan,
  edit rows: [Row],
  edit overflowed: List<Basket>,
  edit fetcher: Fetcher,
) {
  sort_short<1>(packing, keys, plan, edit rows, edit overflowed, edit fetcher)
  sort_short<2>(packing, keys, plan, edit rows, edit overflowed, edit fetcher)
  sort_short<3>(packing, keys, plan, edit rows, edit overflowed, edit fetcher)
  sort_tall(packing, keys, plan, edit rows, edit overflowed, edit fetcher)
}

inline fn batch_at(queue: [Basket], number: Size) -> Batch {
  var batch: Batch = [0; lanes]
  for lane in 0..lanes { batch[lane] = queue[number * lanes + lane] }
  batch
}

// The baskets of one height, which is so low that a batch stays in registers.
simd fn sort_short<height>(
  packing: Packing,
  keys: [Int],
  plan: Plan,
  edit rows: [Row],
  edit overflowed: List<Basket>,
  edit fetcher: Fetcher,
) {
  require keys.size == key_room, rows.size == row_room

  simd512.enable()
  queue = plan.short(height)
  for number in 0..queue.size / lanes {
    batch = batch_at(queue, number)
    var tile = [[0; lanes]; height * lanes]
    for level in 0..height {
      fetcher.step()
      sorted = sorted_block(packing, keys, plan, batch, level, basket => {
        if level < height - 1 { all_lanes } else { plan.last_lanes[basket] }
      })

      block.put(edit tile, level, sorted)
    }

    if height >= 2 { block.merge_columns(edit tile, 0, 1) }
    if height >= 3 {
      block.merge_columns(edit tile, 1, 2)
      block.merge_columns(edit tile, 0, 1)
    }

    var carry = [0; lanes], changes = [0; lanes]
    for level in reverse 0..height {
      fetcher.step()
      results = combined(packing, tile, level, edit carry, edit changes)
      for lane in 0..lanes { rows[level + plan.first_rows[batch[lane]]] = results[lane] }
    }

    note_overflows(packing, changes, batch, edit overflowed)
  }
}

// The rest, whose blocks are merged in pairs by a network. There are few of each height, so a batch
// mixes those that are nearest.
simd fn sort_tall(
  packing: Packing,
  keys: [Int],
  plan: Plan,
  edit rows: [Row],
  edit overflowed: List<Basket>,
  edit fetcher: Fetcher,
) {
  require keys.size == key_room, rows.size == row_room

  simd512.enable()
  var tile = [[0; lanes]; max_height * lanes]
  queue = plan.tall[..]
  for number in 0..queue.size / lanes {
    batch = batch_at(queue, number)

    // The last levels of the tallest basket and of the shortest.
    last: Level = plan.heights[batch[0]] - 1
    last_shared: Level = plan.heights[batch[lanes - 1]] - 1
    for level in 0..last_shared {
      fetcher.step()
      block.put(edit tile, level, sorted_block(packing, keys, plan, batch, level, _ => all_lanes))
    }

    for level in last_shared..=last {
      fetcher.step()
      sorted = sorted_block(packing, keys, plan, batch, level, one => lanes_at(plan, one, level))
      block.put(edit tile, level, sorted)
    }

    for exchange in network.for_size[last + 1] {
      fetcher.step()
      block.merge_columns(edit tile, exchange.low, exchange.high)
    }

    var carry = [0; lanes], changes = [0; lanes]
    for level in reverse last_shared + 1..=last {
      fetcher.step()
      results = combined(packing, tile, level, edit carry, edit changes)

      // A shorter basket has no row at this level, so its first is overwritten until its turn.
      for lane in 0..lanes {
        own_level = level * Int(level < plan.heights[batch[lane]])
        rows[own_level + plan.first_rows[batch[lane]]] = results[lane]
      }
    }

    for level in reverse 0..=last_shared {
      fetcher.step()
      results = combined(packing, tile, level, edit carry, edit changes)
      for lane in 0..lanes { rows[level + plan.first_rows[batch[lane]]] = results[lane] }
    }

    note_overflows(packing, changes, batch, edit overflowed)
  }
}

// A bit for each key that a basket has at this level.
inline fn lanes_at(plan: Plan, basket: Basket, level: Level) -> u8 {
  left = Int(plan.starts[basket + 1]) - plan.starts[basket] - level * lanes
  u8((1 << left.clamp(0, lanes)) - 1)
}

// Eight keys of each basket, as sorted columns. Those that `own_lanes` leaves out become padding.
inline fn sorted_block(
  packing: Packing,
  keys: [Int],
  plan: Plan,
  batch: Batch,
  level: Level,
  own_lanes: fn(Basket) -> u8,
) -> Block {
  require keys.size == key_room

  var rows = [[0; lanes]; lanes]
  for row in 0..lanes {
    start = level * lanes + plan.starts[batch[row]]
    own = own_lanes(batch[row])
    for lane in 0..lanes { rows[row][lane] = keys[start + lane] }
    for lane in 0..lanes {
      rows[row][lane] = if ((own >> lane) & 1) != 0 { rows[row][lane] } else { packing.padding() }
    }
  }

  var columns = block.transposed(rows)
  block.sort_columns(edit columns)
  columns
}

// Moves each quantity in a block up to the previous key if they match, and returns the block with a
// row for each basket. `carry` brings in what the block below passed up, and takes out what this
// one does. `changes` collects the bits that a sum has changed.
inline fn combined<n>(
  packing: Packing,
  tile: [Row; n],
  level: Level,
  edit carry: Row,
  edit changes: Row,
) -> Block {
  var results = [[0; lanes]; lanes]
  for row in reverse 0..lanes {
    at = level * lanes + row
    own = tile[at]
    previous = if at > 0 { tile[at - 1] } else { unlike(own) }
    for lane in 0..lanes {
      sum = own[lane] +% carry[lane]
      changes[lane] |= sum ^ own[lane]
      bare = packing.without_quantity(own[lane])
      results[row][lane] = if bare == packing.without_quantity(previous[lane]) { bare } else { sum }
      carry[lane] = sum -% results[row][lane]
    }
  }

  block.transposed(results)
}

// A row that matches this one in no lane.
inline fn unlike(row: Row) -> Row {
  var flipped = [0; lanes]
  for lane in 0..lanes { flipped[lane] = ~row[lane] }
  flipped
}

// A sum that doesn't fit carries into the price.
inline fn note_overflows(
  packing: Packing,
  changes: Row,
  batch: Batch,
  edit overflowed: List<Basket>,
) {
  var flagged = lanes_where(lane => (changes[lane] & ~packing.quantity_mask()) != 0)
  while flagged != 0 {
    overflowed.push(batch[flagged.trailing_zeros()])
    flagged &= flagged - 1
  }
}
