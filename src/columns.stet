// Sorts and combines packed baskets eight at a time, with each one in a column of some blocks.
import cpu/simd512
import ./block { Block, Row, column, lanes }
import ./fetcher { Fetcher }
import ./lane_sets { all_lanes, has_lane, lanes_where }
import ./line { Line, sort_key }
import ./model { has_same_totals, normal_form, without_gaps }
import ./network
import ./packing {
  Packing, a_quantity_comes_off_exactly, a_total_that_outgrows_its_key_is_noticed,
  keys_order_and_match_by_product_and_price, padding_is_last, quantity_limit,
  sorted_keys_are_sorted_lines,
}
import ./plan { Basket, Plan, lists, max_rows, max_tall_height }
import ./proofs/repeats
import ./proofs/levels
import ./proofs/order { is_ascending }
import ./stretch { max_lines }

part proofs/columns

// Lists of these sizes need no guards, whatever the plan says.
pub const key_room = max_lines + max_tall_height * lanes
pub const row_room = max_rows + max_tall_height

// The baskets that are sorted together, with one in each lane.
type BasketBatch = [Basket; lanes]

// Which of a batch's blocks, counting from the top.
type Level = Int where 0 <= it < max_tall_height

// For each column, what the keys below have passed up, and the bits that any sum has changed.
type Sums { carry: Row = [0; lanes], changes: Row = [0; lanes] }

// Whether the keys in a basket's rows that have a quantity are its normal form.
pub spec fn is_finished(
  packing: Packing,
  keys: [Int],
  plan: Plan,
  rows: [Row],
  basket: Int,
) -> Bool {
  opaque

  require 0 <= basket < plan.count

  without_gaps(packing.lines_of(block.keys_of(plan.rows_of(rows, basket))))
    == normal_form(packing.lines_of(plan.part_of(keys, basket)))
}

// Whether the list has only gained some of the first `count` baskets.
pub spec fn extends(after: [Basket], before: [Basket], count: Int) -> Bool {
  (every basket in before { after.has(basket) })
    and every basket in after { basket < count or before.has(basket) }
}

// Puts the keys of each basket that isn't long in its rows, in order. The first of a group of
// matching keys gets their total quantity, and the others get none, nor does the padding after
// them. A basket with a total that doesn't fit a key is added to `overflowed`.
pub fn sort(
  packing: Packing,
  keys: [Int],
  plan: Plan,
  edit rows: [Row],
  edit overflowed: List<Basket>,
  edit fetcher: Fetcher,
) {
  proved require keys.size == key_room, rows.size == row_room, plan.is_ready()
  claim never panics
  claim extends(overflowed, old overflowed, plan.count)
  claim every basket in 0..plan.count {
    not (0 < plan.heights[basket] <= max_tall_height)
      or overflowed.has(u16(basket))
      or is_finished(packing, keys, plan, rows, basket)
  }

  sort_short<1>(packing, keys, plan, edit rows, edit overflowed, edit fetcher)
  sort_short<2>(packing, keys, plan, edit rows, edit overflowed, edit fetcher)
  sort_short<3>(packing, keys, plan, edit rows, edit overflowed, edit fetcher)
  sort_tall(packing, keys, plan, edit rows, edit overflowed, edit fetcher)
}

inline fn batch_at(queue: [Basket], number: Size) -> BasketBatch {
  proved require number < queue.size / lanes
  claim result[..] == queue[lanes * number..lanes * number + lanes]

  var batch: BasketBatch = [0; lanes]
  for lane in 0..lanes { batch[lane] = queue[number * lanes + lane] }
  batch
}

// The baskets of one height, which is so low that a batch stays in registers.
simd fn sort_short<height>(
  packing: Packing,
  keys: [Int],
  plan: Plan,
  edit rows: [Row],
  edit overflowed: List<Basket>,
  edit fetcher: Fetcher,
) {
  require keys.size == key_room, rows.size == row_room

  spec start = Progress { rows: old rows, overflowed: old overflowed }

  proved require plan.has_own_rows(),
    lists(plan.short(height), plan.heights, plan.count, height, height)
  claim never panics
  claim Progress { rows, overflowed }.adds(plan.short(height), start, packing, keys, plan)

  simd512.enable()
  queue = plan.short(height)
  for number in 0..queue.size / lanes {
    invariant Progress { rows, overflowed }.adds(
      queue[..lanes * number],
      start,
      packing,
      keys,
      plan,
    )

    batch = batch_at(queue, number)
    sort_short_batch<height>(packing, keys, plan, batch, edit rows, edit overflowed, edit fetcher)
  }
}

inline fn sort_short_batch<height>(
  packing: Packing,
  keys: [Int],
  plan: Plan,
  batch: BasketBatch,
  edit rows: [Row],
  edit overflowed: List<Basket>,
  edit fetcher: Fetcher,
) {
  spec start = Progress { rows: old rows, overflowed: old overflowed }

  proved require keys.size == key_room, rows.size == row_room, is_batch(plan, batch)
  proved require every lane in 0..lanes { plan.heights[batch[lane]] == height }
  claim never panics
  claim Progress { rows, overflowed }.adds(batch, start, packing, keys, plan)

  var tile = [[0; lanes]; height * lanes]
  for level in 0..height {
    fetcher.step()
    load(
      edit tile,
      level,
      packing,
      keys,
      plan,
      batch,
      if level < height - 1 { :full } else { :last },
    )
  }

  merge_short(edit tile)

  var sums = Sums {}
  for level in reverse 0..height {
    fetcher.step()
    store(packing, tile, proof_only(height), level, plan, batch, edit rows, edit sums, true)
  }

  note_overflows(packing, sums.changes, batch, edit overflowed)
  proof finishing_a_batch(
    Progress { rows, overflowed },
    start,
    packing,
    keys,
    plan,
    batch,
    tile,
    height,
    sums,
  )
}

inline fn merge_short<n>(edit tile: [Row; n]) {
  spec height = n / lanes

  proved require height <= 3,
    every lane in 0..lanes { levels.are_sorted(column(tile, lane), height) }
  claim is_merged(tile, height) and is_shuffled(tile, old tile, height)

  if n >= 2 * lanes { merge(edit tile, proof_only(height), 0, 1) }
  if n >= 3 * lanes {
    merge(edit tile, proof_only(height), 1, 2)
    merge(edit tile, proof_only(height), 0, 1)
  }

  prove every lane in 0..lanes { is_ascending(column(tile, lane)[..lanes * height]) }
}

// The rest, whose blocks are merged in pairs by a network. There are few of each height, so a batch
// mixes those that are nearest.
simd fn sort_tall(
  packing: Packing,
  keys: [Int],
  plan: Plan,
  edit rows: [Row],
  edit overflowed: List<Basket>,
  edit fetcher: Fetcher,
) {
  require keys.size == key_room, rows.size == row_room

  spec start = Progress { rows: old rows, overflowed: old overflowed }

  proved require plan.has_own_rows(), plan.has_taller_in_order(), plan.tall.size % lanes == 0
  claim never panics
  claim Progress { rows, overflowed }.adds(plan.tall, start, packing, keys, plan)

  simd512.enable()
  var tile = [[0; lanes]; max_tall_height * lanes]
  queue = plan.tall[..]
  for number in 0..queue.size / lanes {
    batch = batch_at(queue, number)
    sort_tall_batch(packing, keys, plan, batch, edit tile, edit rows, edit overflowed, edit fetcher)
  }
}

inline fn sort_tall_batch(
  packing: Packing,
  keys: [Int],
  plan: Plan,
  batch: BasketBatch,
  edit tile: [Row; max_tall_height * lanes],
  edit rows: [Row],
  edit overflowed: List<Basket>,
  edit fetcher: Fetcher,
) {
  spec start = Progress { rows: old rows, overflowed: old overflowed }

  proved require keys.size == key_room, rows.size == row_room, is_batch(plan, batch)
  proved require every lane in 0..lanes {
    plan.heights[batch[lanes - 1]]
      <= plan.heights[batch[lane]]
      <= plan.heights[batch[0]]
      <= max_tall_height
  }

  claim never panics
  claim Progress { rows, overflowed }.adds(batch, start, packing, keys, plan)

  // The last levels of the tallest basket and of the shortest.
  last: Level = plan.heights[batch[0]] - 1
  last_shared: Level = plan.heights[batch[lanes - 1]] - 1
  for level in 0..last_shared {
    fetcher.step()
    load(edit tile, level, packing, keys, plan, batch, :full)
  }

  for level in last_shared..last + 1 {
    fetcher.step()
    load(edit tile, level, packing, keys, plan, batch, :mixed)
  }

  spec loaded = tile
  merge_tall(edit tile, last + 1, edit fetcher)
  proof shuffling(tile, loaded, last + 1, packing, keys, plan, batch)

  var sums = Sums {}
  for level in reverse last_shared + 1..last + 1 {
    fetcher.step()
    store(packing, tile, proof_only(last + 1), level, plan, batch, edit rows, edit sums, false)
  }

  for level in reverse 0..last_shared + 1 {
    fetcher.step()
    store(packing, tile, proof_only(last + 1), level, plan, batch, edit rows, edit sums, true)
  }

  note_overflows(packing, sums.changes, batch, edit overflowed)
  proof finishing_a_batch(
    Progress { rows, overflowed },
    start,
    packing,
    keys,
    plan,
    batch,
    tile,
    last + 1,
    sums,
  )
}

inline fn merge_tall(
  edit tile: [Row; max_tall_height * lanes],
  height: Size,
  edit fetcher: Fetcher,
) {
  proved require height <= max_tall_height,
    every lane in 0..lanes { levels.are_sorted(column(tile, lane), height) }
  claim never panics
  claim is_merged(tile, height) and is_shuffled(tile, old tile, height)

  exchanges = network.for_size[height]
  proof network.networks_stay_inside(height)
  prove every lane in 0..lanes { levels.will_sort(exchanges, column(tile, lane), height) } by {
    levels.at_first(column(tile, lane), height)
  }

  for at, exchange in exchanges {
    invariant every lane in 0..lanes {
      levels.will_sort(exchanges[at..], column(tile, lane), height)
    }

    fetcher.step()
    spec before = tile
    merge(edit tile, proof_only(height), exchange.low, exchange.high)
    prove every lane in 0..lanes {
      levels.will_sort(exchanges[at + 1..], column(tile, lane), height)
    } by {
      levels.after_a_merge(exchanges, at, column(tile, lane), column(before, lane), height)
    }
  }

  prove every lane in 0..lanes { is_ascending(column(tile, lane)[..lanes * height]) } by {
    levels.at_last(exchanges[exchanges.size..], column(tile, lane), height)
  }
}

inline fn merge<n>(edit tile: [Row; n], height: ProofOnly<Int>, low: Size, high: Size) {
  proved require low < high < height <= n / lanes
  proved require every lane in 0..lanes { levels.are_sorted(column(tile, lane), height) }
  claim never panics
  claim is_shuffled(tile, old tile, height)
  claim every lane in 0..lanes {
    levels.has_merged_ends(column(tile, lane), column(old tile, lane), low, high)
  }

  block.merge_columns(edit tile, low, high)
  prove every lane in 0..lanes {
    levels.are_sorted(column(tile, lane), height)
      and levels.has_merged_ends(column(tile, lane), column(old tile, lane), low, high)
      and is_permutation(
        column(tile, lane)[..lanes * height],
        column(old tile, lane)[..lanes * height],
      )
  } by {
    levels.merging(column(tile, lane), column(old tile, lane), low, high, height)
  }
}

// What a caller knows about a level: that every basket fills it, that it's the last of each, or
// nothing. It's a constant at each call, so testing it is free.
type Fill = full | last | mixed

// A bit for each key that a basket has at this level.
inline fn lanes_at(plan: Plan, basket: Basket, level: Level, fill: Fill) -> u8 {
  proved require plan.has_own_rows(), basket < plan.count, fill.is_true(level, plan.heights[basket])
  claim every lane in 0..lanes {
    has_lane(result, lane) == (lanes * level + lane < plan.size_of(basket))
  }

  match fill {
    :full => all_lanes
    :last => plan.last_lanes[basket]
    :mixed => {
      left = Int(plan.starts[basket + 1]) - plan.starts[basket] - level * lanes
      u8((1 << left.clamp(0, lanes)) - 1)
    }
  }
}

spec fn Fill.is_true(self, level: Int, height: Int) -> Bool {
  match self {
    :full => level < height - 1
    :last => level == height - 1
    :mixed => true
  }
}

// Fills a level with eight keys of each basket, as sorted columns.
inline fn load<n>(
  edit tile: [Row; n],
  level: Level,
  packing: Packing,
  keys: [Int],
  plan: Plan,
  batch: BasketBatch,
  fill: Fill,
) {
  proved require keys.size == key_room, level < n / lanes, is_batch(plan, batch)
  proved require every lane in 0..lanes { fill.is_true(level, plan.heights[batch[lane]]) }
  proved require is_loaded(tile, level, packing, keys, plan, batch)
  claim never panics
  claim is_loaded(tile, level + 1, packing, keys, plan, batch)

  var columns = block.transposed(padded_rows(level, packing, keys, plan, batch, fill))
  prove every lane in 0..lanes {
    column(columns, lane)
      == padded_run(packing, keys, plan, batch[lane], lanes * level, lanes * level + lanes)
  }

  block.sort_columns(edit columns)
  block.put(edit tile, level, columns)
  prove every lane in 0..lanes {
    holds(column(tile, lane), level + 1, packing, keys, plan, batch[lane])
  } by {
    prove levels.level_of(column(tile, lane), level) == column(columns, lane)
    loading(column(tile, lane), column(old tile, lane), level, packing, keys, plan, batch[lane])
  }
}

// A row of keys for each basket, with padding where it has none.
inline fn padded_rows(
  level: Level,
  packing: Packing,
  keys: [Int],
  plan: Plan,
  batch: BasketBatch,
  fill: Fill,
) -> Block {
  proved require keys.size == key_room, is_batch(plan, batch)
  proved require every lane in 0..lanes { fill.is_true(level, plan.heights[batch[lane]]) }
  claim never panics
  claim every row in 0..lanes {
    every lane in 0..lanes {
      result[row][lane] == padded(packing, keys, plan, batch[row], lanes * level + lane)
    }
  }

  var rows = [[0; lanes]; lanes]
  for row in 0..lanes {
    invariant every done in 0..row {
      every lane in 0..lanes {
        rows[done][lane] == padded(packing, keys, plan, batch[done], lanes * level + lane)
      }
    }

    start = level * lanes + plan.starts[batch[row]]
    own = lanes_at(plan, batch[row], level, fill)
    for lane in 0..lanes { rows[row][lane] = keys[start + lane] }
    for lane in 0..lanes {
      rows[row][lane] = if ((own >> lane) & 1) != 0 { rows[row][lane] } else { packing.padding() }
    }
  }

  rows
}

// Combines a level of a sorted tile, and puts each column in its basket's row.
inline fn store<n>(
  packing: Packing,
  tile: [Row; n],
  height: ProofOnly<Int>,
  level: Level,
  plan: Plan,
  batch: BasketBatch,
  edit rows: [Row],
  edit sums: Sums,
  is_shared: Bool,
) {
  proved require is_batch(plan, batch),
    is_stored(packing, tile, height, level + 1, plan, batch, rows, sums)
  proved require if is_shared {
    every lane in 0..lanes { level < plan.heights[batch[lane]] }
  } else {
    level > 0
  }

  claim never panics
  claim is_stored(packing, tile, height, level, plan, batch, rows, sums)
  claim spares_others(rows, old rows, plan, batch)

  results = combined(packing, tile, height, level, edit sums)
  scatter(results, level, plan, batch, edit rows, is_shared)
}

// Unless the level is shared, a shorter basket has no row there, so its first is overwritten until
// its turn.
inline fn scatter(
  results: Block,
  level: Level,
  plan: Plan,
  batch: BasketBatch,
  edit rows: [Row],
  is_shared: Bool,
) {
  proved require is_batch(plan, batch), rows.size == row_room
  proved require if is_shared {
    every lane in 0..lanes { level < plan.heights[batch[lane]] }
  }

  claim never panics
  claim is_scattered(rows, old rows, results, level, plan, batch, lanes)
  claim spares_others(rows, old rows, plan, batch)

  for lane in 0..lanes {
    own_level = if is_shared { level } else { level * Int(level < plan.heights[batch[lane]]) }
    rows[own_level + plan.first_rows[batch[lane]]] = results[lane]
  }
}

// Moves each quantity in a block up to the previous key if they match, and returns the block with a
// row for each basket.
inline fn combined<n>(
  packing: Packing,
  tile: [Row; n],
  height: ProofOnly<Int>,
  level: Level,
  edit sums: Sums,
) -> Block {
  proved require level < height <= n / lanes,
    sums.are_right(packing, tile, height, lanes * level + lanes)
  claim never panics
  claim sums.are_right(packing, tile, height, lanes * level) and sums.remember(old sums, packing)
  claim every lane in 0..lanes {
    has_overflowed(packing, sums.changes[lane])
      or is_row_left(packing, result[lane], lines_in(packing, tile, height, lane), level)
  }

  var results = [[0; lanes]; lanes]
  for row in reverse 0..lanes {
    invariant every done in row..lanes {
      sums.leave(results[done], packing, tile, height, lanes * level + done)
    }

    results[row] = combined_row(packing, tile, height, level * lanes + row, edit sums)
  }

  block.transposed(results)
}

inline fn combined_row<n>(
  packing: Packing,
  tile: [Row; n],
  height: ProofOnly<Int>,
  at: Size,
  edit sums: Sums,
) -> Row {
  proved require at < lanes * height <= n, sums.are_right(packing, tile, height, at + 1)
  claim never panics
  claim sums.are_right(packing, tile, height, at) and sums.remember(old sums, packing)
  claim sums.leave(result, packing, tile, height, at)

  own = tile[at]
  previous = if at > 0 { tile[at - 1] } else { unlike(own) }
  left = pass_up(packing, own, previous, edit sums)
  prove every lane in 0..lanes {
    lines = lines_in(packing, tile, height, lane)
    has_overflowed(packing, sums.changes[lane])
      or (is_carry(sums.carry[lane], lines, at)
        and repeats.is_left(packing.line_of(left[lane]), lines, at))
  } by {
    flipping_changes_the_product(packing, own[lane])
    unfold repeats.passed_up(lines_in(packing, tile, height, lane), at)
  }

  left
}

inline fn pass_up(packing: Packing, own: Row, previous: Row, edit sums: Sums) -> Row {
  claim every lane in 0..lanes {
    is_passed_up(packing, own, previous, old sums, result, sums, lane)
  }

  var left = [0; lanes]
  for lane in 0..lanes {
    proof stepping(packing, own[lane], previous[lane], sums.carry[lane])
    sum = own[lane] +% sums.carry[lane]
    proof overflows_add_up(packing, sums.changes[lane], sum ^ own[lane])
    sums.changes[lane] |= sum ^ own[lane]
    bare = packing.without_quantity(own[lane])
    left[lane] = if bare == packing.without_quantity(previous[lane]) { bare } else { sum }
    sums.carry[lane] = sum -% left[lane]
  }

  left
}

// A row that matches this one in no lane.
inline fn unlike(row: Row) -> Row {
  claim every lane in 0..lanes { result[lane] == ~row[lane] }

  var flipped = [0; lanes]
  for lane in 0..lanes { flipped[lane] = ~row[lane] }
  flipped
}

// A sum that doesn't fit carries into the price.
inline fn note_overflows(
  packing: Packing,
  changes: Row,
  batch: BasketBatch,
  edit overflowed: List<Basket>,
) {
  claim every basket in old overflowed { overflowed.has(basket) }
  claim every basket in overflowed { batch.has(basket) or (old overflowed).has(basket) }
  claim every lane in 0..lanes {
    overflowed.has(batch[lane]) or not has_overflowed(packing, changes[lane])
  }

  var flagged = lanes_where(lane => (changes[lane] & ~packing.quantity_mask()) != 0)
  while flagged != 0 {
    invariant every lane in 0..lanes {
      has_lane(flagged, lane)
        or overflowed.has(batch[lane])
        or not has_overflowed(packing, changes[lane])
    }

    overflowed.push(batch[flagged.trailing_zeros()])
    flagged &= flagged - 1
  }
}
