// A column is loaded with a basket and padding, sorted, combined, and stored in that basket's rows.
part of columns

// A basket's keys, and then padding.
spec fn padded(packing: Packing, keys: [Int], plan: Plan, basket: Basket, at: Int) -> Int {
  if at < plan.size_of(basket) {
    keys.get(plan.starts[basket] + at) else 0
  } else {
    packing.padding()
  }
}

spec fn padded_run(
  packing: Packing,
  keys: [Int],
  plan: Plan,
  basket: Basket,
  from: Int,
  to: Int,
) -> List<Int> {
  opaque

  require from <= to
  claim result.size == to - from
  claim every at in 0..to - from { result[at] == padded(packing, keys, plan, basket, from + at) }

  range_list(from, to).map(at => padded(packing, keys, plan, basket, at))
}

// Whether a column's first `count` levels are each sorted, and have a basket's keys between them.
spec fn holds(
  own: [Int],
  count: Int,
  packing: Packing,
  keys: [Int],
  plan: Plan,
  basket: Basket,
) -> Bool {
  levels.are_sorted(own, count)
    and is_permutation(
      own[..lanes * count],
      padded_run(packing, keys, plan, basket, 0, lanes * count),
    )
}

spec fn is_loaded(
  tile: [Row],
  count: Int,
  packing: Packing,
  keys: [Int],
  plan: Plan,
  batch: BasketBatch,
) -> Bool {
  opaque

  claim count != 0 or result
  claim if result {
    every lane in 0..lanes { levels.are_sorted(column(tile, lane), count) }
  }

  every lane in 0..lanes {
    holds(column(tile, lane), count, packing, keys, plan, batch[lane])
  }
}

proof fn loading(
  after: [Int],
  before: [Int],
  level: Int,
  packing: Packing,
  keys: [Int],
  plan: Plan,
  basket: Basket,
) {
  spec new = levels.level_of(after, level)

  require holds(before, level, packing, keys, plan, basket)
  require lanes * level + lanes <= after.size, after[..lanes * level] == before[..lanes * level]
  require is_ascending(new)
  require is_permutation(
    new,
    padded_run(packing, keys, plan, basket, lanes * level, lanes * level + lanes),
  )

  claim holds(after, level + 1, packing, keys, plan, basket)

  (from, to) = (lanes * level, lanes * level + lanes)
  prove after[..to] == before[..from] + new
}

spec fn is_shuffled(after: [Row], before: [Row], count: Int) -> Bool {
  after.size == before.size and every lane in 0..lanes {
    levels.are_sorted(column(after, lane), count)
      and is_permutation(
        column(after, lane)[..lanes * count],
        column(before, lane)[..lanes * count],
      )
  }
}

proof fn shuffling(
  after: [Row],
  before: [Row],
  count: Int,
  packing: Packing,
  keys: [Int],
  plan: Plan,
  batch: BasketBatch,
) {
  require is_loaded(before, count, packing, keys, plan, batch), is_shuffled(after, before, count)
  claim is_loaded(after, count, packing, keys, plan, batch)
}

spec fn is_merged(tile: [Row], count: Int) -> Bool {
  0 <= lanes * count <= tile.size
    and every lane in 0..lanes { is_ascending(column(tile, lane)[..lanes * count]) }
}

// The lines in one column's first `count` levels.
spec fn lines_in(packing: Packing, tile: [Row], count: Int, lane: Int) -> List<Line> {
  opaque

  require 0 <= lane < lanes, 0 <= lanes * count <= tile.size
  claim result.size == lanes * count
  claim every at in 0..lanes * count { result[at] == packing.line_of(tile[at][lane]) }

  packing.lines_of(column(tile, lane)[..lanes * count])
}

spec fn has_overflowed(packing: Packing, changes: Int) -> Bool {
  opaque

  (changes & ~packing.quantity_mask()) != 0
}

proof fn overflows_add_up(packing: Packing, a: Int, b: Int) {
  require order.is_key(a), order.is_key(b)
  claim has_overflowed(packing, a | b) == (has_overflowed(packing, a) or has_overflowed(packing, b))
}

proof fn flipping_changes_the_product(packing: Packing, key: Int) {
  require order.is_key(key)
  claim packing.line_of(~key).product != packing.line_of(key).product

  unfold packing.line_of(key)
}

spec fn Sums.are_right(self, packing: Packing, tile: [Row], count: Int, at: Int) -> Bool {
  0 <= lanes * count <= tile.size and every lane in 0..lanes {
    has_overflowed(packing, @changes[lane])
      or is_carry(@carry[lane], lines_in(packing, tile, count, lane), at)
  }
}

spec fn Sums.leave(self, left: Row, packing: Packing, tile: [Row], count: Int, at: Int) -> Bool {
  0 <= lanes * count <= tile.size and every lane in 0..lanes {
    has_overflowed(packing, @changes[lane])
      or repeats.is_left(packing.line_of(left[lane]), lines_in(packing, tile, count, lane), at)
  }
}

spec fn Sums.remember(self, before: Sums, packing: Packing) -> Bool {
  every lane in 0..lanes {
    has_overflowed(packing, @changes[lane]) or not has_overflowed(packing, before.changes[lane])
  }
}

spec fn is_carry(carry: Int, lines: [Line], at: Int) -> Bool {
  carry == repeats.passed_up(lines, at) and -quantity_limit <= carry < quantity_limit
}

// What `pass_up` does in one lane, unless it overflows.
spec fn is_step(own: Line, previous: Line, carry_in: Int, left: Line, carry_out: Int) -> Bool {
  sum = own.quantity + carry_in
  sort_key(left) == sort_key(own)
    and carry_out == (if sort_key(previous) == sort_key(own) { sum } else { 0 })
    and left.quantity == sum - carry_out
    and -quantity_limit <= carry_out < quantity_limit
}

spec fn is_passed_up(
  packing: Packing,
  own: Row,
  previous: Row,
  before: Sums,
  left: Row,
  after: Sums,
  lane: Int,
) -> Bool {
  require 0 <= lane < lanes

  if has_overflowed(packing, after.changes[lane]) { return true }
  if has_overflowed(packing, before.changes[lane]) { return false }
  not (-quantity_limit <= before.carry[lane] < quantity_limit)
    or is_step(
      packing.line_of(own[lane]),
      packing.line_of(previous[lane]),
      before.carry[lane],
      packing.line_of(left[lane]),
      after.carry[lane],
    )
}

proof fn stepping(packing: Packing, own: Int, previous: Int, carry: Int) {
  require order.is_key(own), order.is_key(previous), order.is_key(carry)

  spec sum = own +% carry
  spec bare = packing.without_quantity(own)
  spec left = if bare == packing.without_quantity(previous) { bare } else { sum }

  claim if -quantity_limit <= carry < quantity_limit and not has_overflowed(packing, sum ^ own) {
    is_step(
      packing.line_of(own),
      packing.line_of(previous),
      carry,
      packing.line_of(left),
      sum -% left,
    )
  }

  if -quantity_limit <= carry < quantity_limit and not has_overflowed(packing, sum ^ own) {
    a_total_that_outgrows_its_key_is_noticed(packing, own, i32(carry))
    keys_order_and_match_by_product_and_price(packing, own, previous)
    keys_order_and_match_by_product_and_price(packing, own, sum)
    a_quantity_comes_off_exactly(packing, sum)
  }
}

// Where several lanes have one basket, the last of them writes over the others.
spec fn is_last(batch: BasketBatch, lane: Int) -> Bool {
  0 <= lane < lanes and every later in lane + 1..lanes { batch[later] != batch[lane] }
}

spec fn is_batch(plan: Plan, batch: BasketBatch) -> Bool {
  plan.has_own_rows()
    and every lane in 0..lanes { batch[lane] < plan.count and plan.heights[batch[lane]] > 0 }
}

spec fn spares_others(after: [Row], before: [Row], plan: Plan, batch: BasketBatch) -> Bool {
  after.size == row_room and before.size == row_room and every basket in 0..plan.count {
    batch.has(u16(basket))
      or every row in Int(plan.first_rows[basket])..Int(plan.first_rows[basket + 1]) {
        after[row] == before[row]
      }
  }
}

// Whether the first `done` lanes' results are in their rows, and the later levels are as they were.
spec fn is_scattered(
  after: [Row],
  before: [Row],
  results: Block,
  level: Level,
  plan: Plan,
  batch: BasketBatch,
  done: Int,
) -> Bool {
  after.size == row_room and before.size == row_room and every lane in 0..lanes {
    (row, end) = (plan.first_rows[batch[lane]] + level, Int(plan.first_rows[batch[lane] + 1]))
    (lane >= done or row >= end or not is_last(batch, lane) or after[row] == results[lane])
      and every later in row + 1..end { after[later] == before[later] }
  }
}

spec fn is_row_left(packing: Packing, row: Row, lines: [Line], level: Int) -> Bool {
  opaque

  every at in 0..lanes {
    repeats.is_left(packing.line_of(row[at]), lines, lanes * level + at)
  }
}

// Whether the levels from `from` on have been combined and stored.
spec fn is_stored(
  packing: Packing,
  tile: [Row],
  count: Int,
  from: Int,
  plan: Plan,
  batch: BasketBatch,
  rows: [Row],
  sums: Sums,
) -> Bool {
  rows.size == row_room
    and 0 <= from <= count <= max_tall_height
    and lanes * count <= tile.size
    and every lane in 0..lanes {
      lines = lines_in(packing, tile, count, lane)
      has_overflowed(packing, sums.changes[lane])
        or (is_carry(sums.carry[lane], lines, lanes * from)
          and (not is_last(batch, lane)
            or every level in from..min(count, Int(plan.heights[batch[lane]])) {
              is_row_left(packing, rows[plan.first_rows[batch[lane]] + level], lines, level)
            }))
    }
}

// A basket's own keys may match the padding, and be sorted after some of it.
proof fn padding_is_spare(packing: Packing, sorted: [Int], own: [Int], padding: [Int]) {
  require own.size > 0, every key in padding { key == packing.padding() }
  require is_ascending(sorted), is_permutation(sorted, own + padding)
  claim repeats.is_spare(packing.lines_of(sorted), own.size)
  claim has_same_totals(packing.lines_of(sorted), packing.lines_of(own))

  sorted_keys_are_sorted_lines(packing, sorted, own + padding)
  padding_is_last(packing)
  if not sorted[..own.size].has(packing.padding()) {
    prove sorted[own.size..].count(key => key == packing.padding()) == padding.size
    prove every key in sorted[own.size..] { key == packing.padding() }
  }
}

proof fn finishing(
  packing: Packing,
  keys: [Int],
  plan: Plan,
  basket: Basket,
  rows: [Row],
  sorted: [Int],
) {
  require keys.size == key_room, rows.size == row_room, plan.has_own_rows(), basket < plan.count
  require 0 < lanes * plan.heights[basket] <= sorted.size <= lanes * max_tall_height,
    is_ascending(sorted)
  require is_permutation(sorted, padded_run(packing, keys, plan, basket, 0, sorted.size))
  require every level in 0..Int(plan.heights[basket]) {
    is_row_left(packing, rows[plan.first_rows[basket] + level], packing.lines_of(sorted), level)
  }

  claim is_finished(packing, keys, plan, rows, basket)

  lines = packing.lines_of(sorted)
  own = plan.part_of(keys, basket)
  padding = padded_run(packing, keys, plan, basket, own.size, sorted.size)
  prove padded_run(packing, keys, plan, basket, 0, sorted.size) == own + padding
  padding_is_spare(packing, sorted, own, padding)
  sorted_keys_are_sorted_lines(packing, sorted, own + padding)

  left = packing.lines_of(block.keys_of(plan.rows_of(rows, basket)))

  repeats.passing_up_finishes(left, lines)
  model.totals_decide_the_normal_form(lines, packing.lines_of(own))
}

// What `sort` has written so far.
type Progress { rows: List<Row>, overflowed: List<Basket> }

spec fn Progress.has_done(self, packing: Packing, keys: [Int], plan: Plan, basket: Int) -> Bool {
  0 <= basket < plan.count
    and (@overflowed.has(u16(basket)) or is_finished(packing, keys, plan, @rows, basket))
}

// Whether these baskets have been dealt with since `before`, and no other has been undone.
spec fn Progress.adds(
  self,
  baskets: [Basket],
  before: Progress,
  packing: Packing,
  keys: [Int],
  plan: Plan,
) -> Bool {
  opaque

  extends(@overflowed, before.overflowed, plan.count) and every basket in 0..plan.count {
    @has_done(packing, keys, plan, basket)
      or not (baskets.has(u16(basket)) or before.has_done(packing, keys, plan, basket))
  }
}

proof fn finishing_a_batch(
  now: Progress,
  before: Progress,
  packing: Packing,
  keys: [Int],
  plan: Plan,
  batch: BasketBatch,
  tile: [Row],
  count: Int,
  sums: Sums,
) {
  require keys.size == key_room, is_batch(plan, batch)
  require every lane in 0..lanes { plan.heights[batch[lane]] <= count }
  require is_loaded(tile, count, packing, keys, plan, batch), is_merged(tile, count)
  require is_stored(packing, tile, count, 0, plan, batch, now.rows, sums)
  require spares_others(now.rows, before.rows, plan, batch)
  require extends(now.overflowed, before.overflowed, plan.count)
  require every lane in 0..lanes {
    now.overflowed.has(batch[lane]) or not has_overflowed(packing, sums.changes[lane])
  }

  claim now.adds(batch, before, packing, keys, plan)

  prove every basket in 0..plan.count {
    now.has_done(packing, keys, plan, basket) or not batch.has(u16(basket))
  } by {
    if batch.find_last_where(one => one == basket) is some(lane) {
      sorted = column(tile, lane)[..lanes * count]

      finishing(packing, keys, plan, batch[lane], now.rows, sorted)
    }
  }
}
