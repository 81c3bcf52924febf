// A basket's rows keep a key for each of its finished lines, so closing the gaps places them all.
part of narrow

// The lines that these rows' keys stand for, apart from those with no quantity.
spec fn kept_in(packing: Packing, rows: [Row]) -> List<Line> {
  opaque

  claim rows.size > 0 or result.is_empty()

  without_gaps(packing.lines_of(block.keys_of(rows)))
}

proof fn keeping_in_parts(packing: Packing, rows: [Row], from: Int, to: Int) {
  require 0 <= from <= to <= rows.size
  claim kept_in(packing, rows[..to])
    == kept_in(packing, rows[..from]) + kept_in(packing, rows[from..to])

  prove packing.lines_of(block.keys_of(rows[..to]))
    == packing.lines_of(block.keys_of(rows[..from]))
      + packing.lines_of(block.keys_of(rows[from..to]))
}

proof fn having_a_quantity(packing: Packing, key: Int) {
  claim packing.has_quantity(key) == (packing.line_of(key).quantity != 0)
}

proof fn compressing(packed: [Line], row: [Line], kept: u8, count: Int) {
  require packed.size == lanes, row.size == lanes, 0 <= count <= lanes
  require every lane in 0..lanes { has_lane(kept, lane) == (row[lane].quantity != 0) }
  require every lane in 0..lanes { packed[lane] == row[members[kept][lane]] }
  decreases count
  claim packed[..lane_sets.rank(kept, count)] == without_gaps(row[..count])

  if count > 0 {
    compressing(packed, row, kept, count - 1)
    lane_sets.members_are_right(kept)
  }
}

proof fn holding_places(packing: Packing, rows: [Row], size: Int) {
  require 0 <= size <= lanes * rows.size, are_placeholders(packing, rows, size, rows.size)
  claim kept_in(packing, rows).size == size

  lines = packing.lines_of(block.keys_of(rows))
  having_a_quantity(packing, packing.no_quantity() + 1)
  prove not packing.has_quantity(packing.no_quantity())
    and packing.has_quantity(packing.no_quantity() + 1)
  prove without_gaps(lines[..size]) == lines[..size] and without_gaps(lines[size..]) == []
}

spec fn are_placeholders(packing: Packing, rows: [Row], size: Int, count: Int) -> Bool {
  count <= rows.size and every level in 0..count {
    every lane in 0..lanes {
      rows[level][lane] == packing.no_quantity() + Int(level * lanes + lane < size)
    }
  }
}

// Whether the plan cuts these lines into these baskets.
spec fn is_plan_for(plan: Plan, lines: [Line], baskets: [List<Line>]) -> Bool {
  has_sizes(plan, baskets)
    and plan.starts[0] == 0
    and plan.starts[plan.count] == lines.size
    and every basket in 0..plan.count { plan.part_of(lines, basket) == baskets[basket] }
}

spec fn has_sizes(plan: Plan, baskets: [List<Line>]) -> Bool {
  plan.has_own_rows()
    and baskets.size == plan.count
    and every basket in 0..plan.count { plan.size_of(basket) == baskets[basket].size }
}

spec fn is_packed(staged: Staged, plan: Plan, basket: Int) -> Bool {
  0 <= basket < min(plan.count, staged.baskets.size)
    and staged.packing.lines_of(plan.part_of(staged.keys, basket)) == staged.baskets[basket]
}

// Whether the odd baskets from `first` on are still as they were scanned, and begin at `start`.
spec fn awaits_sorting(staged: Staged, first: Int, start: Int) -> Bool {
  (lines, starts) = (staged.whole_lines, staged.odd_starts)
  0 <= first <= starts.size
    and starts.size == staged.odd_baskets.size
    and are_bounds(starts, lines.size)
    and start == model.bound(starts, lines.size, first)
    and every at in 0..starts.size {
      staged.baskets.get(staged.odd_baskets[at]) is some(basket)
        and basket_at(lines, starts, at) == if at < first { normal_form(basket) } else { basket }
    }
}

// Whether a basket's rows have its finished lines.
spec fn is_in_rows(staged: Staged, plan: Plan, rows: [Row], basket: Int) -> Bool {
  0 <= basket < min(plan.count, staged.baskets.size)
    and kept_in(staged.packing, plan.rows_of(rows, basket)) == normal_form(staged.baskets[basket])
}

// Whether they at least have as many keys as that.
spec fn has_places(staged: Staged, plan: Plan, rows: [Row], basket: Int) -> Bool {
  0 <= basket < min(plan.count, staged.baskets.size)
    and kept_in(staged.packing, plan.rows_of(rows, basket)).size
      == normal_form(staged.baskets[basket]).size
}

spec fn are_odd_or_in_rows(staged: Staged, plan: Plan, rows: [Row]) -> Bool {
  every basket in 0..plan.count {
    staged.odd_baskets.has(u16(basket)) or is_in_rows(staged, plan, rows, basket)
  }
}

spec fn are_rows_ready(staged: Staged, plan: Plan, rows: [Row]) -> Bool {
  rows.size == columns.row_room
    and has_sizes(plan, staged.baskets)
    and are_odd_or_in_rows(staged, plan, rows)
    and every basket in staged.odd_baskets { has_places(staged, plan, rows, basket) }
}

proof fn joining_rows(staged: Staged, plan: Plan, rows: [Row], count: Int) {
  require are_rows_ready(staged, plan, rows), 0 <= count <= plan.count
  decreases count

  spec kept = kept_in(staged.packing, rows[..plan.first_rows[count]])

  claim kept.size == new_offset(staged.baskets, count) and kept.size <= plan.starts[count]
  claim every at in 0..kept.size {
    staged.is_odd_line(at, staged.odd_baskets.size) or joined(staged.baskets).get(at) == kept[at]
  }

  if count > 0 {
    joining_rows(staged, plan, rows, count - 1)
    keeping_in_parts(staged.packing, rows, plan.first_rows[count - 1], plan.first_rows[count])
    model.joined_basket(staged.baskets, count - 1)
    prove has_places(staged, plan, rows, count - 1)
  }
}
