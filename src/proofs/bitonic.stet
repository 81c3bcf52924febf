// Read down the columns, each step on the rows is one of the plain steps in zigzags.stet.
part of bitonic

spec fn is_height(count: Int) -> Bool { is_power(count) and lanes <= count <= max_padded_height }

// The keys in the order that they're sorted in.
spec fn down_columns(rows: [Row]) -> List<Int> {
  opaque

  claim result.size == lanes * rows.size

  column(rows, 0)
    + column(rows, 1)
    + column(rows, 2)
    + column(rows, 3)
    + column(rows, 4)
    + column(rows, 5)
    + column(rows, 6)
    + column(rows, 7)
}

spec fn position(count: Int, row: Int, lane: Int) -> Int { lane * count + row }

proof fn locating(rows: [Row], row: Int, lane: Int) {
  require 0 <= row < rows.size, 0 <= lane < lanes
  claim 0 <= position(rows.size, row, lane) < lanes * rows.size
    and down_columns(rows)[position(rows.size, row, lane)] == rows[row][lane]
}

proof fn dividing(count: Int, at: Int) {
  require is_height(count), 0 <= at < lanes * count
  claim 0 <= at % count < count
    and 0 <= at / count < lanes
    and at == position(count, at % count, at / count)
}

// Three bits in the middle of a number can be flipped apart from the rest.
proof fn flipping_fields(unit: u16, a: u16, b: u16, i: u8, j: u8) {
  require is_power(unit),
    unit <= max_padded_height,
    i < 8,
    j < 8,
    a < zigzags.max_keys,
    b < zigzags.max_keys
  require (a & (7 * unit)) == 0, (b & (7 * unit)) == 0
  claim ((a + unit * i) ^ (b + unit * j)) == (a ^ b) + unit * (i ^ j)

  shift = Int(unit).trailing_zeros()
  prove unit == 1 << shift and shift < 12 by bits
}

proof fn comparing_positions(count: Int, row: Int, lane: Int, other_row: Int, other_lane: Int) {
  require is_height(count),
    0 <= row < count,
    0 <= other_row < count,
    0 <= lane < lanes,
    0 <= other_lane < lanes

  spec a = position(count, row, lane)
  spec b = position(count, other_row, other_lane)

  claim (a ^ b) == position(count, row ^ other_row, lane ^ other_lane)
  claim (a < b) == (lane < other_lane or (lane == other_lane and row < other_row))
  claim ((a ^ b) < count) == (lane == other_lane)

  zigzags.partner_is_inside(count, row, other_row)
  flipping_fields(u16(count), u16(row), u16(other_row), u8(lane), u8(other_lane))
}

proof fn stepping_rows(rows: [Row], row_mask: Int, lane_mask: Int) {
  require is_height(rows.size), 0 <= row_mask < rows.size, 0 <= lane_mask < lanes

  spec after = down_columns(stepped_rows(rows, row_mask, lane_mask))
  spec mask = position(rows.size, row_mask, lane_mask)

  claim after == zigzags.stepped(down_columns(rows), mask)
    and is_permutation(after, down_columns(rows))

  prove every at in 0..after.size {
    after[at] == zigzags.stepped(down_columns(rows), mask)[at]
  } by {
    stepping_one(rows, row_mask, lane_mask, at % rows.size, at / rows.size)
  }

  zigzags.stepping_loses_nothing(down_columns(rows), mask)
}

proof fn stepping_one(rows: [Row], row_mask: Int, lane_mask: Int, row: Int, lane: Int) {
  require is_height(rows.size), is_power(lanes * rows.size)
  require 0 <= row_mask < rows.size, 0 <= lane_mask < lanes, 0 <= row < rows.size, 0 <= lane < lanes

  spec after = stepped_rows(rows, row_mask, lane_mask)
  spec mask = position(rows.size, row_mask, lane_mask)
  spec at = position(rows.size, row, lane)

  claim down_columns(after).get(at) == zigzags.stepped(down_columns(rows), mask).get(at)

  locating(after, row, lane)
  locating(rows, row ^ row_mask, lane ^ lane_mask)
  comparing_positions(rows.size, row, lane, row_mask, lane_mask)
  comparing_positions(rows.size, row, lane, row ^ row_mask, lane ^ lane_mask)
  zigzags.stepping(down_columns(rows), mask, at)
}

// Whether each run of this many keys is sorted.
spec fn has_runs(rows: [Row], size: Int) -> Bool {
  zigzags.are_ordered(down_columns(rows), size, 1)
}

// The same for runs that are no longer than a column, among some of the rows.
spec fn has_short_runs(rows: [Row], size: Int, from: Int, to: Int) -> Bool {
  0 <= from and to <= rows.size <= max_padded_height and every j in from..to {
    every i in from..j { (i ^ j) >= size or is_above(rows[i], rows[j]) }
  }
}

spec fn is_above(a: Row, b: Row) -> Bool {
  opaque

  every lane in 0..lanes { a[lane] <= b[lane] }
}

proof fn short_runs_are_runs(rows: [Row], size: Int) {
  require is_height(rows.size), size <= rows.size, has_short_runs(rows, size, 0, rows.size)
  claim has_runs(rows, size)

  (keys, count) = (down_columns(rows), rows.size)
  prove every j in 0..keys.size {
    every i in 0..j { (i ^ j) >= size or keys[i] <= keys[j] }
  } by {
    dividing(count, i)
    dividing(count, j)
    locating(rows, i % count, i / count)
    comparing_positions(count, i % count, i / count, j % count, j / count)
    prove ((i % count) ^ (j % count)) < size
  }
}

proof fn runs_are_columns(rows: [Row]) {
  require is_height(rows.size), has_runs(rows, rows.size)
  claim every j in 0..rows.size {
    every i in 0..j { is_above(rows[i], rows[j]) }
  } by {
    prove every lane in 0..lanes { rows[i][lane] <= rows[j][lane] } by {
      locating(rows, i, lane)
      comparing_positions(rows.size, i, lane, j, lane)
      zigzags.no_inversion(
        down_columns(rows),
        rows.size,
        1,
        position(rows.size, i, lane),
        position(rows.size, j, lane),
      )
    }
  }
}

proof fn one_run_is_sorted(rows: [Row]) {
  require is_height(rows.size), has_runs(rows, lanes * rows.size)
  claim is_ascending(down_columns(rows))
}

spec fn has_same_keys(after: [Row], before: [Row]) -> Bool {
  after.size == before.size and is_permutation(down_columns(after), down_columns(before))
}

proof fn shuffling_columns(after: [Row], before: [Row]) {
  require every lane in 0..lanes { is_permutation(column(after, lane), column(before, lane)) }
  claim is_permutation(down_columns(after), down_columns(before))

  prove every key in down_columns(after) + down_columns(before) {
    down_columns(after).count_of(key) == down_columns(before).count_of(key)
  } by {
    prove every lane in 0..lanes {
      column(after, lane).count_of(key) == column(before, lane).count_of(key)
    } by {
      permutation_count_of(column(after, lane), column(before, lane), key)
    }

    unfold down_columns(after)
    unfold down_columns(before)
  }
}

proof fn cutting_rows(rows: [Row], at: Int) {
  require 0 <= at <= rows.size
  claim is_permutation(down_columns(rows), down_columns(rows[..at]) + down_columns(rows[at..]))

  prove every lane in 0..lanes {
    column(rows, lane) == column(rows[..at], lane) + column(rows[at..], lane)
  }

  unfold down_columns(rows)
  unfold down_columns(rows[..at])
  unfold down_columns(rows[at..])
}

proof fn shuffling_part(after: [Row], before: [Row], from: Int, to: Int) {
  require 0 <= from <= to <= before.size, after.size == before.size
  require after[..from] == before[..from], after[to..] == before[to..]
  require has_same_keys(after[from..to], before[from..to])
  claim has_same_keys(after, before)

  cutting_rows(after, to)
  cutting_rows(after[..to], from)
  cutting_rows(before, to)
  cutting_rows(before[..to], from)
}

proof fn rows_have_the_columns_keys(rows: [Row]) {
  claim is_permutation(down_columns(rows), block.keys_of(rows))

  if rows.last() is some(last) {
    rest = rows[..rows.size - 1]
    rows_have_the_columns_keys(rest)
    cutting_rows(rows, rest.size)
    prove down_columns(rows[rest.size..]) == last[..]
    prove block.keys_of(rows) == block.keys_of(rest) + last[..]
  }
}

// Whether a merge of `start` into runs of `group` keys has got down to blocks of `size`.
spec fn is_merging(rows: [Row], start: [Row], group: Int, size: Int) -> Bool {
  has_same_keys(rows, start) and zigzags.is_split(down_columns(rows), group, size)
}

proof fn halving(rows: [Row], start: [Row], group: Int, size: Int, row_mask: Int, lane_mask: Int) {
  spec distance = position(rows.size, row_mask, lane_mask)

  require is_height(rows.size), 0 <= row_mask < rows.size, 0 <= lane_mask < lanes
  require is_power(group),
    is_power(distance),
    is_power(size),
    size <= 2 * distance <= group <= lanes * rows.size
  require is_merging(rows, start, group, size)

  claim is_merging(stepped_rows(rows, row_mask, lane_mask), start, group, min(size, distance))

  stepping_rows(rows, row_mask, lane_mask)
  zigzags.halving_splits(down_columns(rows), group, size, distance)
}

// What `mirror` makes of one row.
spec fn mirror_image(own: Row, other: Row, width: Int, is_top: Bool) -> Row {
  require 1 <= width <= lanes

  first = crossed(own, other, width - 1, is_top)
  second = if width >= 8 { crossed(first, first, 2, false) } else { first }
  if width >= 4 { crossed(second, second, 1, false) } else { second }
}

spec fn is_mirrored(after: [Row], before: [Row], width: Int, done: Int) -> Bool {
  1 <= width <= lanes and after.size == before.size and every at in 0..after.size {
    after[at]
      == if done <= at < after.size - done {
        before[at]
      } else {
        mirror_image(before[at], before[after.size - 1 - at], width, at < after.size / 2)
      }
  }
}

proof fn mirroring(after: [Row], before: [Row], width: Int) {
  spec count = before.size
  spec group = width * count

  require is_height(count), width is 1 | 2 | 4 | 8
  require is_mirrored(after, before, width, count / 2), has_runs(before, group / 2)

  claim is_merging(after, before, group, min(count, group / 2))

  prove is_power(2 * count)
    and is_power(4 * count)
    and is_power(8 * count)
    and count % 2 == 0 by bits
  prove every at in 0..count { (at ^ (count - 1)) == count - 1 - at }
  first = stepped_rows(before, count - 1, width - 1)
  stepping_rows(before, count - 1, width - 1)
  zigzags.mirroring_splits(down_columns(before), group / 2)
  if width == 8 {
    halving(first, before, group, 4 * count, 0, 2)
    halving(stepped_rows(first, 0, 2), before, group, 2 * count, 0, 1)
    prove after == stepped_rows(stepped_rows(first, 0, 2), 0, 1)
  } else if width == 4 {
    halving(first, before, group, 2 * count, 0, 1)
  }
}

proof fn halving_thrice(rows: [Row], start: [Row], group: Int, size: Int, stride: Int) {
  require is_height(rows.size), is_power(group), is_power(stride), is_power(size)
  require stride <= size <= lanes * stride <= rows.size <= group <= lanes * rows.size
  require is_merging(rows, start, group, size)
  claim is_merging(halved_thrice(rows, stride), start, group, stride)

  first = stepped_rows(rows, 4 * stride, 0)
  halving(rows, start, group, size, 4 * stride, 0)
  halving(first, start, group, min(size, 4 * stride), 2 * stride, 0)
  halving(stepped_rows(first, 2 * stride, 0), start, group, min(size, 2 * stride), stride, 0)
}

// `halve_thrice` works on spans of eight rows that are a stride apart.
spec fn span_row(number: Int, stride: Int, at: Int) -> Int {
  opaque

  require 0 <= number < max_padded_height, is_power(stride)

  (number & ~(stride - 1)) * lanes + (number & (stride - 1)) + at * stride
}

spec fn span_of(row: Int, stride: Int) -> Int {
  opaque

  require 0 <= row < max_padded_height, is_power(stride)

  ((row / lanes) & ~(stride - 1)) + (row & (stride - 1))
}

spec fn has_spans(count: Int, stride: Int) -> Bool {
  is_height(count) and is_power(stride) and lanes * stride <= count
}

proof fn spans_have_rows(count: Int, stride: Int, number: Int, at: Int) {
  require has_spans(count, stride), 0 <= number < count / lanes, 0 <= at < lanes

  spec row = span_row(number, stride, at)

  claim 0 <= row < count
    and span_of(row, stride) == number
    and row == span_row(number, stride, 0) + at * stride

  prove 0 <= row < count by bits
  prove span_of(row, stride) == number by bits
}

proof fn rows_have_spans(count: Int, stride: Int, row: Int) {
  require has_spans(count, stride), 0 <= row < count

  spec number = span_of(row, stride)

  claim 0 <= number < count / lanes and any at in 0..lanes { span_row(number, stride, at) == row }
}

spec fn is_span(span: [Row], rows: [Row], number: Int, stride: Int) -> Bool {
  has_spans(rows.size, stride)
    and 0 <= number < rows.size / lanes
    and span.size == lanes
    and every at in 0..lanes { rows.get(span_row(number, stride, at)) == span[at] }
}

proof fn partners_share_a_span(stride: Int, number: Int, at: Int, distance: Int) {
  require is_power(stride),
    stride <= max_padded_height / lanes,
    0 <= number < max_padded_height / lanes
  require 0 <= at < lanes, 0 <= distance < lanes

  spec row = span_row(number, stride, at)
  spec other = span_row(number, stride, at ^ distance)

  claim 0 <= row < max_padded_height
    and (row ^ (distance * stride)) == other
    and (row < other) == (at < (at ^ distance))

  first = (number & ~(stride - 1)) * lanes + (number & (stride - 1))
  flipping_fields(u16(stride), u16(first), 0, u8(at), u8(distance))
}

proof fn stepping_a_span(span: [Row], rows: [Row], number: Int, stride: Int, distance: Int) {
  require is_span(span, rows, number, stride), distance is 1 | 2 | 4
  claim is_span(
    stepped_rows(span, distance, 0),
    stepped_rows(rows, distance * stride, 0),
    number,
    stride,
  )

  prove every at in 0..lanes {
    stepped_rows(rows, distance * stride, 0).get(span_row(number, stride, at))
      == stepped_rows(span, distance, 0)[at]
  } by {
    partners_share_a_span(stride, number, at, distance)
  }
}

spec fn are_spans_done(rows: [Row], start: [Row], stride: Int, count: Int) -> Bool {
  has_spans(rows.size, stride) and start.size == rows.size and every row in 0..rows.size {
    rows[row]
      == if span_of(row, stride) < count { halved_thrice(start, stride)[row] } else { start[row] }
  }
}

proof fn finishing_a_span(
  after: [Row],
  before: [Row],
  start: [Row],
  span: [Row],
  stride: Int,
  number: Int,
  first: Int,
) {
  require are_spans_done(before, start, stride, number), 0 <= number < before.size / lanes
  require after.size == before.size, span.size == lanes, first == span_row(number, stride, 0)
  require every at in 0..lanes { before.get(first + at * stride) == span[at] }
  require every at in 0..lanes { after.get(first + at * stride) == halved_thrice(span, 1)[at] }
  require every row in 0..after.size {
    after[row] == before[row] or any at in 0..lanes { row == first + at * stride }
  }

  claim are_spans_done(after, start, stride, number + 1)

  prove every at in 0..lanes {
    row = span_row(number, stride, at)
    0 <= row < after.size and span_of(row, stride) == number and row == first + at * stride
  } by {
    spans_have_rows(after.size, stride, number, at)
  }

  (span_4, rows_4) = (stepped_rows(span, 4, 0), stepped_rows(start, 4 * stride, 0))
  stepping_a_span(span, start, number, stride, 4)
  stepping_a_span(
    stepped_rows(span_4, 2, 0),
    stepped_rows(rows_4, 2 * stride, 0),
    number,
    stride,
    1,
  )
  prove every row in 0..after.size {
    span_of(row, stride) != number or after[row] == halved_thrice(start, stride)[row]
  } by {
    rows_have_spans(after.size, stride, row)
  }

  prove every row in 0..after.size { span_of(row, stride) == number or after[row] == before[row] }
}

// Whether the runs have grown to `size` in the rows before `done`, and the rest are as they were.
spec fn has_grown(after: [Row], before: [Row], size: Int, done: Int) -> Bool {
  has_same_keys(after, before)
    and 0 <= done
    and has_short_runs(after, size, 0, done)
    and every at in done..after.size { after[at] == before[at] }
}

spec fn is_multiple(number: Int, size: Int) -> Bool {
  0 <= number <= max_padded_height and is_power(size) and (number & (size - 1)) == 0
}

// Where the last run of this size that has any of the first `used` rows ends.
spec fn run_end(used: Int, size: Int) -> Int { (used + size - 1) & ~(size - 1) }

spec fn is_padding(rows: [Row], from: Int) -> Bool {
  0 <= from and every at in from..rows.size { rows[at] == [padding; lanes] }
}

proof fn growing(after: [Row], before: [Row], start: [Row], size: Int, from: Int) {
  spec to = from + size

  require is_multiple(from, size), to <= before.size, has_grown(before, start, size, from)
  require after.size == before.size, after[..from] == before[..from], after[to..] == before[to..]
  require has_same_keys(after[from..to], before[from..to])
  require every j in 0..size {
    every i in 0..j { is_above(after[from..to][i], after[from..to][j]) }
  }

  claim has_grown(after, start, size, to)

  shuffling_part(after, before, from, to)
  prove every j in 0..to {
    every i in 0..j { (i ^ j) >= size or is_above(after[i], after[j]) }
  } by {
    prove j < from or from <= i by bits
  }
}

proof fn part_has_runs(rows: [Row], before: [Row], size: Int, from: Int) {
  require is_multiple(from, size),
    is_height(size),
    from + size <= rows.size,
    rows.size == before.size
  require has_short_runs(before, size / 2, 0, rows.size),
    every at in from..rows.size { rows[at] == before[at] }
  claim has_runs(rows[from..from + size], size / 2)

  own = rows[from..from + size]
  prove every j in 0..size {
    every i in 0..j { (i ^ j) >= size / 2 or is_above(own[i], own[j]) }
  }

  short_runs_are_runs(own, size / 2)
}

// A run whose second half is all padding needs no merge.
proof fn skipping_padding(after: [Row], before: [Row], size: Int, half: Int, done: Int) {
  require is_multiple(done, size), 0 <= half < size, has_grown(after, before, size, done)
  require half == 0 or (2 * half == size and has_short_runs(before, half, 0, before.size))
  require is_padding(before, done + half)
  claim has_short_runs(after, size, 0, after.size)

  prove every j in 0..after.size {
    every i in 0..j { (i ^ j) >= size or is_above(after[i], after[j]) }
  } by {
    if done <= j < done + half { prove done <= i and (i ^ j) < half by bits }
  }
}

// The largest keys end up last, so the first ones are the basket's own.
proof fn padding_comes_last(sorted: [Int], keys: [Int], rest: [Int]) {
  require is_ascending(sorted), is_permutation(sorted, keys + rest)
  require every key in keys { key <= padding }
  require every key in rest { key == padding }
  decreases rest.size
  claim keys.size <= sorted.size and is_permutation(sorted[..keys.size], keys)

  if rest.size > 0 {
    prove rest[0] == padding and sorted.has(padding) and (keys + rest).has(sorted[sorted.size - 1])
    padding_comes_last(sorted[..sorted.size - 1], keys, rest[..rest.size - 1])
  }
}

// A product and price, as a sort key, and their total quantity.
spec data Group { item: Int, sum: Int }

spec fn groups_of(packing: Packing, keys: [Int], totals: [Int], count: Int) -> List<Group> {
  opaque

  require 0 <= count <= keys.size, count <= totals.size
  claim result.size == count
  claim every at in 0..count { result[at] == group_at(packing, keys, totals, at) }

  range_list(0, count).map(at => group_at(packing, keys, totals, at))
}

spec fn group_at(packing: Packing, keys: [Int], totals: [Int], at: Int) -> Group {
  require 0 <= at < keys.size, at < totals.size

  Group { item: sort_key(packing.line_of(keys[at])), sum: totals[at] - (totals.get(at - 1) else 0) }
}

spec fn total_in(groups: [Group], item: Int) -> Int {
  groups.sum(group => if group.item == item { group.sum } else { 0 })
}

spec fn sums_up(groups: [Group], lines: [Line]) -> Bool {
  opaque

  (every item: Int { total_in(groups, item) == model.total(lines, item) })
    and every j in 0..groups.size {
      every i in 0..j { groups[i].item < groups[j].item }
    }
}

spec fn with_line(groups: [Group], line: Line) -> List<Group> {
  if groups.last() is some(last) and last.item == sort_key(line) {
    return groups[..groups.size - 1] + [Group { ..last, sum: last.sum + line.quantity }]
  }

  groups + [Group { item: sort_key(line), sum: line.quantity }]
}

proof fn grouping(groups: [Group], lines: [Line], at: Int) {
  require 0 <= at < lines.size, sums_up(groups, lines[..at])
  require groups.is_empty() or groups[groups.size - 1].item <= sort_key(lines[at])
  claim sums_up(with_line(groups, lines[at]), lines[..at + 1])
}

proof fn baring(packing: Packing, key: Int, other: Int) {
  require order.is_key(key), order.is_key(other)

  spec bare = packing.without_quantity(key)
  spec item = sort_key(packing.line_of(key))

  claim sort_key(packing.line_of(bare)) == item and key - bare == packing.line_of(key).quantity
  claim packing.without_quantity(bare) == bare
  claim (bare == packing.without_quantity(other)) == (item == sort_key(packing.line_of(other)))

  a_quantity_comes_off_exactly(packing, key)
  keys_order_and_match_by_product_and_price(packing, key, other)
}

// Whether a tally has taken in the first `done` lines.
spec fn Tally.has(
  self,
  packing: Packing,
  keys: [Int],
  totals: [Int],
  lines: [Line],
  done: Int,
) -> Bool {
  if not (0 <= done <= lines.size and lines.size == keys.size == totals.size) { return false }
  (every at in 0..totals.size { -(done << 31) <= totals[at] <= done << 31 })
    and @previous == packing.without_quantity(@previous)
    and lines.size > 0
    and sort_key(packing.line_of(@previous)) == sort_key(lines[max(done - 1, 0)])
    and if done == 0 {
      @last == 0 and @total == 0
    } else {
      @last < done
        and keys[@last] == @previous
        and totals[@last] == @total
        and sums_up(groups_of(packing, keys, totals, @last + 1), lines[..done])
    }
}

// Whether these lines are the normal form of those groups.
spec fn spell(lines: [Line], groups: [Group]) -> Bool {
  opaque

  model.is_tidy(lines)
    and (every item: Int { total_in(groups, item) == model.total(lines, item) })
    and every line in lines {
      groups.size > 0 and sort_key(line) <= groups[groups.size - 1].item
    }
}

spec fn spell_one(lines: [Line], group: Group) -> Bool {
  model.is_tidy(lines)
    and model.total(lines, group.item) == group.sum
    and every line in lines { sort_key(line) == group.item }
}

proof fn spelling(lines: [Line], more: [Line], groups: [Group], at: Int) {
  require 0 <= at < groups.size, spell(lines, groups[..at]), spell_one(more, groups[at])
  require at == 0 or groups[at - 1].item < groups[at].item
  claim spell(lines + more, groups[..at + 1])
}
