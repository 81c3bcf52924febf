// Sorts and combines one long packed basket, which is dealt out over all eight columns.
//
// It's a bitonic merge sort whose order runs down each column in turn, so that nearly every step
// compares whole rows.
import cpu/simd512
import ./block { Row, column, crossed, halved_thrice, lanes, stepped_rows }
import ./line { Line, sort_key }
import ./model { normal_form }
import ./packing {
  Packing, a_quantity_comes_off_exactly, keys_order_and_match_by_product_and_price,
  sorted_keys_are_sorted_lines,
}
import ./proofs/order { is_ascending }
import ./proofs/zigzags { is_power }

part proofs/bitonic

// The most rows that a basket may need, once its height is padded to a power of two.
pub const max_padded_height = 2048

// No key is larger, so after the sort a basket's own keys come first.
const padding = Int.max_value()

// Adds the basket's finished lines to `out`. It overwrites `keys` as well as `scratch`.
pub fn normalize(packing: Packing, edit keys: [Int], edit scratch: [Row], edit out: List<Line>) {
  require keys.size > lanes * lanes
  proved require keys.size <= lanes * max_padded_height,
    scratch.size >= min(keys.size / 4, max_padded_height)
  claim never panics
  claim out == old out + normal_form(packing.lines_of(old keys))

  used = keys.size.ceil_div(lanes)
  edit rows = scratch[..1 << (used - 1).bit_width()]
  prove is_height(rows.size) and used <= rows.size
  deal(keys, edit rows)
  prove every at in used..rows.size { rows[at] == [padding; lanes] } by {
    prove every lane in 0..lanes { rows[at][lane] == block.keys_of(rows)[lanes * at + lane] }
  }

  spec dealt = block.keys_of(rows)
  proof rows_have_the_columns_keys(rows)
  sort(edit rows, used)
  prove dealt == keys + dealt[keys.size..]
  proof padding_comes_last(down_columns(rows), keys, dealt[keys.size..])
  spec sorted = down_columns(rows)[..keys.size]
  proof sorted_keys_are_sorted_lines(packing, sorted, keys)
  proof model.totals_decide_the_normal_form(packing.lines_of(sorted), packing.lines_of(keys))
  combine(packing, rows, edit keys, edit out)
}

simd fn deal(keys: [Int], edit rows: [Row]) {
  proved require keys.size <= lanes * rows.size
  claim never panics
  claim every at in 0..lanes * rows.size { block.keys_of(rows)[at] == (keys.get(at) else padding) }

  full = keys.size / lanes
  for at in 0..full {
    own = keys.chunk(at, lanes)
    for lane in 0..lanes { rows[at][lane] = own[lane] }
  }

  rows[full..].fill([padding; lanes])
  for lane, key in keys[full * lanes..] { rows[full][lane] = key }
}

// The rows from `used` on are all padding, so they're left out until the columns are merged.
simd fn sort(edit rows: [Row], used: Size) {
  proved require is_height(rows.size), used <= rows.size, is_padding(rows, used)
  claim never panics
  claim has_same_keys(rows, old rows) and is_ascending(down_columns(rows))

  simd512.enable()
  sort_blocks(edit rows, used.round_up(lanes))

  var height: Size = lanes
  while height < rows.size {
    invariant has_same_keys(rows, old rows) and is_height(height) and height <= rows.size
    decreases rows.size - height

    prove is_height(2 * height) and 2 * height <= rows.size by bits
    height *= 2
    merge_down_columns(edit rows, height, used)
  }

  proof short_runs_are_runs(rows, rows.size)
  merge<2>(edit rows)
  merge<4>(edit rows)
  merge<8>(edit rows)
  proof one_run_is_sorted(rows)
}

inline fn sort_blocks(edit rows: [Row], used: Size) {
  proved require is_height(rows.size), used <= rows.size, used % lanes == 0, is_padding(rows, used)
  claim never panics
  claim has_same_keys(rows, old rows)
    and has_short_runs(rows, lanes, 0, rows.size)
    and is_padding(rows, used)

  for level in 0..used / lanes {
    spec before = rows
    sort_block(edit rows.chunk(level, lanes))
    proof growing(rows, before, old rows, lanes, level * lanes)
  }
}

inline fn sort_block(edit rows: [Row]) {
  proved require rows.size == lanes
  claim never panics
  claim has_same_keys(rows, old rows)
  claim every j in 0..lanes {
    every i in 0..j { is_above(rows[i], rows[j]) }
  } by {
    prove every lane in 0..lanes { rows[i][lane] <= rows[j][lane] } by {
      prove column(rows, lane)[i] <= column(rows, lane)[j]
    }
  }

  var columns = [[0; lanes]; lanes]
  for row in 0..lanes { columns[row] = rows[row] }
  prove columns[..] == rows
  block.sort_columns(edit columns)
  for row in 0..lanes { rows[row] = columns[row] }
  prove columns[..] == rows
  proof shuffling_columns(rows, old rows)
}

// Merges the runs in each column into runs of `height`.
inline fn merge_down_columns(edit rows: [Row], height: Size, used: Size) {
  proved require is_height(rows.size), is_height(height), height <= rows.size, used <= rows.size
  proved require has_short_runs(rows, height / 2, 0, rows.size),
    is_padding(rows, run_end(used, height / 2))
  claim never panics
  claim has_same_keys(rows, old rows) and has_short_runs(rows, height, 0, rows.size)
  claim is_padding(rows, run_end(used, height))

  var start: Size = 0
  while start + height / 2 < used {
    invariant is_multiple(start, height)
      and start <= run_end(used, height)
      and has_grown(rows, old rows, height, start)

    prove start + height <= min(rows.size, run_end(used, height))
      and is_multiple(start + height, height) by bits
    proof part_has_runs(rows, old rows, height, start)
    spec before = rows
    merge<1>(edit rows[start..start + height])
    proof runs_are_columns(rows[start..start + height])
    proof growing(rows, before, old rows, height, start)
    start += height
  }

  prove run_end(used, height / 2) <= min(start + height / 2, run_end(used, height))
    and height % 2 == 0 by bits
  proof skipping_padding(rows, old rows, height, height / 2, start)
}

// Merges the two sorted halves of each group of `width` columns.
inline fn merge<width>(edit rows: [Row]) {
  spec group = width * old rows.size

  proved require is_height(rows.size), has_runs(rows, group / 2)
  claim never panics
  claim has_same_keys(rows, old rows) and has_runs(rows, group)

  mirror<width>(edit rows)
  proof mirroring(rows, old rows, width)

  // The last pass may repeat a distance, which changes nothing.
  var stride = rows.size
  while stride > 1 {
    decreases stride

    spec size = min(stride, group / 2)
    stride = max(stride / lanes, 1)
    proof halving_thrice(rows, old rows, group, size, stride)
    halve_thrice(edit rows, stride)
  }
}

// Makes all of a merge's steps that go between columns, or else just its first.
inline fn mirror<width>(edit rows: [Row]) {
  claim is_mirrored(rows, old rows, width, rows.size / 2)

  for at in 0..rows.size / 2 {
    var top = rows[at], bottom = rows[rows.size - 1 - at]
    (top, bottom) = mirrored<width>(top, bottom)
    if width >= 8 { (top, bottom) = (across<2>(top), across<2>(bottom)) }
    if width >= 4 { (top, bottom) = (across<1>(top), across<1>(bottom)) }
    (rows[at], rows[rows.size - 1 - at]) = (top, bottom)
  }
}

// Compares and swaps each key with its mirror image in its group of columns.
inline fn mirrored<width>(top: Row, bottom: Row) -> (Row, Row) {
  claim result == (crossed(top, bottom, width - 1, true), crossed(bottom, top, width - 1, false))

  var opposite = [0; lanes], kept = [0; lanes], passed = [0; lanes]
  for lane in 0..lanes { opposite[lane] = bottom[lane ^ (width - 1)] }
  for lane in 0..lanes {
    kept[lane] = end_of_pair((lane & (width / 2)) == 0, top[lane], opposite[lane])
    passed[lane] = top[lane] ^ opposite[lane] ^ kept[lane]
  }

  for lane in 0..lanes { opposite[lane] = passed[lane ^ (width - 1)] }
  (kept, opposite)
}

// Compares and swaps the keys of a row that are this far apart.
inline fn across<distance>(row: Row) -> Row {
  claim result == crossed(row, row, distance, false)

  var other = [0; lanes], kept = [0; lanes]
  for lane in 0..lanes { other[lane] = row[lane ^ distance] }
  for lane in 0..lanes {
    kept[lane] = end_of_pair((lane & distance) == 0, row[lane], other[lane])
  }

  kept
}

inline fn end_of_pair(is_first: Bool, a: Int, b: Int) -> Int {
  if is_first { min(a, b) } else { max(a, b) }
}

// Compares and swaps the rows that are four strides apart, then two, and then one.
simd fn halve_thrice(edit rows: [Row], stride: Size) {
  require 0 < stride <= rows.size / lanes
  proved require has_spans(rows.size, stride)
  claim never panics
  claim rows == halved_thrice(old rows, stride)

  simd512.enable()

  for number in 0..rows.size / lanes {
    spec before = rows
    first = (number & ~(stride - 1)) * lanes + (number & (stride - 1))
    edit span = rows[first..=first + (lanes - 1) * stride]
    var columns = [[0; lanes]; lanes]
    for row in 0..lanes { columns[row] = span[row * stride] }
    spec loaded = columns
    block.sort_bitonic_columns(edit columns)
    for row in 0..lanes { span[row * stride] = columns[row] }
    proof finishing_a_span(rows, before, old rows, loaded, stride, number, first)
  }
}

// A long basket's totals often outgrow a key, so they're added up at full width.
fn combine(packing: Packing, rows: [Row], edit keys: [Int], edit out: List<Line>) {
  spec lines = packing.lines_of(down_columns(rows)[..old keys.size])

  proved require is_height(rows.size), 0 < keys.size <= lanes * rows.size, model.is_in_order(lines)
  claim never panics
  claim out == old out + normal_form(lines)

  var totals = List.filled(keys.size, 0), written = 0
  count = add_up(packing, rows, edit keys, edit totals, proof_only(lines))
  spec groups = groups_of(packing, keys, totals, count)
  proof unfold sums_up(groups, lines)

  spec var added = List<Line>()
  for at in 0..count {
    invariant out == old out + added and spell(added, groups[..at])
    invariant written == (totals.get(at - 1) else 0)

    spec start = out.size
    push_total(packing.line(keys[at]), totals[at] - written, edit out)
    written = totals[at]
    proof unfold packing.line_of(keys[at])
    proof spelling(added, out[start..], groups, at)
    spec added = added + out[start..]
  }

  proof model.tidy_is_normal(added, lines)
}

// No running total is larger, since each key adds no more than an i32 holds.
const max_total = (lanes * max_padded_height) << 31

// The latest product and price, its place among the distinct ones, and the running total.
type Tally { previous: Int, last: Size = 0, total: Int = 0 }

// Puts the distinct products and prices in `keys`, notes the running total after each, and returns
// how many there are.
inline fn add_up(
  packing: Packing,
  rows: [Row],
  edit keys: [Int],
  edit totals: [Int],
  lines: ProofOnly<List<Line>>,
) -> Size {
  proved require is_height(rows.size), 0 < keys.size <= lanes * rows.size, totals.size == keys.size
  proved require lines == packing.lines_of(down_columns(rows)[..keys.size]),
    model.is_in_order(lines)
  proved require every total in totals { total == 0 }
  claim never panics
  claim result <= keys.size and sums_up(groups_of(packing, keys, totals, result), lines)
  claim every total in totals { -max_total <= total <= max_total }

  var tally = Tally { previous: packing.without_quantity(rows[0][0]) }
  proof locating(rows, 0, 0)
  proof baring(packing, rows[0][0], 0)
  for lane in 0..lanes {
    invariant tally.has(packing, keys, totals, lines, min(lane * rows.size, keys.size))

    for at in 0..(keys.size - lane * rows.size).clamp(0, rows.size) {
      invariant tally.has(packing, keys, totals, lines, min(lane * rows.size, keys.size) + at)

      proof locating(rows, at, lane)
      tally.add(
        packing,
        rows[at][lane],
        edit keys,
        edit totals,
        lines,
        proof_only(lane * rows.size + at),
      )
    }
  }

  tally.last + 1
}

inline fn Tally.add(
  edit self,
  packing: Packing,
  key: Int,
  edit keys: [Int],
  edit totals: [Int],
  lines: ProofOnly<List<Line>>,
  done: ProofOnly<Int>,
) {
  proved require @has(packing, keys, totals, lines, done),
    done < lines.size <= lanes * max_padded_height
  proved require model.is_in_order(lines), lines[done] == packing.line_of(key)
  claim never panics
  claim @has(packing, keys, totals, lines, done + 1)

  spec groups = groups_of(packing, keys, totals, if done == 0 { 0 } else { @last + 1 })
  proof baring(packing, key, @previous)
  bare = packing.without_quantity(key)
  @last += Int(bare != @previous)
  @total += key - bare
  (keys[@last], totals[@last], @previous) = (bare, @total, bare)
  prove groups_of(packing, keys, totals, @last + 1) == with_line(groups, lines[done])
  proof grouping(groups, lines, done)
}

// Adds as many lines like this one as it takes to hold the total.
inline fn push_total(line: Line, total: Int, edit out: List<Line>) {
  claim never panics
  claim (old out).is_prefix_of(out)
  claim spell_one(out[old out.size..], Group { item: sort_key(line), sum: total })

  spec var added = List<Line>()
  var rest = total
  while rest != 0 {
    invariant out == old out + added
      and spell_one(added, Group { item: sort_key(line), sum: total - rest })
    invariant every one in added { one.quantity == model.capped(one.quantity + rest) }
    decreases max(rest, -rest)

    quantity = i32(rest.clamp(i32.min_value(), i32.max_value()))
    out.push(Line { ..line, quantity })
    spec added = added + [Line { ..line, quantity }]
    rest -= quantity
  }
}
