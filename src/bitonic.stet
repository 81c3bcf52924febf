// Sorts and combines one long packed basket, which is dealt out over all eight columns.
//
// It's a bitonic merge sort whose order runs down each column in turn, so that nearly every step
// compares whole rows.
import cpu/simd512
import ./block { Row, lanes }
import ./line { Line }
import ./packing { Packing }

// No key is larger, so after the sort a basket's own keys come first.
const padding = Int.max_value()

// Adds the basket's finished lines to `out`. It overwrites `keys` as well as `scratch`.
pub fn normalize(packing: Packing, edit keys: [Int], edit scratch: [Row], edit out: List<Line>) {
  require keys.size > lanes * lanes

  used = keys.size.ceil_div(lanes)
  edit rows = scratch[..1 << (used - 1).bit_width()]
  deal(keys, edit rows)
  sort(edit rows, used)
  combine(packing, rows, edit keys, edit out)
}

simd fn deal(keys: [Int], edit rows: [Row]) {
  full = keys.size / lanes
  for at in 0..full {
    own = keys.chunk(at, lanes)
    for lane in 0..lanes { rows[at][lane] = own[lane] }
  }

  rows[full..].fill([padding; lanes])
  for lane, key in keys[full * lanes..] { rows[full][lane] = key }
}

// The rows from `used` on are all padding, so they're left out until the columns are merged.
simd fn sort(edit rows: [Row], used: Size) {
  simd512.enable()
  for level in 0..used.ceil_div(lanes) {
    edit own = rows.chunk(level, lanes)
    var columns = [[0; lanes]; lanes]
    for row in 0..lanes { columns[row] = own[row] }
    block.sort_columns(edit columns)
    for row in 0..lanes { own[row] = columns[row] }
  }

  var height: Size = 2 * lanes
  while height <= rows.size {
    for start in 0..used - height / 2 by height { merge<1>(edit rows[start..][..height]) }
    height *= 2
  }

  merge<2>(edit rows)
  merge<4>(edit rows)
  merge<8>(edit rows)
}

// Merges the two sorted halves of each group of `width` columns.
inline fn merge<width>(edit rows: [Row]) {
  for at in 0..rows.size / 2 {
    var top = rows[at], bottom = rows[rows.size - 1 - at]
    (top, bottom) = mirrored<width>(top, bottom)
    if width >= 8 { (top, bottom) = (across<2>(top), across<2>(bottom)) }
    if width >= 4 { (top, bottom) = (across<1>(top), across<1>(bottom)) }
    (rows[at], rows[rows.size - 1 - at]) = (top, bottom)
  }

  // The last pass may repeat a distance, which changes nothing.
  var stride = rows.size
  while stride > 1 {
    stride = max(stride / lanes, 1)
    halve_thrice(edit rows, stride)
  }
}

// Compares and swaps each key with its mirror image in its group of columns.
inline fn mirrored<width>(top: Row, bottom: Row) -> (Row, Row) {
  var opposite = [0; lanes], kept = [0; lanes], passed = [0; lanes]
  for lane in 0..lanes { opposite[lane] = bottom[lane ^ (width - 1)] }
  for lane in 0..lanes {
    kept[lane] = end_of_pair((lane & (width / 2)) == 0, top[lane], opposite[lane])
    passed[lane] = top[lane] ^ opposite[lane] ^ kept[lane]
  }

  for lane in 0..lanes { opposite[lane] = passed[lane ^ (width - 1)] }
  (kept, opposite)
}

// Compares and swaps the keys of a row that are this far apart.
inline fn across<distance>(row: Row) -> Row {
  var other = [0; lanes], result = [0; lanes]
  for lane in 0..lanes { other[lane] = row[lane ^ distance] }
  for lane in 0..lanes {
    result[lane] = end_of_pair((lane & distance) == 0, row[lane], other[lane])
  }

  result
}

inline fn end_of_pair(is_first: Bool, a: Int, b: Int) -> Int {
  if is_first { min(a, b) } else { max(a, b) }
}

// Compares and swaps the rows that are four strides apart, then two, and then one.
simd fn halve_thrice(edit rows: [Row], stride: Size) {
  require 0 < stride <= rows.size / lanes

  simd512.enable()
  for number in 0..rows.size / lanes {
    first = (number & ~(stride - 1)) * lanes + (number & (stride - 1))
    edit span = rows[first..=first + (lanes - 1) * stride]
    var columns = [[0; lanes]; lanes]
    for row in 0..lanes { columns[row] = span[row * stride] }
    block.sort_bitonic_columns(edit columns)
    for row in 0..lanes { span[row * stride] = columns[row] }
  }
}

// A long basket's totals often outgrow a key, so they're added up at full width. The first pass
// puts the distinct products and prices in `keys`, and notes the running total after each.
fn combine(packing: Packing, rows: [Row], edit keys: [Int], edit out: List<Line>) {
  var count: Size = 0, total = 0, previous = packing.without_quantity(rows[0][0])
  var totals = List.filled(keys.size, 0)
  for lane in 0..keys.size.ceil_div(rows.size) {
    for at in 0..min(rows.size, keys.size - lane * rows.size) {
      key = rows[at][lane]
      bare = packing.without_quantity(key)
      count += Int(bare != previous)
      total += key - bare
      (keys[count], totals[count], previous) = (bare, total, bare)
    }
  }

  var written = 0
  for at in 0..=count {
    while written != totals[at] {
      quantity = i32((totals[at] - written).clamp(i32.min_value(), i32.max_value()))
      out.push(Line { ..packing.line(keys[at]), quantity })
      written += quantity
    }
  }
}
