// Normalizes a stretch as packed keys. A basket is called odd if its result is staged as whole
// lines instead, because it's long or its values don't fit.
import cpu/simd512
import ./bitonic
import ./block { Row, lanes }
import ./columns
import ./fetcher { Fetcher }
import ./lane_sets { lanes_where, members }
import ./line { Line }
import ./packing { Packing }
import ./plan { Basket, Plan, RowNumber, max_rows }
import ./staged { Staged }
import ./stretch { max_lines }
import ./wide { Wide }

// After a stretch that's mostly misfits, this many are sorted as whole lines without trying keys.
const stretches_to_give_up = 31

// Scratch space that's reused from one stretch to the next.
pub type Narrow {
  packing: Packing? = none,  // This is kept for as long as it suits the stretches.
  wide_turns: Size = 0,      // How many more stretches won't try keys.
  plan: Box<Plan> = Box.of(Plan()),
  rows: List<Row> = List.filled(columns.row_room, [0; lanes]),
  moved_to: List<u16> = List.filled(max_rows + 1, 0),  // Where each row went as the gaps closed.
  misfits: List<Basket> = [],  // The baskets with a line or a total that doesn't fit a key.
  wide: Wide = Wide(),
}

pub fn Narrow.new() -> Narrow { Narrow {} }

// Normalizes the baskets that begin at `offsets`, where `lines` begins with the first of them.
pub fn Narrow.normalize(
  edit self,
  lines: [Line],
  offsets: [Int],
  edit result: Staged,
  edit fetcher: Fetcher,
) {
  result.clear()
  if @wide_turns > 0 {
    @wide_turns -= 1
    @normalize_as_lines(lines, offsets, edit result)
  } else {
    @normalize_as_keys(lines, offsets, edit result, edit fetcher)
  }
}

// The whole stretch is staged as if its first basket were odd and had all the lines.
fn Narrow.normalize_as_lines(edit self, lines: [Line], offsets: [Int], edit result: Staged) {
  var starts = offsets.map(offset => offset - offsets[0])
  result.begin_odd_basket(0)
  result.odd_lines.extend(lines)
  result.line_count = @wide.normalize(edit result.odd_lines, edit starts, 0)
  result.odd_lines.truncate(result.line_count)
  for start in starts { result.starts.push(u16(start)) }
}

fn Narrow.normalize_as_keys(
  edit self,
  lines: [Line],
  offsets: [Int],
  edit result: Staged,
  edit fetcher: Fetcher,
) {
  packing = @packing else Packing(lines)
  result.packing = packing
  result.keys.grow_to(columns.key_room, 0)
  all_fit = packing.pack(lines, edit result.keys[..lines.size])
  @plan.fill(offsets, u16(lines.size), fetcher)

  @misfits.clear()
  if not all_fit { @find_misfits(packing, lines, offsets.size) }
  @normalize_long(edit result)
  columns.sort(packing, result.keys, @plan, edit @rows, edit @misfits, edit fetcher)
  @normalize_misfits(lines, edit result)
  @hold_places(result)
  @packing = if @misfits.size <= offsets.size / 128 { packing } else { none }

  row_count = @plan.first_rows[offsets.size]
  result.line_count = close_gaps(@rows[..row_count], packing, edit result.keys, edit @moved_to)
  result.starts.grow_to(offsets.size, 0)
  look_up(@plan.first_rows[..offsets.size], @moved_to, edit result.starts)
}

fn look_up(first_rows: [RowNumber], moved_to: [u16], edit starts: [u16]) {
  require starts.size == first_rows.size, moved_to.size > max_rows

  for basket, row in first_rows { starts[basket] = moved_to[row] }
}

fn Narrow.find_misfits(edit self, packing: Packing, lines: [Line], basket_count: Size) {
  starts = @plan.starts[..=basket_count]
  var basket: Size = 0
  while packing.first_misfit(lines, starts[basket]) is some(at) {
    while starts[basket] <= at { basket += 1 }
    @misfits.push(u16(basket - 1))
  }
}

// This comes before the other baskets are sorted, since it borrows their rows.
fn Narrow.normalize_long(edit self, edit result: Staged) {
  for basket in @plan.long {
    if @misfits.has(basket) { continue }
    result.begin_odd_basket(basket)
    edit keys = result.keys[@plan.starts[basket]..@plan.starts[basket + 1]]
    bitonic.normalize(result.packing, edit keys, edit @rows, edit result.odd_lines)
  }
}

fn Narrow.normalize_misfits(edit self, lines: [Line], edit result: Staged) {
  @misfits.sort()
  @misfits.dedup()
  (first, start) = (result.odd_baskets.size, result.odd_lines.size)
  for basket in @misfits {
    result.begin_odd_basket(basket)
    result.odd_lines.extend(lines[@plan.starts[basket]..@plan.starts[basket + 1]])
  }

  if result.odd_lines.size - start > lines.size / 2 { @wide_turns = stretches_to_give_up }
  end = @wide.normalize(edit result.odd_lines, edit result.odd_starts[first..], start)
  result.odd_lines.truncate(end)
}

// An odd basket's rows get a key with a quantity for each of its lines.
fn Narrow.hold_places(edit self, result: Staged) {
  for at, basket in result.odd_baskets {
    size = result.odd_basket(at).size
    edit rows = @rows[@plan.first_rows[basket]..@plan.first_rows[basket + 1]]
    for level, edit row in rows {
      for lane in 0..lanes {
        row[lane] = result.packing.no_quantity() + Int(level * lanes + lane < size)
      }
    }
  }
}

type Count = Int where 0 <= it <= max_lines

// Copies the keys that have a quantity to the front of `keys`, and returns how many there are.
simd fn close_gaps(rows: [Row], packing: Packing, edit keys: [Int], edit moved_to: [u16]) -> Size {
  require moved_to.size > rows.size, keys.size == columns.key_room

  simd512.enable()
  var count: Count = 0
  for at in 0..rows.size {
    var row = [0; lanes], packed = [0; lanes]
    for lane in 0..lanes { row[lane] = rows[at][lane] }
    kept = lanes_where(lane => packing.has_quantity(row[lane]))
    for lane in 0..lanes { packed[lane] = row[members[kept][lane]] }
    edit to = keys[count..][..lanes]
    for lane in 0..lanes { to[lane] = packed[lane] }
    moved_to[at] = u16(count)
    count += kept.count_ones()
  }

  moved_to[rows.size] = u16(count)
  count
}
