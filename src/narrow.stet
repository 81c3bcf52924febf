// Normalizes a stretch as packed keys. The few baskets that can't be packed are called odd, and
// are normalized as whole lines.
import hint
import cpu/simd512
import ./block { Row, lanes }
import ./columns { Slot, rows_for }
import ./line { Line }
import ./packing { Packing }
import ./staged { Staged }
import ./stretch { start_of }
import ./wide { Wide }

// There's a queue for each number of rows, and one for all the baskets that are longer.
const too_long = columns.max_blocks + 1

// Scratch space that's reused from one stretch to the next.
pub type Narrow {
  slots: List<Slot> = [],
  rows: List<Row> = [],
  moved_to: List<u16> = [],  // Where each row's keys went when the gaps were closed.
  wide: Wide,
}

pub fn Narrow.new() -> Narrow { Narrow { wide: Wide() } }

// Normalizes the baskets that begin at `starts`, where `lines` begins with the first of them.
pub fn Narrow.normalize(edit self, lines: [Line], starts: [Int], edit result: Staged) {
  result.packing = Packing(lines)
  result.keys.grow_to(lines.size + columns.max_size, 0)
  result.odd_baskets.clear()
  all_fit = result.packing.pack(lines, edit result.keys[..lines.size])
  (slot_count, row_count) = @queue(starts, lines.size, edit result)
  @rows.grow_to(row_count, [0; lanes])
  columns.sort(
    result.packing,
    result.keys,
    @slots[..slot_count],
    edit @rows,
    edit result.odd_baskets,
  )
  if not all_fit {
    for basket in 0..starts.size {
      if not lines_of(lines, starts, basket).all(line => result.packing.fits(line)) {
        result.odd_baskets.push(basket)
      }
    }
  }

  @normalize_odd(lines, starts, edit result)
  @moved_to.grow_to(row_count + 1, 0)
  result.line_count =
    close_gaps(@rows[..row_count], result.packing, edit result.keys, edit @moved_to[..row_count])
  @moved_to[row_count] = u16(result.line_count)
  remap(edit result.starts, @moved_to)
}

fn remap(edit starts: [u16], moved_to: [u16]) {
  hint.no_inline()
  for edit start in starts { start = moved_to[start] }
}

fn lines_of(lines: [Line], starts: [Int], basket: Size) -> [Line] {
  from lines

  end = start_of(starts, starts[0] + lines.size, basket + 1)
  lines[starts[basket] - starts[0]..end - starts[0]]
}

fn Narrow.queue(edit self, starts: [Int], line_count: Size, edit result: Staged) -> (Size, Size) {
  hint.no_inline()
  var firsts = [Size(0); too_long + 1], room: Size = 0
  for rows in reverse 0..=too_long {
    firsts[rows] = room
    room += if rows <= 1 {
      starts.size
    } else {
      min(starts.size, line_count / (lanes * (rows - 1)))
    }
  }

  @slots.grow_to(room + lanes, Slot { start: 0, size: 0, first_row: 0, basket: 0 })
  result.starts.grow_to(starts.size, 0)
  result.starts.truncate(starts.size)
  edit slots = @slots[..]
  edit first_rows = result.starts[..starts.size]
  var ends = copy firsts, row_count: Size = 0, start: Size = 0
  base = starts[0]
  for basket in 0..starts.size {
    end: Size = if basket + 1 < starts.size { starts[basket + 1] - base } else { line_count }
    rows = rows_for(end - start)
    edit queue_end = ends[min(rows, too_long)]
    slots[queue_end] = Slot {
      start: u16(start),
      size: u16(end - start),
      first_row: u16(row_count),
      basket: u16(basket),
    }

    queue_end += 1
    first_rows[basket] = u16(row_count)
    row_count += rows
    start = end
  }

  for slot in slots[..ends[too_long]] { result.odd_baskets.push(slot.basket) }
  var count: Size = 0
  for rows in reverse 1..too_long {
    slots.copy_items(firsts[rows], count, ends[rows] - firsts[rows])
    count += ends[rows] - firsts[rows]
  }

  while count % lanes != 0 {
    slots[count] = slots[count - 1]
    count += 1
  }

  (count, row_count)
}

// An odd basket's rows get a key with a quantity for each of its lines, to hold their places.
fn Narrow.normalize_odd(edit self, lines: [Line], starts: [Int], edit result: Staged) {
  result.odd_baskets.sort()
  result.odd_baskets.dedup()
  result.odd_lines.clear()
  result.odd_starts.clear()
  for basket in result.odd_baskets {
    result.odd_starts.push(result.odd_lines.size)
    result.odd_lines.extend(lines_of(lines, starts, basket))
  }

  result.odd_lines.truncate(@wide.normalize(edit result.odd_lines, edit result.odd_starts, 0))
  for at, basket in result.odd_baskets {
    size = lines_of(result.odd_lines, result.odd_starts, at).size
    edit rows = @rows[result.starts[basket]..][..rows_for(lines_of(lines, starts, basket).size)]
    for level, edit row in rows {
      for lane in 0..lanes { row[lane] = Int(level * lanes + lane < size) }
    }
  }
}

// For each set of lanes, their numbers in order.
const chosen_lanes: List<[u8; lanes]> = List.filled_by(256, set => numbers_of(set))

fn numbers_of(set: Int) -> [u8; lanes] {
  var numbers = [u8(0); lanes], count = 0
  for lane in 0..lanes {
    numbers[count] = u8(lane)
    count += (set >> lane) & 1
  }

  numbers
}

// Copies the keys that have a quantity to the front of `keys`, and returns how many there are.
simd fn close_gaps(rows: [Row], packing: Packing, edit keys: [Int], edit moved_to: [u16]) -> Size {
  require moved_to.size == rows.size

  simd512.enable()
  mask = packing.quantity_mask()
  var count: Size = 0
  for at in 0..rows.size {
    var row = [0; lanes], kept: u8 = 0, packed = [0; lanes]
    for lane in 0..lanes { row[lane] = rows[at][lane] }
    for lane in 0..lanes {
      kept |= if (row[lane] & mask) != 0 { u8(1) << lane } else { 0 }
    }

    for lane in 0..lanes { packed[lane] = row[chosen_lanes[kept][lane] % lanes] }
    edit to = keys[count..][..lanes]
    for lane in 0..lanes { to[lane] = packed[lane] }
    moved_to[at] = u16(count)
    count += kept.count_ones()
  }

  count
}
