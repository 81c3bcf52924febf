// Normalizes a stretch as packed keys. A basket is called odd if its result is staged as whole
// lines instead, because it's long or its values don't fit.
import cpu/simd512
import ./bitonic
import ./block { Row, lanes }
import ./columns
import ./fetcher { Fetcher }
import ./lane_sets { has_lane, lanes_where, members }
import ./line { Line }
import ./model { are_bounds, basket_at, joined, new_offset, normal_form, without_gaps }
import ./packing { Packing, a_line_that_fits_comes_back, a_quantity_comes_off_exactly }
import ./plan { Basket, Plan, RowNumber, max_rows, max_tall_height }
import ./staged { Staged }
import ./stretch { are_starts, baskets_in, max_lines }
import ./wide { Wide }

part proofs/narrow

// After a stretch that's mostly misfits, this many are sorted as whole lines without trying keys.
const stretches_to_give_up = 31

// Choosing a packing takes time, and a few baskets may not fit whichever is chosen. So a worker
// keeps its packing for the next stretch if at most one basket in this many was a misfit.
const baskets_per_tolerated_misfit = 128

// Scratch space that's reused from one stretch to the next.
pub type Narrow {
  packing: Packing? = none,  // This is kept for as long as it suits the stretches.
  wide_turns: Size = 0,      // How many more stretches won't try keys.
  plan: Box<Plan> = Box.of(Plan()),
  rows: List<Row> = List.filled(columns.row_room, [0; lanes]),
  moved_to: List<u16> = List.filled(max_rows + 1, 0),  // Where each row went as the gaps closed.
  misfits: List<Basket> = [],  // The baskets with a line or a total that doesn't fit a key.
  wide: Wide = Wide(),
}
  claim @rows.size == columns.row_room and @moved_to.size == max_rows + 1

pub fn Narrow.new() -> Narrow { Narrow {} }

// Normalizes the baskets that begin at `offsets`, where `lines` begins with the first of them.
pub fn Narrow.normalize(
  edit self,
  lines: [Line],
  offsets: [Int],
  edit staged: Staged,
  edit fetcher: Fetcher,
) {
  proved require are_starts(offsets, lines.size)
  claim never panics
  claim staged.baskets == baskets_in(lines, offsets) and staged.is_right()

  staged.clear()
  staged.baskets = proof_only(baskets_in(lines, offsets))
  if @wide_turns > 0 {
    @wide_turns -= 1
    @normalize_as_lines(lines, offsets, edit staged)
  } else {
    @normalize_as_keys(lines, offsets, edit staged, edit fetcher)
  }
}

spec fn is_blank_for(staged: Staged, lines: [Line], offsets: [Int]) -> Bool {
  are_starts(offsets, lines.size)
    and staged.baskets == baskets_in(lines, offsets)
    and staged.starts.is_empty()
    and staged.odd_baskets.is_empty()
    and staged.odd_starts.is_empty()
    and staged.whole_lines.is_empty()
}

fn Narrow.normalize_as_lines(edit self, lines: [Line], offsets: [Int], edit staged: Staged) {
  proved require is_blank_for(staged, lines, offsets)
  claim never panics
  claim staged.is_right()

  var starts = offsets.map(offset => offset - offsets[0])
  staged.has_keys = false
  staged.whole_lines.extend(lines)
  prove model.baskets_of(staged.whole_lines, starts) == staged.baskets
  staged.line_count = @wide.normalize(edit staged.whole_lines, edit starts, 0)
  staged.whole_lines.truncate(staged.line_count)
  for at, start in starts {
    proof model.joined_basket(staged.baskets, at)
    staged.starts.push(u16(start))
  }
}

fn Narrow.normalize_as_keys(
  edit self,
  lines: [Line],
  offsets: [Int],
  edit staged: Staged,
  edit fetcher: Fetcher,
) {
  proved require is_blank_for(staged, lines, offsets)
  claim never panics
  claim staged.is_right()

  packing = @packing else Packing(lines)
  staged.packing = packing
  @pack_and_plan(lines, offsets, edit staged, fetcher)
  @normalize_long(edit staged)
  @sort_in_columns(staged, edit fetcher)
  @normalize_misfits(lines, edit staged)
  @hold_places(staged)
  still_suits = @misfits.size <= offsets.size / baskets_per_tolerated_misfit
  @packing = if still_suits { packing } else { none }
  @stage_rows(edit staged)
}

fn Narrow.pack_and_plan(
  edit self,
  lines: [Line],
  offsets: [Int],
  edit staged: Staged,
  fetcher: Fetcher,
) {
  proved require is_blank_for(staged, lines, offsets)
  claim never panics
  claim @plan.is_ready()
    and is_plan_for(@plan, lines, staged.baskets)
    and staged.keys.size == columns.key_room
  claim every basket in @misfits { basket < @plan.count }
  claim every basket in 0..@plan.count {
    @misfits.has(u16(basket)) or is_packed(staged, @plan, basket)
  }

  staged.keys.grow_to(columns.key_room, 0)
  staged.keys.truncate(columns.key_room)
  all_fit = staged.packing.pack(lines, edit staged.keys[..lines.size])
  prove every at in 0..lines.size {
    not staged.packing.fits(lines[at]) or staged.packing.line_of(staged.keys[at]) == lines[at]
  } by {
    a_line_that_fits_comes_back(staged.packing, lines[at])
    unfold staged.packing.line_of(staged.keys[at])
  }

  @plan.fill(offsets, u16(lines.size), fetcher)
  prove is_plan_for(@plan, lines, staged.baskets)
  @misfits.clear()
  if not all_fit { @find_misfits(staged.packing, lines) }
}

fn Narrow.find_misfits(edit self, packing: Packing, lines: [Line]) {
  proved require @plan.has_own_rows(), @plan.starts[0] == 0, @plan.starts[@plan.count] == lines.size
  proved require @misfits.is_empty()
  claim never panics
  claim @has_misfits(packing, lines, @plan.count)

  starts = @plan.starts[..=@plan.count]
  var basket: Size = 0
  while packing.first_misfit(lines, starts[basket]) is some(at) {
    invariant @has_misfits(packing, lines, basket)
    decreases @plan.count - basket

    spec first = basket
    while starts[basket + 1] <= at {
      invariant first <= basket < @plan.count and starts[basket] <= at
      decreases @plan.count - basket

      basket += 1
    }

    @misfits.push(u16(basket))
    basket += 1
  }
}

// Whether each of the first `count` baskets is listed, unless all its lines fit.
spec fn Narrow.has_misfits(self, packing: Packing, lines: [Line], count: Int) -> Bool {
  count <= @plan.count
    and (every basket in @misfits { basket < count })
    and every basket in 0..count {
      @misfits.has(u16(basket))
        or every at in Int(@plan.starts[basket])..Int(@plan.starts[basket + 1]) {
          at < lines.size and packing.fits(lines[at])
        }
    }
}

// This comes before the other baskets are sorted, since it borrows their rows.
fn Narrow.normalize_long(edit self, edit staged: Staged) {
  proved require @plan.has_taller_in_order(), has_sizes(@plan, staged.baskets)
  proved require staged.keys.size == columns.key_room, staged.are_odd_ones_right()
  proved require every basket in 0..@plan.count {
    @misfits.has(u16(basket)) or is_packed(staged, @plan, basket)
  }

  claim never panics
  claim staged.keys.size == columns.key_room and staged.are_odd_ones_right()
  claim @has_staged(staged, @plan.long)

  for at, basket in @plan.long {
    invariant @has_staged(staged, @plan.long[..at])

    if @misfits.has(basket) { continue }
    normalize_one_long(@plan, basket, edit @rows, edit staged)
  }
}

// Whether these baskets are odd and the others are still packed, misfits apart.
spec fn Narrow.has_staged(self, staged: Staged, baskets: [Basket]) -> Bool {
  every basket in 0..@plan.count {
    @misfits.has(u16(basket))
      or if baskets.has(u16(basket)) {
        staged.odd_baskets.has(u16(basket))
      } else {
        is_packed(staged, @plan, basket)
      }
  }
}

fn normalize_one_long(plan: Plan, basket: Basket, edit scratch: [Row], edit staged: Staged) {
  proved require has_sizes(plan, staged.baskets),
    is_packed(staged, plan, basket),
    plan.heights[basket] > max_tall_height
  proved require staged.keys.size == columns.key_room,
    scratch.size == columns.row_room,
    staged.are_odd_ones_right()
  claim never panics
  claim staged.keys.size == columns.key_room and staged.are_odd_ones_right()
  claim staged.odd_baskets == old staged.odd_baskets + [basket]
  claim every other in 0..plan.count {
    other == basket or plan.part_of(staged.keys, other) == plan.part_of(old staged.keys, other)
  }

  staged.begin_odd_basket(basket)
  edit keys = staged.keys[plan.starts[basket]..plan.starts[basket + 1]]
  bitonic.normalize(staged.packing, edit keys, edit scratch, edit staged.whole_lines)
  proof model.appending_a_basket(
    old staged.whole_lines,
    old staged.odd_starts,
    normal_form(staged.baskets[basket]),
  )
}

fn Narrow.sort_in_columns(edit self, staged: Staged, edit fetcher: Fetcher) {
  proved require @plan.is_ready(),
    has_sizes(@plan, staged.baskets),
    staged.keys.size == columns.key_room
  proved require @has_staged(staged, @plan.long)
  claim never panics
  claim columns.extends(@misfits, old @misfits, @plan.count)
  claim every basket in 0..@plan.count {
    @misfits.has(u16(basket))
      or staged.odd_baskets.has(u16(basket))
      or is_in_rows(staged, @plan, @rows, basket)
  }

  columns.sort(staged.packing, staged.keys, @plan, edit @rows, edit @misfits, edit fetcher)
}

fn Narrow.normalize_misfits(edit self, lines: [Line], edit staged: Staged) {
  proved require is_plan_for(@plan, lines, staged.baskets), staged.are_odd_ones_right()
  proved require every basket in @misfits { basket < @plan.count }
  claim never panics
  claim staged.are_odd_ones_right()
  claim every basket in old staged.odd_baskets + old @misfits { staged.odd_baskets.has(basket) }

  @misfits.sort()
  @misfits.dedup()
  (first, start) = (staged.odd_baskets.size, staged.whole_lines.size)
  for basket in @misfits {
    staged.begin_odd_basket(basket)
    staged.whole_lines.extend(lines[@plan.starts[basket]..@plan.starts[basket + 1]])
  }

  if staged.whole_lines.size - start > lines.size / 2 { @wide_turns = stretches_to_give_up }
  finish_odd_baskets(edit @wide, edit staged, first, start)
}

// Normalizes the odd baskets from `first` on, whose lines begin at `start`.
fn finish_odd_baskets(edit wide: Wide, edit staged: Staged, first: Size, start: Size) {
  proved require awaits_sorting(staged, first, start)
  claim never panics
  claim staged.are_odd_ones_right()

  spec waiting = model.baskets_of(staged.whole_lines, staged.odd_starts[first..])
  end = wide.normalize(edit staged.whole_lines, edit staged.odd_starts[first..], start)
  staged.whole_lines.truncate(end)
  proof model.reading_back(staged.whole_lines, staged.odd_starts[first..], waiting, start)
  prove every at in 0..first {
    basket_at(staged.whole_lines, staged.odd_starts, at)
      == basket_at(old staged.whole_lines, old staged.odd_starts, at)
  }
}

// An odd basket's rows get a key with a quantity for each of its lines.
fn Narrow.hold_places(edit self, staged: Staged) {
  proved require has_sizes(@plan, staged.baskets),
    staged.are_odd_ones_right(),
    are_odd_or_in_rows(staged, @plan, @rows)
  claim never panics
  claim are_rows_ready(staged, @plan, @rows)

  for at, basket in staged.odd_baskets {
    invariant @rows.size == columns.row_room and are_odd_or_in_rows(staged, @plan, @rows)

    spec before = @rows
    size = staged.odd_basket(at).size
    fill_with_placeholders(
      staged.packing,
      edit @rows[@plan.first_rows[basket]..@plan.first_rows[basket + 1]],
      size,
    )
    prove every other in 0..@plan.count {
      other == basket or @plan.rows_of(@rows, other) == @plan.rows_of(before, other)
    }
  }
}

fn fill_with_placeholders(packing: Packing, edit rows: [Row], count: Size) {
  proved require count <= lanes * rows.size
  claim never panics
  claim kept_in(packing, rows).size == count by { holding_places(packing, rows, count) }

  for level in 0..rows.size {
    for lane in 0..lanes {
      rows[level][lane] = packing.no_quantity() + Int(level * lanes + lane < count)
    }
  }
}

fn Narrow.stage_rows(edit self, edit staged: Staged) {
  proved require are_rows_ready(staged, @plan, @rows), staged.are_odd_ones_right()
  proved require staged.keys.size == columns.key_room, staged.starts.is_empty()
  claim never panics
  claim staged.is_right()

  prove every basket in 0..@plan.count {
    kept_in(staged.packing, @rows[..@plan.first_rows[basket]]).size
      == new_offset(staged.baskets, basket)
  } by {
    joining_rows(staged, @plan, @rows, basket)
  }

  proof joining_rows(staged, @plan, @rows, @plan.count)

  row_count = @plan.first_rows[@plan.count]
  staged.has_keys = true
  staged.line_count =
    close_gaps(@rows[..row_count], staged.packing, edit staged.keys, edit @moved_to)
  staged.starts.grow_to(@plan.count, 0)
  look_up(@plan.first_rows[..@plan.count], @moved_to, edit staged.starts)
}

fn look_up(first_rows: [RowNumber], moved_to: [u16], edit starts: [u16]) {
  require starts.size == first_rows.size, moved_to.size > max_rows
  claim every basket in 0..starts.size { starts[basket] == moved_to[first_rows[basket]] }

  for basket, row in first_rows { starts[basket] = moved_to[row] }
}

type Count = Int where 0 <= it <= max_lines

// Copies the keys that have a quantity to the front of `keys`, and returns how many there are.
simd fn close_gaps(rows: [Row], packing: Packing, edit keys: [Int], edit moved_to: [u16]) -> Size {
  require moved_to.size > rows.size, keys.size == columns.key_room
  proved require kept_in(packing, rows).size <= max_lines
  claim never panics
  claim result == kept_in(packing, rows).size
  claim every at in 0..result { packing.line_of(keys[at]) == kept_in(packing, rows)[at] }
  claim every at in 0..rows.size + 1 { moved_to[at] == kept_in(packing, rows[..at]).size }

  simd512.enable()
  var count: Count = 0
  for at in 0..rows.size {
    invariant count == kept_in(packing, rows[..at]).size
    invariant every done in 0..count {
      packing.line_of(keys[done]) == kept_in(packing, rows[..at])[done]
    }

    var row = [0; lanes]
    for lane in 0..lanes { row[lane] = rows[at][lane] }
    proof keeping_in_parts(packing, rows, at, at + 1)
    proof keeping_in_parts(packing, rows, at + 1, rows.size)
    (packed, kept) = compressed(packing, row)
    edit to = keys[count..][..lanes]
    for lane in 0..lanes { to[lane] = packed[lane] }
    moved_to[at] = u16(count)
    count += kept
  }

  moved_to[rows.size] = u16(count)
  count
}

// A row that begins with those of this one's keys that have a quantity, and how many those are.
inline fn compressed(packing: Packing, row: Row) -> (Row, Int) {
  claim result.1 == kept_in(packing, [row]).size and result.1 <= lanes
  claim every lane in 0..result.1 {
    packing.line_of(result.0[lane]) == kept_in(packing, [row])[lane]
  }

  var packed = [0; lanes]
  kept = lanes_where(lane => packing.has_quantity(row[lane]))
  for lane in 0..lanes { packed[lane] = row[members[kept][lane]] }
  proof {
    prove every lane in 0..lanes {
      has_lane(kept, lane) == (packing.line_of(row[lane]).quantity != 0)
    }

    compressing(packing.lines_of(packed), packing.lines_of(row), kept, lanes)
    lane_sets.members_are_right(kept)
    prove block.keys_of([row]) == row[..]
  }

  (packed, kept.count_ones())
}
