// Combines a sorted stretch's repeated lines, closes the gaps and rewrites its offsets.
//
// A loop for each basket would mispredict its exit nearly every time. So these loops run over
// blocks of lines instead, whatever baskets they're in, and keep a bit for each line.
import masks { bitmask_x64, clear_first_set_bit, first_set_bit }
import ./line { Line }

const block_size = 64

// Scratch space that's reused from one stretch to the next.
pub type Combiner { blocks: List<Block> }

type Block {
  repeats: u64 = 0,    // The lines that match the previous one, and are in its basket.
  kept: u64 = 0,       // The lines that have a quantity once the repeats are pooled.
  moved_to: Size = 0,  // Where the first of those went.
}

pub fn Combiner.new() -> Combiner { Combiner { blocks: [] } }

// Combines the sorted baskets that begin at `starts`, the last of which runs to `end`, and moves
// them down to begin at `to`. Returns where they now end.
pub fn Combiner.combine(
  edit self,
  edit lines: [Line],
  edit starts: [Int],
  end: Size,
  to: Size,
) -> Size {
  require not starts.is_empty(), to <= starts[0] <= end <= lines.size

  from = starts[0]
  @find_matches(lines[from..end])

  // A basket's first line is no repeat, even if it matches the last line of the one before.
  for start in starts {
    @blocks[block_of(start - from)].repeats &= ~bit_of(start - from)
  }

  @pool_repeats(edit lines[from..end])
  new_end = @close_gaps(edit lines, from, end, to)
  for edit start in starts { start = @new_position(start - from) }

  new_end
}

fn block_of(at: Size) -> Size { at / block_size }
fn bit_of(at: Size) -> u64 { u64(1) << (at % block_size) }

// The last block is never full, so that an empty basket at the very end has a bit too.
simd fn Combiner.find_matches(edit self, stretch: [Line]) {
  @blocks.clear()
  var carry: u64 = 0
  for first in 0..=stretch.size by block_size {
    matches = matches_with_next(stretch[first..])
    @blocks.push(Block { repeats: (matches <<% 1) | carry })
    carry = matches >> (block_size - 1)
  }
}

// A bit for each line of the first block that has the same product and price as the next line.
inline fn matches_with_next(lines: [Line]) -> u64 {
  if lines.size > block_size { return bitmask_x64(at => is_match(lines[at], lines[at + 1])) }
  var mask: u64 = 0
  for at in 0..lines.size - 1 { mask |= u64(is_match(lines[at], lines[at + 1])) << at }
  mask
}

fn is_match(a: Line, b: Line) -> Bool { (a.product == b.product) & (a.price == b.price) }

fn Combiner.pool_repeats(self, edit stretch: [Line]) {
  var carry: u64 = 0
  for index, block in @blocks {
    var first_repeats = block.repeats & ~((block.repeats <<% 1) | carry)
    carry = block.repeats >> (block_size - 1)
    while first_repeats != 0 {
      second = index * block_size + first_set_bit(first_repeats)
      var end = second + 1
      while (@blocks[block_of(end)].repeats & bit_of(end)) != 0 { end += 1 }
      pool(edit stretch[second - 1..end])
      first_repeats = clear_first_set_bit(first_repeats)
    }
  }
}

// Moves the quantities of matching lines into as few as can hold them, and leaves 0 in the rest.
fn pool(edit matching: [Line]) {
  claim total_quantity(matching) == total_quantity(old matching)

  var rest = 0
  for at, line in matching {
    invariant rest == total_quantity(matching[..at]) and fits(rest, at)

    rest += line.quantity
  }

  for at in 0..matching.size {
    invariant total_quantity(matching[..at]) + rest == total_quantity(old matching)
    invariant fits(rest, matching.size - at)

    matching[at].quantity = i32(rest.clamp(i32.min_value(), i32.max_value()))
    rest -= matching[at].quantity
  }
}

spec fn total_quantity(lines: [Line]) -> Int { lines.sum(line => line.quantity) }

spec fn fits(total: Int, line_count: Int) -> Bool {
  line_count * i32.min_value() <= total <= line_count * i32.max_value()
}

// Moves the lines in from..end that have a quantity down to `to`, and returns where they end.
simd fn Combiner.close_gaps(
  edit self,
  edit lines: [Line],
  from: Size,
  end: Size,
  to: Size,
) -> Size {
  require end <= lines.size

  var next = to
  for index, edit block in @blocks {
    first = from + index * block_size
    block.kept = with_quantity(lines[first..end])
    block.moved_to = next
    var to_move = block.kept
    while to_move != 0 {
      lines[next] = lines[first + first_set_bit(to_move)]
      next += 1
      to_move = clear_first_set_bit(to_move)
    }
  }

  next
}

// A bit for each line of the first block whose quantity isn't 0.
inline fn with_quantity(lines: [Line]) -> u64 {
  if lines.size >= block_size { return bitmask_x64(at => lines[at].quantity != 0) }
  var mask: u64 = 0
  for at, line in lines { mask |= u64(line.quantity != 0) << at }
  mask
}

// Where this line of the stretch went, or would have gone if it had been kept.
fn Combiner.new_position(self, at: Size) -> Int {
  block = @blocks[block_of(at)]
  block.moved_to + (block.kept & (bit_of(at) - 1)).count_ones()
}
