// Groups a stretch's baskets by how many rows of eight keys they fill, and gives each its own rows.
import cpu/simd512
import ./block { lanes }
import ./network
import ./stretch { max_baskets, max_lines }

// There's a queue for each number of rows up to this, and one more for all the longer baskets.
pub const max_height = network.max_size
pub const long = max_height + 1

pub const max_rows = max_lines / lanes + max_baskets

pub type Basket = u16 where it < max_baskets
pub type Position = u16 where it <= max_lines
pub type RowNumber = u16 where it <= max_rows

// Where each queue begins. It has room for as many baskets of its height as a stretch can hold.
const queue_starts: [u16; long + 2] = lay_out_queues()
const queue_room = 2 * max_baskets + 5 * max_lines / lanes

fn lay_out_queues() -> [u16; long + 2] {
  var starts = [u16(0); long + 2]
  for height in 0..=long {
    room = if height <= 1 { max_baskets } else { max_lines / (lanes * (height - 1)) }
    starts[height + 1] = starts[height] + u16(room)
  }

  starts
}

pub type Plan {
  // These two have one more entry than there are baskets, for where the last one ends.
  pub readonly starts: [Position; max_baskets + 1] = [0; max_baskets + 1],
  pub readonly first_rows: [RowNumber; max_baskets + 1] = [0; max_baskets + 1],
  pub readonly heights: [RowNumber; max_baskets] = [0; max_baskets],
  // A bit for each key in the last row.
  pub readonly last_lanes: [u8; max_baskets] = [0; max_baskets],
  queues: [Basket; queue_room] = [0; queue_room],
  queue_ends: [u16; long + 2] = queue_starts,
}

pub fn Plan.new() -> Plan { Plan {} }

// Plans the baskets that begin at `offsets`, which have `line_count` lines in all.
pub simd fn Plan.fill(edit self, offsets: [Int], line_count: Position) {
  require 0 < offsets.size <= max_baskets

  simd512.enable()
  first = offsets[0]
  for basket, offset in offsets { @starts[basket] = u16(offset - first) }
  @starts[offsets.size] = line_count
  for basket in 0..offsets.size {
    size = @starts[basket + 1] - @starts[basket]
    @heights[basket] = (size + lanes - 1) / lanes
    @last_lanes[basket] = u8((u16(2) << ((size + lanes - 1) % lanes)) - 1)
  }

  var ends = copy queue_starts, row: RowNumber = 0
  for basket in 0..offsets.size {
    height = @heights[basket]
    edit end = ends[min(height, long)]
    @queues[end] = u16(basket)
    end += 1
    @first_rows[basket] = row
    row += height
  }

  @first_rows[offsets.size] = row
  @queue_ends = ends
}

pub fn Plan.queue(self, height: Size) -> [Basket] {
  @queues[queue_starts[height]..@queue_ends[height]]
}
