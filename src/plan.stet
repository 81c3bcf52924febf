// Groups a stretch's baskets by height, which is how many rows of eight keys they fill, and gives
// each basket its own rows.
import cpu/simd512
import ./block { lanes }
import ./fetcher { Fetcher }
import ./lane_sets { lanes_where, members }
import ./network
import ./stretch { max_baskets, max_lines }

// A basket is short up to the first of these heights, tall up to the second, and then long.
pub const max_short_height = 3
pub const max_height = network.max_size

pub const max_rows = max_lines / lanes + max_baskets

pub type Basket = u16 where it < max_baskets
pub type Position = u16 where it <= max_lines
pub type RowNumber = u16 where it <= max_rows

type QueueSize = Int where 0 <= it <= max_baskets
type Queue = [Basket; max_baskets + lanes]

pub type Plan {
  // These two have an entry after the last basket's, for where that one ends.
  pub readonly starts: [Position; max_baskets + 1] = [0; max_baskets + 1],
  pub readonly first_rows: [RowNumber; max_baskets + 1] = [0; max_baskets + 1],

  pub readonly heights: [RowNumber; max_baskets] = [0; max_baskets],
  pub readonly last_lanes: [u8; max_baskets] = [0; max_baskets],  // Those in use in its last row.

  // There's a queue for each short height, and then one for all the taller baskets.
  queues: [Queue; max_short_height + 1] = [[0; max_baskets + lanes]; max_short_height + 1],
  queue_sizes: [QueueSize; max_short_height + 1] = [0; max_short_height + 1],

  pub readonly tall: List<Basket> = [],  // In full batches, with the tallest first.
  pub readonly long: List<Basket> = [],
}

pub fn Plan.new() -> Plan { Plan {} }

// The baskets of one short height, in full batches.
pub inline fn Plan.short(self, height: Size) -> [Basket] {
  @queues[height - 1][..@queue_sizes[height - 1].round_up(lanes)]
}

// Plans the baskets that begin at `offsets`, which have `line_count` lines in all.
pub fn Plan.fill(edit self, offsets: [Int], line_count: Position, fetcher: Fetcher) {
  require 0 < offsets.size <= max_baskets

  groups = offsets.size.ceil_div(lanes)
  subtract_first(offsets, edit @starts[..offsets.size])
  @starts[offsets.size..=groups * lanes].fill(line_count)
  @enqueue(groups, fetcher)
  @order_taller()

  // Any spare lanes of a batch sort the last basket again, and store the same answer over it.
  for queue, size in @queue_sizes[..max_short_height] {
    if size > 0 {
      @queues[queue][size..size + lanes].fill(@queues[queue][size - 1])
    }
  }

  if @tall.last() is some(last) { @tall.grow_to(@tall.size.round_up(lanes), last) }
}

simd fn subtract_first(offsets: [Int], edit starts: [Position]) {
  require starts.size == offsets.size, offsets.size > 0

  simd512.enable()
  first: Size = offsets[0]
  for at, offset in offsets { starts[at] = u16(offset - first) }
}

// Measures and queues the baskets in groups of eight.
simd fn Plan.enqueue(edit self, groups: Size, fetcher: Fetcher) {
  require groups <= max_baskets / lanes

  simd512.enable()
  var sizes = [QueueSize(0); max_short_height + 1], rows_before = [RowNumber(0); lanes]
  for group in 0..groups {
    first = group * lanes
    fetcher.fetch_offset(first)
    var heights = [u16(0); lanes], last_lanes = [u8(0); lanes]
    for lane in 0..lanes {
      rounded = @starts[first + lane + 1] + (lanes - 1) - @starts[first + lane]
      heights[lane] = rounded / lanes
      last_lanes[lane] = u8((u16(2) << (rounded % lanes)) - 1)
    }

    var ends = running_totals(heights)
    for lane in 0..lanes { ends[lane] += rows_before[lane] }
    for lane in 0..lanes { @first_rows[first + lane + 1] = ends[lane] }
    for lane in 0..lanes { rows_before[lane] = ends[lanes - 1] }
    for lane in 0..lanes { @heights[first + lane] = heights[lane] }
    for lane in 0..lanes { @last_lanes[first + lane] = last_lanes[lane] }

    add(edit @queues[0], edit sizes[0], first, lanes_where(lane => heights[lane] == 1))
    add(edit @queues[1], edit sizes[1], first, lanes_where(lane => heights[lane] == 2))
    add(edit @queues[2], edit sizes[2], first, lanes_where(lane => heights[lane] == 3))
    add(edit @queues[3], edit sizes[3], first, lanes_where(lane => heights[lane] > 3))
  }

  @queue_sizes = sizes
}

inline fn running_totals(values: [u16; lanes]) -> [u16; lanes] {
  plus_earlier<4>(plus_earlier<2>(plus_earlier<1>(values)))
}

inline fn plus_earlier<distance>(values: [u16; lanes]) -> [u16; lanes] {
  var sums = [u16(0); lanes]
  for lane in 0..lanes {
    sums[lane] = if lane < distance { 0 } else { values[lane - distance] }
  }

  for lane in 0..lanes { sums[lane] += values[lane] }
  sums
}

// Queues some of the eight baskets from `first` on.
inline fn add(edit queue: Queue, edit size: QueueSize, first: Size, chosen: u8) {
  var baskets = [Basket(0); lanes]
  for lane in 0..lanes { baskets[lane] = u16(first) + members[chosen][lane] }
  for lane in 0..lanes { queue[size + lane] = baskets[lane] }
  size += chosen.count_ones()
}

// Divides the last queue into the long baskets and the tall ones, which get a counting sort.
fn Plan.order_taller(edit self) {
  taller = @queues[max_short_height][..@queue_sizes[max_short_height]]
  var places = [u32(0); max_height + 1], count: u32 = 0
  @long.clear()
  for basket in taller {
    if @heights[basket] > max_height { @long.push(basket) } else { places[@heights[basket]] += 1 }
  }

  for height in reverse 0..=max_height { count += replace(edit places[height], count) }

  @tall.clear()
  @tall.grow_to(count, 0)
  for basket in taller {
    if @heights[basket] > max_height { continue }
    edit place = places[@heights[basket]]
    @tall[place] = basket
    place += 1
  }
}
