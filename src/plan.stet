// Groups a stretch's baskets by height, which is how many rows of eight keys they fill, and gives
// each basket its own rows.
import cpu/simd512
import ./block { Row, lanes }
import ./fetcher { Fetcher }
import ./lane_sets { has_lane, lanes_where, members }
import ./network
import ./proofs/counting
import ./stretch { max_baskets, max_lines }

part proofs/plan

// A packed basket is short up to the first of these heights, tall up to the second, and then long.
// Those are 24 lines and 256.
pub const max_short_height = 3
pub const max_tall_height = network.max_size

pub const max_rows = max_lines / lanes + max_baskets

pub type Basket = u16 where it < max_baskets
pub type Position = u16 where it <= max_lines
pub type RowNumber = u16 where it <= max_rows

type QueueSize = Int where 0 <= it <= max_baskets
type Queue = [Basket; max_baskets + lanes]

pub type Heights = [RowNumber; max_baskets]

pub type Plan {
  pub readonly count: QueueSize = 0,  // How many baskets it has.

  // These two have an entry after the last basket's, for where that one ends.
  pub readonly starts: [Position; max_baskets + 1] = [0; max_baskets + 1],
  pub readonly first_rows: [RowNumber; max_baskets + 1] = [0; max_baskets + 1],

  pub readonly heights: Heights = [0; max_baskets],
  pub readonly last_lanes: [u8; max_baskets] = [0; max_baskets],  // Those in use in its last row.

  // There's a queue for each short height, and then one for all the taller baskets.
  queues: [Queue; max_short_height + 1] = [[0; max_baskets + lanes]; max_short_height + 1],
  queue_sizes: [QueueSize; max_short_height + 1] = [0; max_short_height + 1],

  pub readonly tall: List<Basket> = [],  // In full batches, with the tallest first.
  pub readonly long: List<Basket> = [],
}
  claim @first_rows[0] == 0

// Whether each basket has just enough rows, and shares none of them.
pub spec fn Plan.has_own_rows(self) -> Bool {
  @is_measured(@count) and never_falls(@starts, @count) and never_falls(@first_rows, @count)
}

// A basket's share of the stretch's lines or keys.
pub spec fn Plan.part_of<T: Exact>(self, items: [T], basket: Int) -> List<T> {
  require 0 <= basket < max_baskets

  (start, end) = (Int(@starts[basket]), Int(@starts[basket + 1]))
  if start <= end <= items.size { items[start..end] } else { [] }
}

pub spec fn Plan.rows_of(self, rows: [Row], basket: Int) -> List<Row> {
  require 0 <= basket < max_baskets

  (start, end) = (Int(@first_rows[basket]), Int(@first_rows[basket + 1]))
  if start <= end <= rows.size { rows[start..end] } else { [] }
}

// Whether each basket is also in the queue for its height.
pub spec fn Plan.is_ready(self) -> Bool {
  @has_own_rows()
    and (every height in 1..=max_short_height {
      lists(@short(height), @heights, @count, height, height)
    })
    and @has_taller_in_order()
    and @tall.size % lanes == 0
}

pub spec fn Plan.size_of(self, basket: Int) -> Int {
  require 0 <= basket < max_baskets

  @starts[basket + 1] - @starts[basket]
}

pub spec fn Plan.is_measured(self, count: Int) -> Bool {
  count <= max_baskets and every basket in 0..count {
    @heights[basket] == (@size_of(basket) + lanes - 1) / lanes
      and @first_rows[basket + 1] == @first_rows[basket] + @heights[basket]
      and @last_lanes[basket] == last_lanes_of(@size_of(basket))
  }
}

pub spec fn last_lanes_of(size: Int) -> Int { (2 << (max(size + lanes - 1, 0) % lanes)) - 1 }

pub spec fn Plan.has_taller_in_order(self) -> Bool {
  lists(@tall, @heights, @count, max_short_height + 1, max_tall_height)
    and is_tallest_first(@tall, @heights)
    and lists(@long, @heights, @count, max_tall_height + 1, max_rows)
    and has_no_repeats(@long)
}

pub spec fn never_falls(bounds: [u16], count: Int) -> Bool {
  count < bounds.size and every j in 0..count + 1 {
    every i in 0..j { bounds[i] <= bounds[j] }
  }
}

// Whether a queue has just those of the first `count` baskets whose heights are in this range.
pub spec fn lists(queue: [Basket], heights: Heights, count: Int, low: Int, high: Int) -> Bool {
  count <= max_baskets
    and (every at in 0..queue.size { queue[at] < count and low <= heights[queue[at]] <= high })
    and every basket in 0..count {
      not (low <= heights[basket] <= high) or queue.has(u16(basket))
    }
}

pub spec fn has_no_repeats(queue: [Basket]) -> Bool {
  every j in 0..queue.size {
    every i in 0..j { queue[i] != queue[j] }
  }
}

pub spec fn is_tallest_first(queue: [Basket], heights: Heights) -> Bool {
  every j in 0..queue.size {
    every i in 0..j { heights[queue[i]] >= heights[queue[j]] }
  }
}

spec fn Plan.is_queued(self, queue: Int, size: QueueSize, count: Int) -> Bool {
  require 0 <= queue <= max_short_height

  high = if queue < max_short_height { queue + 1 } else { max_rows }
  lists(@queues[queue][..size], @heights, count, queue + 1, high)
    and (queue < max_short_height or has_no_repeats(@queues[queue][..size]))
}

pub fn Plan.new() -> Plan { Plan {} }

// The baskets of one short height, in full batches.
pub inline fn Plan.short(self, height: Size) -> [Basket] {
  @queues[height - 1][..@queue_sizes[height - 1].round_up(lanes)]
}

// Plans the baskets that begin at `offsets`, which have `line_count` lines in all.
pub fn Plan.fill(edit self, offsets: [Int], line_count: Position, fetcher: Fetcher) {
  require 0 < offsets.size <= max_baskets
  proved require stretch.are_starts(offsets, line_count)
  claim never panics
  claim @is_ready() and @count == offsets.size and @starts[@count] == line_count
  claim every basket in 0..offsets.size { @starts[basket] == offsets[basket] - offsets[0] }

  @count = offsets.size
  groups = offsets.size.ceil_div(lanes)
  subtract_first(offsets, edit @starts[..offsets.size])
  @starts[offsets.size..=groups * lanes].fill(line_count)
  @enqueue(groups, fetcher)
  @order_taller()

  // Any spare lanes of a batch sort the last basket again, and store the same answer over it.
  fill_out(edit @queues[0], @queue_sizes[0])
  fill_out(edit @queues[1], @queue_sizes[1])
  fill_out(edit @queues[2], @queue_sizes[2])
  if @tall.last() is some(last) { @tall.grow_to(@tall.size.round_up(lanes), last) }
  prove lists(@short(1), @heights, @count, 1, 1)
  prove lists(@short(2), @heights, @count, 2, 2)
  prove lists(@short(3), @heights, @count, 3, 3)
}

inline fn fill_out(edit queue: Queue, size: QueueSize) {
  claim every at in 0..size.round_up(lanes) { queue[at] == (old queue)[min(at, size - 1)] }

  if size > 0 { queue[size..size + lanes].fill(queue[size - 1]) }
}

simd fn subtract_first(offsets: [Int], edit starts: [Position]) {
  require starts.size == offsets.size, offsets.size > 0
  proved require every offset in offsets { 0 <= offsets[0] <= offset <= offsets[0] + max_lines }
  proved require offsets[0] <= Size.largest()
  claim never panics
  claim every at in 0..offsets.size { starts[at] == offsets[at] - offsets[0] }

  simd512.enable()
  first: Size = offsets[0]
  for at, offset in offsets { starts[at] = u16(offset - first) }
}

// Measures and queues the baskets in groups of eight.
simd fn Plan.enqueue(edit self, groups: Size, fetcher: Fetcher) {
  require groups <= max_baskets / lanes
  proved require never_falls(@starts, groups * lanes)
  claim never panics
  claim @is_measured(groups * lanes)
  claim every queue in 0..=max_short_height {
    @is_queued(queue, @queue_sizes[queue], groups * lanes)
  }

  simd512.enable()
  var sizes = [QueueSize(0); max_short_height + 1], rows_before = [RowNumber(0); lanes]
  for group in 0..groups {
    invariant @first_rows[0] == 0 and @is_measured(group * lanes)
    invariant every lane in 0..lanes { rows_before[lane] == @first_rows[group * lanes] }
    invariant @first_rows[group * lanes] * lanes <= @starts[group * lanes] + group * lanes * lanes
    invariant every queue in 0..=max_short_height { sizes[queue] <= group * lanes }
    invariant @is_queued(0, sizes[0], group * lanes)
    invariant @is_queued(1, sizes[1], group * lanes)
    invariant @is_queued(2, sizes[2], group * lanes)
    invariant @is_queued(3, sizes[3], group * lanes)

    first = group * lanes
    fetcher.fetch_offset(first)
    var heights = [u16(0); lanes], last_lanes = [u8(0); lanes]
    for lane in 0..lanes {
      rounded = @starts[first + lane + 1] + (lanes - 1) - @starts[first + lane]
      heights[lane] = rounded / lanes
      last_lanes[lane] = u8((u16(2) << (rounded % lanes)) - 1)
    }

    var ends = running_totals(heights)
    for lane in 0..lanes { ends[lane] += rows_before[lane] }
    for lane in 0..lanes { @first_rows[first + lane + 1] = ends[lane] }
    for lane in 0..lanes { rows_before[lane] = ends[lanes - 1] }
    for lane in 0..lanes { @heights[first + lane] = heights[lane] }
    for lane in 0..lanes { @last_lanes[first + lane] = last_lanes[lane] }

    add(edit @queues[0], edit sizes[0], first, lanes_where(lane => heights[lane] == 1))
    add(edit @queues[1], edit sizes[1], first, lanes_where(lane => heights[lane] == 2))
    add(edit @queues[2], edit sizes[2], first, lanes_where(lane => heights[lane] == 3))
    add(edit @queues[3], edit sizes[3], first, lanes_where(lane => heights[lane] > 3))
  }

  @queue_sizes = sizes
}

inline fn running_totals(values: [u16; lanes]) -> [u16; lanes] {
  claim result[0] == values[0]
  claim every lane in 1..lanes { result[lane] == result[lane - 1] + values[lane] }

  plus_earlier<4>(plus_earlier<2>(plus_earlier<1>(values)))
}

inline fn plus_earlier<distance>(values: [u16; lanes]) -> [u16; lanes] {
  var sums = [u16(0); lanes]
  for lane in 0..lanes {
    sums[lane] = if lane < distance { 0 } else { values[lane - distance] }
  }

  for lane in 0..lanes { sums[lane] += values[lane] }
  sums
}

// Queues some of the eight baskets from `first` on.
inline fn add(edit queue: Queue, edit size: QueueSize, first: Size, chosen: u8) {
  proved require size <= first, first + lanes <= max_baskets
  claim old size <= size <= old size + lanes
  claim has_no_repeats(queue[old size..size])
  claim every at in 0..size {
    if at < old size { queue[at] == (old queue)[at] } else { has_lane(chosen, queue[at] - first) }
  }

  claim every lane in 0..lanes {
    not has_lane(chosen, lane) or queue[..size].has(u16(first + lane))
  } by {
    prove queue[..size][old size + lane_sets.rank(chosen, lane)] == first + lane
  }

  proof lane_sets.members_are_right(chosen)
  var baskets = [Basket(0); lanes]
  for lane in 0..lanes { baskets[lane] = u16(first) + members[chosen][lane] }
  for lane in 0..lanes { queue[size + lane] = baskets[lane] }
  size += chosen.count_ones()
}

// Divides the last queue into the long baskets and the tall ones, which get a counting sort.
fn Plan.order_taller(edit self) {
  proved require @is_queued(max_short_height, @queue_sizes[max_short_height], @count)
  claim never panics
  claim @has_taller_in_order()

  taller = @queues[max_short_height][..@queue_sizes[max_short_height]]
  spec digits = digits_of(taller, @heights)
  var places = [u32(0); max_tall_height + 1], count: u32 = 0
  @long.clear()
  for at, basket in taller {
    invariant every height in 0..=max_tall_height {
      places[height] == counting.equal(digits[..at], -height)
    }

    invariant @long == taller[..at].filter(one => @heights[one] > max_tall_height)
    invariant has_no_repeats(@long)

    if @heights[basket] > max_tall_height {
      @long.push(basket)
    } else {
      places[@heights[basket]] += 1
    }
  }

  for height in reverse 0..max_tall_height + 1 {
    invariant count == counting.below(digits, 1 - height)
    invariant every other in 0..=max_tall_height {
      places[other]
        == if other < height {
          counting.equal(digits, -other)
        } else {
          counting.below(digits, -other)
        }
    }

    proof counting.buckets_touch(digits, -height)
    count += replace(edit places[height], count)
  }

  @tall.clear()
  @tall.grow_to(count, 0)
  proof counting.places_differ(digits)
  for at, basket in taller {
    invariant are_placed(@tall, taller, digits, at)
    invariant every height in 0..=max_tall_height {
      places[height] == counting.below(digits, -height) + counting.equal(digits[..at], -height)
    }

    if @heights[basket] > max_tall_height { continue }
    edit place = places[@heights[basket]]
    prove place == counting.place(digits, at) by { unfold counting.place(digits, at) }
    proof counting.buckets_are_in_order(digits, digits[at] + 1, 1)
    @tall[place] = basket
    place += 1
  }

  proof placing_orders_the_tall(@tall, taller, @heights, @count)
}
