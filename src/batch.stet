// Sorts short runs of lines that all have one size, eight at a time, with one in each vector lane.
import ./line { Line, sort_key }
import ./model { is_sorted_form }
import ./network { Exchange, max_size }

part proofs/batch

const lanes = 8

// Row i of each field has line i of every lane's run.
type RunBatch {
  products: [[u32; lanes]; max_size] = [[0; lanes]; max_size],
  prices: [[i32; lanes]; max_size] = [[0; lanes]; max_size],
  quantities: [[i32; lanes]; max_size] = [[0; lanes]; max_size],
}

// Whether the runs are within the lines, and any two of them are either the same or apart.
pub spec fn are_runs(starts: [Size], size: Size, line_count: Int) -> Bool {
  (every start in starts { start + size <= line_count }) and every a in starts {
    every b in starts { a == b or a + size <= b or b + size <= a }
  }
}

pub spec fn is_run_sorted(after: [Line], before: [Line], start: Int, size: Int) -> Bool {
  0 <= start <= start + size <= before.size
    and after.size == before.size
    and is_sorted_form(after[start..start + size], before[start..start + size])
}

// Whether these runs have been sorted, and the other lines left alone.
pub spec fn are_sorted(after: [Line], before: [Line], starts: [Size], size: Size) -> Bool {
  after.size == before.size
    and (every start in starts { is_run_sorted(after, before, start, size) })
    and every at in 0..after.size {
      after[at] == before[at] or any start in starts { start <= at < start + size }
    }
}

// Sorts the `size` lines at each of `starts`. The runs mustn't overlap.
// Meanwhile it fetches the lines that are `lookahead` further on into the cache.
pub simd fn sort_runs(edit lines: [Line], starts: [Size], size: Size, lookahead: Size) {
  require size <= max_size
  proved require are_runs(starts, size, lines.size)
  claim never panics
  claim are_sorted(lines, old lines, starts, size)

  var batch = RunBatch {}, lane_starts = [Size(0); lanes]
  for number in 0..starts.size.ceil_div(lanes) {
    invariant are_sorted(lines, old lines, starts[..min(number * lanes, starts.size)], size)

    // Any spare lanes sort the last run again, and store the same answer over it.
    chunk = starts[number * lanes..min(number * lanes + lanes, starts.size)]
    for lane in 0..lanes { lane_starts[lane] = chunk[min(lane, chunk.size - 1)] }
    spec before = lines

    // allow(slow-guard): testing the eight starts here saves testing every line.
    batch.sort(edit lines, lane_starts, size, lookahead)
    proof sorting_more(lines, before, old lines, starts[..number * lanes], chunk, size)
  }
}

inline fn RunBatch.sort(
  edit self,
  edit lines: [Line],
  starts: [Size; lanes],
  size: Size,
  lookahead: Size,
) {
  require size <= max_size, every lane in 0..lanes { starts[lane] + size <= lines.size }
  proved require are_runs(starts, size, lines.size)
  claim never panics
  claim are_sorted(lines, old lines, starts, size)

  @load(lines, starts, size)
  @sort_lanes(size)
  @store(edit lines, starts, size, lookahead)
  prove every start in starts { is_run_sorted(lines, old lines, start, size) } by {
    if starts.find_last_where(one => one == start) is some(lane) {
      prove lines[start..start + size] == @lines_in(lane, size)
    }
  }
}

inline fn RunBatch.load(edit self, lines: [Line], starts: [Size; lanes], size: Size) {
  proved require size <= max_size, are_runs(starts, size, lines.size)
  claim never panics
  claim every lane in 0..lanes {
    @lines_in(lane, size) == lines[starts[lane]..starts[lane] + size]
  }

  // With the loops this way round, the compiler transposes eight rows at a time in registers.
  for row in 0..size {
    for lane in 0..lanes {
      invariant every done in 0..lane { @line(row, done) == lines[starts[done] + row] }

      line = lines[starts[lane] + row]
      @products[row][lane] = line.product
      @prices[row][lane] = line.price
      @quantities[row][lane] = line.quantity
    }
  }
}

inline fn RunBatch.sort_lanes(edit self, size: Size) {
  proved require size <= max_size
  claim never panics
  claim every lane in 0..lanes {
    is_sorted_form(@lines_in(lane, size), (old self).lines_in(lane, size))
  } by {
    arriving(@lines_in(lane, size), (old self).lines_in(lane, size))
  }

  proof network.networks_stay_inside(size)
  for at, exchange in network.for_size[size] {
    invariant every lane in 0..lanes {
      is_on_course(@lines_in(lane, size), (old self).lines_in(lane, size), at)
    }

    spec before = self
    @compare_and_swap(exchange)
    prove every lane in 0..lanes {
      is_on_course(@lines_in(lane, size), (old self).lines_in(lane, size), at + 1)
    } by {
      prove @lines_in(lane, size) == exchanged(before.lines_in(lane, size), exchange)
      exchanging(before.lines_in(lane, size), (old self).lines_in(lane, size), at)
    }
  }
}

inline fn RunBatch.store(
  self,
  edit lines: [Line],
  starts: [Size; lanes],
  size: Size,
  lookahead: Size,
) {
  proved require size <= max_size, are_runs(starts, size, lines.size)
  claim never panics
  claim @is_stored(lines, old lines, starts, size, 0)

  for row in 0..size {
    for lane in 0..lanes {
      invariant @is_stored(lines, old lines, starts, row, lane)

      lines.prefetch(starts[lane] + row + lookahead)
      lines[starts[lane] + row] = Line {
        product: @products[row][lane],
        price: @prices[row][lane],
        quantity: @quantities[row][lane],
      }
    }
  }
}

inline fn RunBatch.compare_and_swap(edit self, exchange: Exchange) {
  proved require exchange.low < exchange.high
  claim every row in 0..max_size {
    row == exchange.low or row == exchange.high or @has_row_of(old self, row)
  }

  claim every lane in 0..lanes {
    (@line(exchange.low, lane), @line(exchange.high, lane)) == (old self).in_order(exchange, lane)
  }

  Exchange { low, high } = exchange
  var low_product = @products[low], high_product = @products[high]
  var low_price = @prices[low], high_price = @prices[high]
  var low_quantity = @quantities[low], high_quantity = @quantities[high]
  for lane in 0..lanes {
    (a, b) = (low_product[lane], high_product[lane])
    should_swap = (a > b) | ((a == b) & (low_price[lane] > high_price[lane]))
    (low_product[lane], high_product[lane]) = (min(a, b), max(a, b))
    swap_if(should_swap, edit low_price[lane], edit high_price[lane])
    swap_if(should_swap, edit low_quantity[lane], edit high_quantity[lane])
  }

  (@products[low], @products[high]) = (low_product, high_product)
  (@prices[low], @prices[high]) = (low_price, high_price)
  (@quantities[low], @quantities[high]) = (low_quantity, high_quantity)
}

// In vector code, this is faster than choosing each of the two values with an `if`.
inline fn swap_if(should_swap: Bool, edit a: i32, edit b: i32) {
  claim (a, b) == if should_swap { (old b, old a) } else { (old a, old b) }

  difference = if should_swap { a ^ b } else { 0 }
  a ^= difference
  b ^= difference
}
