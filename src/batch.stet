// Sorts short runs of lines that all have one size, eight at a time, with one in each vector lane.
import ./line { Line }
import ./network { Exchange, max_size }

const lanes = 8

// Row i of each field has line i of every lane's run.
type Batch {
  products: [[u32; lanes]; max_size] = [[0; lanes]; max_size],
  prices: [[i32; lanes]; max_size] = [[0; lanes]; max_size],
  quantities: [[i32; lanes]; max_size] = [[0; lanes]; max_size],
}

// Sorts the `size` lines at each of `starts`. The runs mustn't overlap.
pub simd fn sort_runs(edit lines: [Line], starts: [Size], size: Size) {
  require size <= max_size

  var batch = Batch {}
  for chunk in starts.chunks(lanes) {
    // A short last chunk leaves stale lines in some lanes. They're sorted too, but never stored.
    for lane, start in chunk { batch.load(lane, lines[start..start + size]) }
    for exchange in network.for_size[size] { batch.exchange(exchange) }
    for lane, start in chunk { batch.store(lane, edit lines[start..start + size]) }
  }
}

inline fn Batch.load(edit self, lane: Int, run: [Line]) {
  require 0 <= lane < lanes, run.size <= max_size

  for row, line in run {
    @products[row][lane] = line.product
    @prices[row][lane] = line.price
    @quantities[row][lane] = line.quantity
  }
}

inline fn Batch.store(self, lane: Int, edit run: [Line]) {
  require 0 <= lane < lanes, run.size <= max_size

  for row in 0..run.size {
    run[row] = Line {
      product: @products[row][lane],
      price: @prices[row][lane],
      quantity: @quantities[row][lane],
    }
  }
}

inline fn Batch.exchange(edit self, exchange: Exchange) {
  Exchange { low, high } = exchange
  var swaps = [i32(0); lanes]
  for lane in 0..lanes {
    is_later_product = @products[low][lane] > @products[high][lane]
    is_same_product = @products[low][lane] == @products[high][lane]
    is_higher_price = @prices[low][lane] > @prices[high][lane]
    swaps[lane] = if is_later_product | (is_same_product & is_higher_price) { -1 } else { 0 }
  }

  swap_lanes(edit @products, exchange, swaps)
  swap_lanes(edit @prices, exchange, swaps)
  swap_lanes(edit @quantities, exchange, swaps)
}

// Swaps two rows' values in the lanes where `swaps` is negative.
inline fn swap_lanes<T: Plain>(
  edit rows: [[T; lanes]; max_size],
  exchange: Exchange,
  swaps: [i32; lanes],
) {
  var low = rows[exchange.low], high = rows[exchange.high]
  for lane in 0..lanes {
    (a, b) = (low[lane], high[lane])
    low[lane] = if swaps[lane] < 0 { b } else { a }
    high[lane] = if swaps[lane] < 0 { a } else { b }
  }

  rows[exchange.low] = low
  rows[exchange.high] = high
}
