// Sorts short runs of lines that all have one size, eight at a time, with one in each vector lane.
import ./line { Line }
import ./network { Exchange, max_size }

const lanes = 8

// Row i of each field has line i of every lane's run.
type Batch {
  products: [[u32; lanes]; max_size] = [[0; lanes]; max_size],
  prices: [[i32; lanes]; max_size] = [[0; lanes]; max_size],
  quantities: [[i32; lanes]; max_size] = [[0; lanes]; max_size],
}

// Sorts the `size` lines at each of `starts`. The runs mustn't overlap.
// Meanwhile it fetches the lines that are `lookahead` further on into the cache.
pub simd fn sort_runs(edit lines: [Line], starts: [Size], size: Size, lookahead: Size) {
  require size <= max_size

  var batch = Batch {}, lane_starts = [Size(0); lanes]
  for chunk in starts.chunks(lanes) {
    // Any spare lanes sort the last run again, and store the same answer over it.
    for lane in 0..lanes { lane_starts[lane] = chunk[min(lane, chunk.size - 1)] }
    batch.sort(edit lines, lane_starts, size, lookahead)
  }
}

inline fn Batch.sort(
  edit self,
  edit lines: [Line],
  starts: [Size; lanes],
  size: Size,
  lookahead: Size,
) {
  require size <= max_size, every lane in 0..lanes { starts[lane] + size <= lines.size }

  // With the loops this way round, the compiler transposes eight rows at a time in registers.
  for row in 0..size {
    for lane in 0..lanes {
      line = lines[starts[lane] + row]
      @products[row][lane] = line.product
      @prices[row][lane] = line.price
      @quantities[row][lane] = line.quantity
    }
  }

  for exchange in network.for_size[size] { @compare_and_swap(exchange) }

  for row in 0..size {
    for lane in 0..lanes {
      lines.prefetch(starts[lane] + row + lookahead)
      lines[starts[lane] + row] = Line {
        product: @products[row][lane],
        price: @prices[row][lane],
        quantity: @quantities[row][lane],
      }
    }
  }
}

inline fn Batch.compare_and_swap(edit self, exchange: Exchange) {
  Exchange { low, high } = exchange
  var low_product = @products[low], high_product = @products[high]
  var low_price = @prices[low], high_price = @prices[high]
  var low_quantity = @quantities[low], high_quantity = @quantities[high]
  for lane in 0..lanes {
    (a, b) = (low_product[lane], high_product[lane])
    should_swap = (a > b) | ((a == b) & (low_price[lane] > high_price[lane]))
    (low_product[lane], high_product[lane]) = (min(a, b), max(a, b))
    swap_if(should_swap, edit low_price[lane], edit high_price[lane])
    swap_if(should_swap, edit low_quantity[lane], edit high_quantity[lane])
  }

  (@products[low], @products[high]) = (low_product, high_product)
  (@prices[low], @prices[high]) = (low_price, high_price)
  (@quantities[low], @quantities[high]) = (low_quantity, high_quantity)
}

// In vector code, this is faster than choosing each of the two values with an `if`.
inline fn swap_if(should_swap: Bool, edit a: i32, edit b: i32) {
  difference = if should_swap { a ^ b } else { 0 }
  a ^= difference
  b ^= difference
}
