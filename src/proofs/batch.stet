// Each lane follows the network, and is stored over just its own run.
part of batch

spec fn RunBatch.line(self, row: Int, lane: Int) -> Line {
  require 0 <= row < max_size, 0 <= lane < lanes

  Line {
    product: @products[row][lane],
    price: @prices[row][lane],
    quantity: @quantities[row][lane],
  }
}

spec fn RunBatch.lines_in(self, lane: Int, size: Int) -> List<Line> {
  opaque

  require 0 <= lane < lanes, 0 <= size <= max_size
  claim result.size == size
  claim every row in 0..size { result[row] == @line(row, lane) }

  range_list(0, size).map(row => @line(row, lane))
}

spec fn RunBatch.has_row_of(self, other: RunBatch, row: Int) -> Bool {
  0 <= row < max_size
    and @products[row] == other.products[row]
    and @prices[row] == other.prices[row]
    and @quantities[row] == other.quantities[row]
}

spec fn RunBatch.in_order(self, exchange: Exchange, lane: Int) -> (Line, Line) {
  require 0 <= lane < lanes

  (a, b) = (@line(exchange.low, lane), @line(exchange.high, lane))
  if sort_key(a) > sort_key(b) { (b, a) } else { (a, b) }
}

spec fn exchanged(lines: [Line], exchange: Exchange) -> List<Line> {
  Exchange { low, high } = exchange
  if not (low < high < lines.size and sort_key(lines[low]) > sort_key(lines[high])) { return lines }
  lines.with_item_at(low, lines[high]).with_item_at(high, lines[low])
}

spec fn keys_of(lines: [Line]) -> List<Int> { lines.map(line => sort_key(line)) }

// Whether the network's exchanges from `at` on will finish sorting what began as `start`.
spec fn is_on_course(lines: [Line], start: [Line], at: Int) -> Bool {
  opaque

  if not (lines.size == start.size and lines.size <= max_size) { return false }
  exchanges = network.for_size[lines.size]
  0 <= at <= exchanges.size
    and is_permutation(lines, start)
    and network.run(exchanges[at..], keys_of(lines)) == network.run(exchanges, keys_of(start))
}

proof fn exchanging(lines: [Line], start: [Line], at: Int) {
  require lines.size <= max_size,
    0 <= at < network.for_size[lines.size].size,
    is_on_course(lines, start, at)

  spec exchange = network.for_size[lines.size][at]

  claim is_on_course(exchanged(lines, exchange), start, at + 1)

  prove keys_of(exchanged(lines, exchange)) == network.exchanged(keys_of(lines), exchange)
}

proof fn arriving(lines: [Line], start: [Line]) {
  require lines.size <= max_size, is_on_course(lines, start, network.for_size[lines.size].size)
  claim is_sorted_form(lines, start)

  network.networks_sort(keys_of(start))
}

// Where several lanes have one run, the last of them writes over the others.
spec fn is_last(starts: [Size; lanes], lane: Int) -> Bool {
  0 <= lane < lanes and every later in lane + 1..lanes { starts[later] != starts[lane] }
}

// Whether `rows` whole rows have been stored, and then `more` lanes of the next.
spec fn RunBatch.is_stored(
  self,
  after: [Line],
  before: [Line],
  starts: [Size; lanes],
  rows: Int,
  more: Int,
) -> Bool {
  after.size == before.size
    and (every lane in 0..lanes {
      not is_last(starts, lane) or every row in 0..min(rows + Int(lane < more), max_size) {
        starts[lane] + row < after.size and after[starts[lane] + row] == @line(row, lane)
      }
    })
    and every at in 0..after.size {
      after[at] == before[at]
        or any lane in 0..lanes { starts[lane] <= at < starts[lane] + rows + Int(lane < more) }
    }
}

proof fn sorting_more(
  after: [Line],
  before: [Line],
  first: [Line],
  done: [Size],
  more: [Size],
  size: Size,
) {
  require are_runs(done + more, size, first.size)
  require are_sorted(before, first, done, size), are_sorted(after, before, more, size)
  claim are_sorted(after, first, done + more, size)
}
