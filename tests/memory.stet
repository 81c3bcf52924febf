// Measures what carrying takes at its peak, and exits with 1 if that's more than README.md says or
// an answer is wrong. A process has only one peak, so test/memory.sh runs this once for each case.
import tinysorts { Line, Trace }
import unix { Process }

const megabyte = 1_000_000

// The system hands out memory in huge pages, and each thread keeps some that it has freed.
const slack = 12 * megabyte

type Kind = amounts | ints | moments | optionals | records | borrows | shared_lists | texts

data Scan { time: Moment, till: Till, weights: [u32; 4] }
type Till = Int where 1 <= it <= 99

fn peak() -> Int {
  :ok(_, _, bytes) = Process.resource_usage() else panic("the system doesn't give a peak")
  bytes
}

// Baskets of one size, each of which was scanned backward. No lines combine, so a carried list
// takes as much memory as the list that it came from.
type Day { trace: Trace, line_count: Size, basket_size: Size }

// Where a resulting line was scanned.
fn Day.source(self, to: Int) -> Int {
  (to / @basket_size + 1) * @basket_size - 1 - to % @basket_size
}

fn Day.values_fit<T: Copy + Equal>(self, value_at: fn(Int) -> T) -> Bool {
  start = peak()
  values = List.filled_by(@line_count, value_at)
  before = peak()
  carried = @trace.carry_values(values)
  list_bytes = before - start
  lines_in_huge_baskets = if @basket_size > 12_288 { @line_count } else { 0 }
  promised = 8 * lines_in_huge_baskets + 3 * megabyte + list_bytes * 800_000 / @line_count
  is_within(peak() - before - list_bytes, promised)
    and carried == List.filled_by(@line_count, to => values[@source(to)])
}

fn Day.amounts_fit(self) -> Bool {
  basket_count = @line_count / @basket_size
  amounts = List.filled_by(@line_count, at => 2 * at)
  before = peak()
  carried = @trace.carry_rounded(amounts, 2)
  lines_in_hand = min(@line_count, 4 * @basket_size)
  is_within(peak() - before - 8 * (@line_count + basket_count), 16 * (lines_in_hand + basket_count))
    and carried.amounts == List.filled_by(@line_count, to => amounts[@source(to)])
}

fn is_within(scratch: Int, promised: Int) -> Bool {
  Console.print("{scratch / megabyte} MB beyond the result, of {promised / megabyte} promised")
  scratch <= promised + slack
}

fn Day.fits(self, kind: Kind) -> Bool {
  tags = Frozen.of(List.filled(100, 7))
  match kind {
    :amounts => @amounts_fit()
    :ints => @values_fit(at => at + 1)
    :moments => @values_fit(at => Moment.from_ms(at))
    :optionals => @values_fit(at => u16.of(at).map(ms => Moment.from_ms(ms)))
    :records => @values_fit(at => Scan { time: Moment.from_ms(at), till: 1, weights: [0; 4] })
    :borrows => @values_fit(at => "0123456789"[at % 10..])
    :shared_lists => @values_fit(_ => copy tags)

    // No one value may be copied for every line, even for a moment.
    :texts => @values_fit(at => if at == 0 { "long".repeat(50) } else { "{at}" })
  }
}

fn main() -> u8 {
  [name, count, size] = Env.args() else panic("expected a kind, a line count and a basket size")
  kind = Kind.from_name("{name}") else panic("no such kind")
  line_count = count.to_int() else panic("the line count isn't a number")
  basket_size = size.to_int() else panic("the basket size isn't a number")

  var offsets = List.filled_by(line_count / basket_size, basket => basket * basket_size)
  var lines = List.filled_by(line_count, at => {
    Line { product: u32(basket_size - 1 - at % basket_size), price: 100, quantity: 1 }
  })

  trace = tinysorts.normalize_traced(edit lines, edit offsets)

  // This outweighs the sort's scratch space, so from here on the peak shows every increase.
  ballast = List.filled_by(2 * line_count, at => at)
  fits = Day { trace, line_count, basket_size }.fits(kind)
  if fits and ballast.is_sorted() and lines.size == line_count { 0 } else { 1 }
}
