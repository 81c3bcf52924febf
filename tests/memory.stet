// Measures what a built copy of the package takes at its peak, and exits with 1 if that's more than
// README.md says. A process has only one peak, so test/memory.sh runs this once for each case.
import tinysorts { Line }
import unix { Process }

const megabyte = 1_000_000

// The system hands out memory in huge pages, and each thread keeps some that it has freed.
const slack = 16 * megabyte

fn peak() -> Int {
  :ok(_, _, bytes) = Process.resource_usage() else panic("the system doesn't give a peak")
  bytes
}

fn main() -> u8 {
  count = 50_000_000
  var lines =
    List.filled_by(count, at => Line { product: u32(9 - at % 10), price: 100, quantity: 1 })
  var offsets = List.filled_by(count / 10, basket => 10 * basket)
  trace = tinysorts.normalize_traced(edit lines, edit offsets)
  times = List.filled_by(count, at => Moment.from_ms(at))

  before = peak()
  carried = trace.carry_values(times)
  scratch = peak() - before - 8 * carried.size
  Console.print("{scratch / megabyte} MB beyond the result")

  is_right = carried == List.filled_by(lines.size, to => times[to - to % 10 + 9 - to % 10])
  if is_right and scratch <= 8 * lines.size + slack { 0 } else { 1 }
}
