// Times a week of a chain's checkouts, with one call for each day.
// It prints a checksum of the answers, so that two builds can be compared.
import random
import tinysorts
import ./chain { Catalog }
import ../tests/plumbing { Flat }

fn checksum(baskets: Flat) -> u64 {
  var sum: u64 = 0
  for line in baskets.lines {
    sum = mix(mix(mix(sum, line.product), line.price), line.quantity)
  }

  for offset in baskets.offsets { sum = mix(sum, offset) }
  sum
}

fn mix(sum: u64, value: Int) -> u64 {
  (sum.rotate_left(23) ^ u64.wrap(value)) *% 0x9e37_79b9_7f4a_7c15
}

fn main() {
  var rng = random.new(1), baskets = Flat {}, total = 0s
  catalog = Catalog(edit rng)
  for day in 1..=7 {
    catalog.fill_day(edit rng, edit baskets)
    scanned = baskets.lines.size
    start = Clock.monotonic()
    tinysorts.normalize(edit baskets.lines, edit baskets.offsets)
    time = Clock.monotonic() - start
    total += time
    Console.print(
      "day {day}: {scanned} lines became {baskets.lines.size} in {time.ms()} ms, "
        + "checksum {checksum(baskets).hex(16)}"
    )
  }

  Console.print("the week took {total.ms()} ms")
}
