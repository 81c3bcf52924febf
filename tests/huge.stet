// Traces huge baskets in a built copy of the package. It exits with 1 if an answer is wrong, or if
// a traced sort takes over four times as long as a plain one. test/huge.sh runs it.
import random { Rng }
import tinysorts { Carried, Line, Trace }
import ./plumbing { Flat, item, line_of }

const max_slowdown = 4

// Other scripts share the machine, so one round's times can be far off.
const max_rounds = 4

data Wrong { what: Text }

Wrong is Shown {
  fn text(self) -> Text { @what }
}

fn check(what: Str, is_right: Bool) {
  if not is_right { fail Wrong { what: "wrong {what}" } }
}

// Sorts with a trace, and fails unless that keeps up with a plain sort and has its answer.
fn sort_in_time(name: Str, scanned: Flat) -> (Flat, Trace) {
  for _ in 0..max_rounds {
    var plain = copy scanned, traced = copy scanned
    start = Clock.monotonic()
    tinysorts.normalize(edit plain.lines, edit plain.offsets)
    between = Clock.monotonic()
    trace = tinysorts.normalize_traced(edit traced.lines, edit traced.offsets)
    (plain_time, traced_time) = (between - start, Clock.monotonic() - between)
    Console.print("{name}: {plain_time.ms()} ms plain, {traced_time.ms()} ms traced")
    check("lines or offsets for {name}", traced == plain)
    if traced_time <= plain_time * max_slowdown { return (traced, trace) }
  }

  fail Wrong { what: "tracing {name} is too slow" }
}

fn check_destinations(trace: Trace, count: Size, expected: fn(Int) -> tinysorts.Destination) {
  for at in 0..count {
    if trace.destination(at) != expected(at) { fail Wrong { what: "line {at} went astray" } }
  }
}

const ten_million = 10_000_000

fn shuffled(at: Int) -> Int { at * 6_180_339 % ten_million }

fn spread_products() {
  lines = List.filled_by(ten_million, at => line_of(400 * shuffled(at), 100, 1))
  (sorted, trace) = sort_in_time("spread products", Flat { lines, offsets: [0] })
  check("lines", sorted.lines == List.filled_by(ten_million, at => line_of(400 * at, 100, 1)))
  check_destinations(trace, ten_million, at => :line(shuffled(at)))
}

fn bunched_products() {
  var lines = List.filled_by(ten_million, at => line_of(7, shuffled(at), 1))
  lines.push(line_of(4_294_967_295, 0, 1))
  (_, trace) = sort_in_time("bunched products", Flat { lines, offsets: [0] })
  check_destinations(trace, ten_million + 1, at => {
    :line(if at < ten_million { shuffled(at) } else { at })
  })
}

// After a small basket, a million products are each scanned three times. The even ones cancel, and
// each odd one's total takes two lines.
fn voids_and_split_totals() {
  million = 1_000_000
  var lines: List<Line> = [line_of(40, 250, 1), line_of(12, 95, 1), line_of(40, 250, 2)]
  for at in 0..3 * million {
    product = at * 618_033 % million
    last_quantity = if product % 2 == 0 { -2 } else { 2_147_483_647 }
    lines.push(line_of(product, 5, if at < 2 * million { 1 } else { last_quantity }))
  }

  var expected: List<Line> = [line_of(12, 95, 1), line_of(40, 250, 3)]
  for product in 1..million by 2 {
    expected.extend([line_of(product, 5, 2_147_483_647), line_of(product, 5, 2)])
  }

  (sorted, trace) = sort_in_time("voids", Flat { lines: copy lines, offsets: [0, 3, lines.size] })
  check("lines", sorted == Flat { lines: expected, offsets: [0, 2, 1_000_002] })
  check_destinations(trace, lines.size, at => {
    if at < 3 { return :line([1, 0, 1][at]) }
    if lines[at].product % 2 == 0 { :cancelled } else { :line(lines[at].product + 1) }
  })

  ones = List.filled(lines.size, 1)
  sums = [1, 2] + List.filled_by(million, at => [3, 0][at % 2])
  rounded = [2, 2] + List.filled_by(million, at => [4, 0][at % 2])
  check(
    "sums",
    trace.carry_amounts(ones) == Carried { amounts: sums, leftovers: [0, 1_500_000, 0] },
  )
  check(
    "rounded sums",
    trace.carry_rounded(ones, 2) == Carried { amounts: rounded, leftovers: [-1, million, 0] },
  )

  positions = trace.carry_values(List.filled_by(lines.size, at => at))
  check("values", positions[618_034] == 4 and positions[618_035] == 4)
}

// How a huge basket's products and prices are spread over their ranges.
type Spread = evenly | in_clumps | over_magnitudes | by_price | few_products

fn any_line(edit rng: Rng, spread: Spread) -> Line {
  quantity = rng.between(-1, 2)
  match spread {
    :evenly => line_of(rng.below(1 << 22), 100, quantity)
    :in_clumps => line_of((rng.below(4) << 30) + rng.below(1 << 20), 100, quantity)
    :over_magnitudes => line_of(rng.below(1 << rng.between(16, 32)), 100, quantity)
    :by_price => line_of(7, rng.between(-(1 << 21), 1 << 21), quantity)
    :few_products => line_of(rng.below(2000), 100, quantity)
  }
}

// Whatever is in a huge basket, and whatever lies around it, its trace has to keep up.
fn drawn_basket(edit rng: Rng, spread: Spread, neighbors: Size) {
  var scanned = Flat {}
  huge = rng.below(neighbors + 1)
  for basket in 0..=neighbors {
    scanned.offsets.push(scanned.lines.size)
    size = if basket == huge { rng.between(3_000_000, 5_000_000) } else { rng.below(20) }
    for _ in 0..size { scanned.lines.push(any_line(edit rng, spread)) }
  }

  (sorted, trace) = sort_in_time("{spread} among {neighbors} baskets", scanned)

  // No total here takes two lines, so each line gets its own total, and what's cancelled adds to 0.
  expected = Carried {
    amounts: sorted.lines.map(line => Int(line.quantity)),
    leftovers: List.filled(neighbors + 1, 0),
  }

  check("totals", trace.carry_amounts(scanned.lines.map(line => Int(line.quantity))) == expected)
  check("items", trace.carry_values(scanned.lines.map(item)) == sorted.lines.map(item))
}

fn main() {
  var rng = random.new(1)
  for spread in Spread.all {
    for neighbors in [0, 100_000] { drawn_basket(edit rng, spread, neighbors) }
  }

  voids_and_split_totals()
  spread_products()
  bunched_products()
}
