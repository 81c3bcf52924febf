// Times the package against a general sort of each basket, and checks that their answers agree.
// Its one optional argument is how many lines each workload has.
import random { Rng }
import tinysorts { Line }
import ./chain { Catalog, key }
import ../tests/plumbing { Flat }

const default_line_count = 40_000_000
const rounds = 5

table Workload | title: Str {
  chain        | "a chain's day"
  checkout     | "checkout, mean 8"
  kiosk        | "0 to 3 lines"
  trolley      | "16 to 32 lines"
  weekly       | "33 to 200 lines"
  wholesale    | "200 to 5,000 lines"
  single       | "one basket"
  outliers     | "a few huge prices"
  unpackable   | "all values huge"
}

fn basket_size(edit rng: Rng, workload: Workload, line_count: Size) -> Int {
  match workload {
    :chain | :outliers | :unpackable => chain.basket_size(edit rng)
    :checkout => {
      var size = 0
      while rng.below(9) != 0 { size += 1 }
      size
    }
    :kiosk => rng.between(0, 3)
    :trolley => rng.between(16, 32)
    :weekly => rng.between(33, 200)
    :wholesale => rng.between(200, 5000)
    :single => line_count
  }
}

// About one line in ten repeats an earlier one, and one in twenty is marked down.
fn simple_line(edit rng: Rng, basket: [Line]) -> Line {
  if rng.chance(0.1) and rng.choice(basket) is some(earlier) { return earlier }
  product = rng.below(200_000)
  price = 50 + product % 2000 - if rng.chance(0.05) { 25 } else { 0 }
  Line { product: u32(product), price: i32(price), quantity: i32(rng.between(1, 3)) }
}

fn next_line(edit rng: Rng, workload: Workload, catalog: Catalog, basket: [Line]) -> Line {
  match workload {
    :chain => catalog.next_line(edit rng, basket)
    :outliers if rng.chance(0.001) => huge_line(edit rng)
    :outliers => catalog.next_line(edit rng, basket)
    :unpackable => huge_line(edit rng)
    else => simple_line(edit rng, basket)
  }
}

fn huge_line(edit rng: Rng) -> Line {
  quantity = i32(rng.between(-100_000, 100_000))
  Line { product: u32.wrap(rng.next()), price: i32.wrap(rng.next()), quantity }
}

fn generate(workload: Workload, line_count: Size) -> Flat {
  var rng = random.new(1), baskets = Flat {}
  catalog = Catalog(edit rng)
  while baskets.lines.size < line_count {
    start = baskets.lines.size
    baskets.offsets.push(start)
    for _ in 0..min(basket_size(edit rng, workload, line_count), line_count - start) {
      baskets.lines.push(next_line(edit rng, workload, catalog, baskets.lines[start..]))
    }
  }

  baskets
}

// What a caller would write without the package. No total here is too large for a line.
fn normalize_with_general_sort(edit lines: List<Line>, edit offsets: [Int]) {
  var kept: Size = 0
  for basket in 0..offsets.size {
    start = offsets[basket]
    end = offsets.get(basket + 1) else lines.size
    lines[start..end].sort_by(key)
    offsets[basket] = kept
    for at in start..end {
      if kept > offsets[basket] and key(lines[at]) == key(lines[kept - 1]) {
        lines[kept - 1].quantity += lines[at].quantity
      } else {
        lines[kept] = lines[at]
        kept += 1
      }

      if lines[kept - 1].quantity == 0 { kept -= 1 }
    }
  }

  lines.truncate(kept)
}

data Timing { ours: Duration, general: Duration }

// The best time of each version, or none if their answers differ.
// They take turns, so that a busy spell on the machine slows both.
fn measure(input: Flat) -> Timing? {
  var best = Timing { ours: 24h, general: 24h }
  for _ in 0..rounds {
    var answer = copy input, expected = copy input
    start = Clock.monotonic()
    tinysorts.normalize(edit answer.lines, edit answer.offsets)
    middle = Clock.monotonic()
    normalize_with_general_sort(edit expected.lines, edit expected.offsets)
    best.general = min(best.general, Clock.monotonic() - middle)
    best.ours = min(best.ours, middle - start)
    if answer != expected { return none }
  }

  best
}

fn report(workload: Workload, input: Flat, timing: Timing) -> Text {
  ours = timing.ours.float_seconds() * 1e9 / F64(input.lines.size)
  general = timing.general.float_seconds() * 1e9 / F64(input.lines.size)
  "{workload.title.pad_end(20)}{input.offsets.size.with_commas().pad_start(11)} baskets: "
    + "{ours.to_fixed(1)} ns a line against {general.to_fixed(1)}, {(general / ours).to_fixed(1)}x"
}

fn requested_line_count() -> Size? {
  match Env.args() {
    [] => default_line_count
    [word] if word.to_int() is some(count) and count > 0 => Size.of(count)
    else => none
  }
}

fn main() -> u8 {
  line_count = requested_line_count() else {
    Log.line("usage: bench [NUMBER-OF-LINES]")
    return 2
  }

  for workload in Workload.all {
    input = generate(workload, line_count)
    timing = measure(input) else {
      Log.line("{workload.title}: the answers differ")
      return 1
    }

    Console.print(report(workload, input, timing))
  }

  0
}
