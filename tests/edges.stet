// Gives a built copy of the package long calls whose sizes and values crowd around its limits, and
// exits with 1 if an answer differs from a plain version's. test/edges.sh runs it.
import random { Rng }
import tinysorts { Carried, Destination, Line }
import ./plumbing { Flat, item }

const calls = 300
const calls_per_trace = 3  // Checking a trace is several times slower than checking a sort.

// The sizes at which a basket takes more rows, or is sorted in another way.
const limits = [8, 16, 24, 32, 64, 256, 512, 1024, 8192, 12_288]

type Shape = tiny | short | tall | any_size | near_a_limit | mostly_empty

fn basket_size(edit rng: Rng, shape: Shape) -> Int {
  match shape {
    :tiny => rng.below(4)
    :short => rng.below(33)
    :tall => rng.between(20, 270)
    :any_size => rng.below(1 << rng.below(16))
    :near_a_limit => pick(edit rng, limits) + rng.between(-1, 1)
    :mostly_empty => if rng.chance(0.0002) { rng.below(20_000) } else { 0 }
  }
}

// What the lines of some neighboring baskets are like.
type Style {
  first_product: u32,
  product_bits: Int,
  price_bits: Int,
  quantity_bits: Int,
  repeat_chance: F64,
  outlier_chance: F64,
}

fn Style.new(edit rng: Rng) -> Style {
  quantity_bits = rng.between(1, 31)
  Style {
    first_product: pick(edit rng, [u32(0), 0x7fff_ffff, 0xffff_ffff]),
    product_bits: pick(edit rng, [0, 3, 20, 32]),
    price_bits: if rng.chance(0.5) { 32 - quantity_bits } else { rng.between(1, 32) },
    quantity_bits,
    repeat_chance: pick(edit rng, [0.0, 0.01, 0.3, 0.95]),
    outlier_chance: pick(edit rng, [0.0, 0.0002, 0.01]),
  }
}

fn Style.next_line(self, edit rng: Rng, basket: [Line]) -> Line {
  quantity = signed(edit rng, if rng.chance(@outlier_chance) { 32 } else { @quantity_bits })
  if rng.chance(@repeat_chance) and rng.choice(basket) is some(earlier) {
    void = i32.wrap(-Int(earlier.quantity))
    return Line { ..earlier, quantity: pick(edit rng, [quantity, void]) }
  }

  product = @first_product +% u32(rng.below(1 << @product_bits))
  Line { product, price: signed(edit rng, @price_bits), quantity }
}

// A number of this many bits, which is often at an end or the middle of their range.
fn signed(edit rng: Rng, bits: Int) -> i32 {
  (least, most) = (-(1 << (bits - 1)), (1 << (bits - 1)) - 1)
  if rng.chance(0.3) { return i32(pick(edit rng, [least, -1, 0, most])) }
  i32(rng.between(least, most))
}

fn pick<T: Plain>(edit rng: Rng, choices: [T]) -> T { choices[rng.below(choices.size)] }

fn add_normalized(edit flat: Flat, basket: [Line]) {
  flat.offsets.push(flat.lines.size)
  sorted = basket.sorted_by(item)
  for matching in sorted.chunks_by(item) {
    var rest = matching.sum(line => Int(line.quantity))
    while rest != 0 {
      quantity = i32(rest.clamp(i32.min_value(), i32.max_value()))
      flat.lines.push(Line { ..matching[0], quantity })
      rest -= quantity
    }
  }
}

// Whether a trace leaves the same answer, and agrees with one that's worked out from a Map.
fn trace_agrees(edit rng: Rng, scanned: Flat, expected: Flat) -> Bool {
  amounts = scanned.lines.map(_ => rng.between(-(1 << 47), 1 << 47))
  names = List.filled_by(scanned.lines.size, at => "the line that was scanned at {at}")
  var destinations = List<Destination>(), carried_names = List<Text>()
  var carried = Carried {
    amounts: List.filled(expected.lines.size, 0),
    leftovers: List.filled(expected.offsets.size, 0),
  }

  for basket in 0..scanned.offsets.size {
    (sources, places) = (first_positions(scanned, basket), first_positions(expected, basket))
    for at in scanned.offsets[basket]..scanned.end_of(basket) {
      if places.get(item(scanned.lines[at])) is some(place) {
        destinations.push(:line(place))
        carried.amounts[place] += amounts[at]
      } else {
        destinations.push(:cancelled)
        carried.leftovers[basket] += amounts[at]
      }
    }

    for line in expected.lines[expected.offsets[basket]..expected.end_of(basket)] {
      carried_names.push(names[sources.get(item(line)) else panic("it wasn't scanned")])
    }
  }

  var flat = copy scanned
  step = rng.between(1, 1 << rng.between(1, 50))
  trace = tinysorts.normalize_traced(edit flat.lines, edit flat.offsets)
  flat == expected
    and List.filled_by(scanned.lines.size, at => trace.destination(at)) == destinations
    and trace.carry_amounts(amounts) == carried
    and trace.carry_rounded(amounts, step) == rounded_by_hand(carried, expected, step)
    and trace.carry_values(names) == carried_names
}

fn rounded_by_hand(take carried: Carried, sorted: Flat, step: Int) -> Carried {
  for basket, start in sorted.offsets {
    for edit amount in carried.amounts[start..sorted.end_of(basket)] {
      rounded = amount.sign() * (amount.abs() + step / 2).round_down(step)
      carried.leftovers[basket] += amount - rounded
      amount = rounded
    }
  }

  carried
}

fn first_positions(flat: Flat, basket: Size) -> Map<(u32, i32), Int> {
  var positions = Map<(u32, i32), Int>()
  for at in reverse flat.offsets[basket]..flat.end_of(basket) {
    positions[item(flat.lines[at])] = at
  }

  positions
}

// The shape and the style change several times in a call, so that the workers have to as well.
fn agrees(seed: Int) -> Bool {
  var rng = random.new(seed), flat = Flat {}, expected = Flat {}
  for _ in 0..rng.between(1, 6) {
    (shape, style) = (pick(edit rng, Shape.all), Style(edit rng))
    end = flat.lines.size + flat.offsets.size + rng.below(1 << rng.between(4, 20))
    while flat.lines.size + flat.offsets.size < end {
      start = flat.lines.size
      flat.offsets.push(start)
      for _ in 0..basket_size(edit rng, shape) {
        flat.lines.push(style.next_line(edit rng, flat.lines[start..]))
      }

      add_normalized(edit expected, flat.lines[start..])
    }
  }

  if seed % calls_per_trace == 0 and not trace_agrees(edit rng, flat, expected) { return false }
  tinysorts.normalize(edit flat.lines, edit flat.offsets)
  flat == expected
}

fn main() -> u8 {
  for seed in 0..calls {
    if not agrees(seed) {
      Log.line("seed {seed}: the answers differ")
      return 1
    }
  }

  0
}
