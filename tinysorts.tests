import random
import ./tests/plain { Flat, flatten }
import ./tests/samples { Mix, line_of }

const most = i32.max_value()
const least = i32.min_value()

fn normalized(baskets: [List<Line>]) -> Flat {
  var flat = flatten(baskets)
  normalize(edit flat.lines, edit flat.offsets)
  flat
}

// What's left of a basket that has these quantities of one product at one price.
fn combined(quantities: [i32]) -> List<i32> {
  normalized([quantities.map(quantity => line_of(1, 1, quantity))]).lines.map(kept => kept.quantity)
}

test "lines are sorted, and combine only if product and price both match" {
  basket = [line_of(9, 50, 1), line_of(2, 50, 1), line_of(9, -5, 1), line_of(9, 50, 2)]
  expect normalized([basket]).lines == [line_of(2, 50, 1), line_of(9, -5, 1), line_of(9, 50, 3)]
}

test "matching lines stay in their own baskets, and empty baskets keep their places" {
  tea = line_of(4, 250, 1)
  expect normalized([[], [tea, tea], [], [], [tea], [tea], []])
    == Flat { lines: [line_of(4, 250, 2), tea, tea], offsets: [0, 0, 1, 1, 1, 2, 3] }
}

test "there may be no lines, or no baskets" {
  expect normalized([]) == Flat {}
  expect normalized([[], []]) == Flat { offsets: [0, 0] }
}

test "a basket whose lines cancel out becomes empty" {
  tea = line_of(4, 250, 1)
  expect normalized([[tea, line_of(4, 250, -1)], [line_of(4, 250, 0)], [tea]])
    == Flat { lines: [tea], offsets: [0, 0, 0] }
}

test combined {
  [most - 1, 1]                 => [most]
  [1, most]                     => [most, 1]
  [most, most, most]            => [most, most, most]
  [most, 5, -6]                 => [most - 1]
  [least + 1, -1]               => [least]
  [-1, least, least]            => [least, least, -1]
  [most, most, 2, least, least] => []
}

test "bad offsets change nothing" {
  before = Flat { lines: [line_of(2, 1, 1), line_of(1, 1, 1)], offsets: [0, 2, 1] }
  var flat = copy before
  expect normalize(edit flat.lines, edit flat.offsets) fails :decreasing(2)
  expect flat == before
}

test "it agrees with the plain version on generated baskets" (baskets: List<List<Line>>) {
  expect normalized(baskets) == plain.normalized(baskets)
}

test "it agrees with the plain version wherever the stretches end" (
  seed: u32,
  mix: Mix,
  max_size: u8,
) {
  var rng = random.new(seed)
  sizes = List.filled_by(30, _ => rng.below(1 << rng.below(8)))
  baskets = sizes.map(size => samples.lines(edit rng, mix, size))
  var flat = flatten(baskets)
  kept = waves.normalize(edit flat.lines, edit flat.offsets, Int(max_size) + 1)
  flat.lines.truncate(kept)
  expect flat == plain.normalized(baskets)
}

test "the same contents end up alike, however they were scanned" (seed: u32, mix: Mix, size: u8) {
  var rng = random.new(seed)
  basket = samples.lines(edit rng, mix, size)
  var rescanned: List<Line> = [line_of(5, 5, 3), line_of(5, 5, -3)]
  for whole in basket {
    half = whole.quantity / 2
    rescanned.push(Line { ..whole, quantity: half })
    rescanned.push(Line { ..whole, quantity: whole.quantity - half })
  }

  rng.shuffle(edit rescanned)
  neighbor = samples.lines(edit rng, mix, 5)
  flat = normalized([neighbor, rescanned, neighbor])
  alone = normalized([basket])
  expect flat.lines[flat.offsets[1]..flat.offsets[2]] == alone.lines
  expect normalized([alone.lines]) == alone
}

test "repeats are combined, and baskets kept apart, around the edge of a block of 64 lines" {
  first = List.filled_by(each(60..=66), at => line_of(u32(at), 1, 1))
  tea = line_of(100, 250, each(0, 1, most))
  baskets = [first + List.filled(each(0, 1, 2, 3, 64, 130), tea), [], [tea, tea], []]
  expect normalized(baskets) == plain.normalized(baskets)
}

// Whether each product and price has the same total in both.
fn has_same_contents(a: [Line], b: [Line]) -> Bool {
  var balances = Map<(u32, i32), Int>()
  for one in a {
    balances.get_or_insert((one.product, one.price), 0) += one.quantity
  }

  for one in b {
    balances.get_or_insert((one.product, one.price), 0) -= one.quantity
  }

  balances.all((_, balance) => balance == 0)
}

test "no basket gains or loses anything, over several stretches of the real size" {
  set_time_limit(120s)

  mix = each(Mix.all)
  var rng = random.new(1)
  small = List.filled_by(1000, _ => rng.below(40))
  sizes = small + [stretch.max_lines + 1, 0, 600, 300] + List.filled(stretch.max_lines + 1, 0) + [5]
  baskets = sizes.map(size => samples.lines(edit rng, mix, size))
  flat = normalized(baskets)
  expect flat == plain.normalized(baskets)

  bounds = flat.offsets + [flat.lines.size]
  for at, basket in baskets {
    expect has_same_contents(basket, flat.lines[bounds[at]..bounds[at + 1]])
  }
}
