import random
import ./tests/plain
import ./tests/plumbing { Flat, flatten, line_of }
import ./tests/samples { Mix }

const most = i32.max_value()
const least = i32.min_value()

// A small input takes a shortcut, so this checks that the waves would give the same answer.
fn normalized(baskets: [List<Line>]) -> Flat {
  var flat = flatten(baskets)
  is_small = flat.lines.size + flat.offsets.size < min_for_waves
  normalize(edit flat.lines, edit flat.offsets)
  if is_small {
    expect flat == normalized_in_waves(baskets, stretch.max_lines)
  }

  flat
}

fn normalized_in_waves(baskets: [List<Line>], max_size: Size) -> Flat {
  var flat = flatten(baskets)
  flat.lines.truncate(waves.normalize(edit flat.lines, edit flat.offsets, max_size))
  flat
}

// What's left of a basket that has these quantities of one product at one price.
fn combined(quantities: [i32]) -> List<i32> {
  normalized([quantities.map(quantity => line_of(1, 1, quantity))]).lines.map(kept => kept.quantity)
}

test "lines are sorted, and combine only if product and price both match" {
  basket = [line_of(9, 50, 1), line_of(2, 50, 1), line_of(9, -5, 1), line_of(9, 50, 2)]
  expect normalized([basket]).lines == [line_of(2, 50, 1), line_of(9, -5, 1), line_of(9, 50, 3)]
}

test "matching lines stay in their own baskets, and empty baskets keep their places" {
  tea = line_of(4, 250, 1)
  expect normalized([[], [tea, tea], [], [], [tea], [tea], []])
    == Flat { lines: [line_of(4, 250, 2), tea, tea], offsets: [0, 0, 1, 1, 1, 2, 3] }
}

test "there may be no lines, or no baskets" {
  expect normalized([]) == Flat {}
  expect normalized([[], []]) == Flat { offsets: [0, 0] }
}

test "a basket whose lines cancel out becomes empty" {
  tea = line_of(4, 250, 1)
  expect normalized([[tea, line_of(4, 250, -1)], [line_of(4, 250, 0)], [tea]])
    == Flat { lines: [tea], offsets: [0, 0, 0] }
}

test combined {
  [most - 1, 1]                 => [most]
  [1, most]                     => [most, 1]
  [most, most, most]            => [most, most, most]
  [most, 5, -6]                 => [most - 1]
  [least + 1, -1]               => [least]
  [-1, least, least]            => [least, least, -1]
  [most, most, 2, least, least] => []
}

test "bad offsets change nothing" {
  before = Flat { lines: [line_of(2, 1, 1), line_of(1, 1, 1)], offsets: [0, 2, 1] }
  var flat = copy before
  expect normalize(edit flat.lines, edit flat.offsets) fails :decreasing(2)
  expect flat == before
}

test "offsets that count from 1 are refused for their first, and not for their closing one" {
  var flat = Flat { lines: List.filled(5, line_of(1, 1, 1)), offsets: [1, 3, 6] }
  expect normalize(edit flat.lines, edit flat.offsets) fails :lines_in_no_basket
}

test "it agrees with the plain version on generated baskets" (baskets: List<List<Line>>) {
  expect normalized(baskets) == plain.normalized(baskets)
}

test "it agrees with the plain version wherever the stretches end" (
  seed: u32,
  mix: Mix,
  max_size: u8,
) {
  var rng = random.new(seed)
  sizes = List.filled_by(30, _ => rng.below(1 << rng.below(8)))
  baskets = sizes.map(size => samples.lines(edit rng, mix, size))
  expect normalized_in_waves(baskets, Int(max_size) + 1) == plain.normalized(baskets)
}

test "it agrees with the plain version when some baskets fit keys and some don't" (seed: u32) {
  var rng = random.new(seed)
  baskets = List.filled_by(60, _ => {
    mix = if rng.chance(0.8) { Mix.shop } else { Mix.all[rng.below(Mix.all.size)] }
    samples.lines(edit rng, mix, rng.below(1 << rng.below(10)))
  })

  expect normalized_in_waves(baskets, rng.between(300, 3000)) == plain.normalized(baskets)
}

test "keys are given up and taken up again as the values change" {
  var rng = random.new(1)
  mixes = [Mix.shop, :extremes, :repeats, :anything]
  baskets = List.filled_by(2400, at => samples.lines(edit rng, mixes[at / 600], rng.below(10)))
  expect normalized_in_waves(baskets, 16) == plain.normalized(baskets)
}

test "a stretch holds its most rows, and a basket of its full size" {
  set_time_limit(120s)

  var rng = random.new(1)
  nines = (stretch.max_lines - stretch.max_baskets) / 8
  sizes = List.filled(nines, 9)
    + List.filled(stretch.max_baskets - nines, 1)
    + [stretch.max_lines]
    + List.filled(stretch.max_baskets, 1)
    + [stretch.max_lines - 25 - 256, 256, 25]
  baskets = sizes.map(size => List.filled_by(size, _ => line_of(u32.wrap(rng.next()), 99, 1)))
  expect normalized(baskets) == plain.normalized(baskets)
}

test "the same contents end up alike, however they were scanned" (seed: u32, mix: Mix, size: u8) {
  var rng = random.new(seed)
  basket = samples.lines(edit rng, mix, size)
  var rescanned: List<Line> = [line_of(5, 5, 3), line_of(5, 5, -3)]
  for whole in basket {
    half = whole.quantity / 2
    rescanned.push(Line { ..whole, quantity: half })
    rescanned.push(Line { ..whole, quantity: whole.quantity - half })
  }

  rng.shuffle(edit rescanned)
  neighbor = samples.lines(edit rng, mix, 5)
  flat = normalized([neighbor, rescanned, neighbor])
  alone = normalized([basket])
  expect flat.lines[flat.offsets[1]..flat.offsets[2]] == alone.lines
  expect normalized([alone.lines]) == alone
}

test "repeats are combined, and baskets kept apart, around the edge of a strip of 64 lines" {
  first = List.filled_by(each(60..=66), at => line_of(at, 1, 1))
  tea = line_of(100, 250, each(0, 1, most))
  baskets = [first + List.filled(each(0, 1, 2, 3, 64, 130), tea), [], [tea, tea], []]
  expect normalized(baskets) == plain.normalized(baskets)
}

// Whether each product and price has the same total in both.
fn has_same_contents(a: [Line], b: [Line]) -> Bool {
  var balances = Map<(u32, i32), Int>()
  for one in a {
    balances.get_or_insert((one.product, one.price), 0) += one.quantity
  }

  for one in b {
    balances.get_or_insert((one.product, one.price), 0) -= one.quantity
  }

  balances.all((_, balance) => balance == 0)
}

test "no basket gains or loses anything, over several stretches of the real size" {
  set_time_limit(120s)

  mix = each(Mix.all)
  var rng = random.new(1)
  small = List.filled_by(1000, _ => rng.below(40))
  sizes = small + [stretch.max_lines + 1, 0, 600, 300] + List.filled(stretch.max_lines + 1, 0) + [5]
  baskets = sizes.map(size => samples.lines(edit rng, mix, size))
  flat = normalized(baskets)
  expect flat == plain.normalized(baskets)

  bounds = flat.offsets + [flat.lines.size]
  for at, basket in baskets {
    expect has_same_contents(basket, flat.lines[bounds[at]..bounds[at + 1]])
  }
}
