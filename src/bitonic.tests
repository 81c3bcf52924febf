import random
import ../tests/plain
import ../tests/plumbing { line_of }
import ../tests/samples { Mix }

fn expect_agrees(basket: List<Line>, packing: Packing) {
  var keys = basket.map(line => packing.key(line)), out = List<Line>()
  var scratch = List.filled(basket.size / 4, [0; lanes])
  normalize(packing, edit keys, edit scratch, edit out)
  expect out == plain.normalized([basket]).lines
}

test "long baskets agree with the plain version, on both sides of each power of two" {
  var rng = random.new(1)
  size = (1 << each(7..=12)) + each(-1, 0, 1, 50)
  expect_agrees(samples.lines(edit rng, each(Mix.shop, :repeats, :one_price), size), Packing {})
}

test "a long basket's total may outgrow a key, and even a line" {
  // This product and price are also the padding's.
  line = line_of(u32.max_value(), 1, each((1 << 29) - 1, -(1 << 29)))
  expect_agrees(List.filled(301, line) + [line_of(1, 1, 0)], Packing { quantity_bits: 30 })
}
