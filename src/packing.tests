import ../tests/plumbing { line_of }

// Every line whose fields are at the ends or the middle of what fits, in order.
fn edge_lines(bits: QuantityBits) -> List<Line> {
  var lines = List<Line>()
  for product in [0, sign_bit - 1, sign_bit, u32.max_value()] {
    for price in edges(32 - bits) {
      for quantity in edges(bits) { lines.push(line_of(product, price, quantity)) }
    }
  }

  lines
}

fn edges(bits: Int) -> [i32; 4] { [-(i32(1) << (bits - 1)), -1, 0, (i32(1) << (bits - 1)) - 1] }

test "lines that fit come back unchanged, and their keys are in order of product and price" {
  packing = Packing { quantity_bits: each(2..=30) }
  lines = copy edge_lines(packing.quantity_bits)[each(0, 3)..]
  var keys = List.filled(lines.size, 0), unpacked = List.filled(lines.size, line_of(0, 0, 0))
  expect packing.pack(lines, edit keys)
  expect keys == lines.map(line => packing.key(line))
  expect keys.map(key => key & ~packing.quantity_mask()).is_sorted()
  packing.unpack(keys, edit unpacked)
  expect unpacked == lines
}

test "a price or a quantity that doesn't fit is noticed wherever it is" {
  packing = Packing { quantity_bits: 12 }
  misfit = each(
    line_of(1, 1 << 19, 1),
    line_of(1, -(1 << 19) - 1, 1),
    line_of(1, i32.max_value(), 1),
    line_of(1, 1, 2048),
    line_of(1, 1, -2049),
    line_of(1, 1, i32.min_value()),
  )

  expect not packing.fits(misfit)
  for at in 0..40 {
    var lines = List.filled(40, line_of(1, 1, 1)), keys = List.filled(40, 0)
    lines[at] = misfit
    expect not packing.pack(lines, edit keys)
    expect packing.first_misfit(lines, at / 2) == at
    expect packing.first_misfit(lines, at + 1) is none
  }
}

test "the bits are divided to suit most lines" {
  usual = each(line_of(1, 50_000_000, 3), line_of(1, -3, -50_000_000), line_of(1, 20_000, 5000))
  odd = [
    line_of(1, 1 << 28, 0),
    line_of(1, 0, 1 << 28),
    line_of(1, i32.min_value(), i32.max_value()),
  ]
  expect Packing(List.filled(5, usual) + odd).fits(usual)
}
