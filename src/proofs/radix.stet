// After each pass, the lines are in order of more of their keys' low bits.
part of radix

spec fn Ranges.holds(self, line: Line) -> Bool {
  0 <= line.product - @min_product < 1 << @product_bits
    and 0 <= line.price - @min_price < 1 << @price_bits
}

spec fn Ranges.key_of(self, line: Line) -> u64 {
  opaque

  if @holds(line) { @key(line) } else { 0 }
}

spec fn digit_of(key: u64, shift: Int, bits: Int) -> Int {
  opaque

  require 0 <= shift < 64, 0 <= bits <= max_digit_bits
  claim 0 <= result < 1 << bits

  Int((key >> shift) & ((u64(1) << bits) - 1))
}

spec fn Ranges.digits_of(self, lines: [Line], shift: Int, bits: Int) -> List<Int> {
  opaque

  require 0 <= shift < 64, 0 <= bits <= max_digit_bits
  claim result.size == lines.size
  claim every at in 0..lines.size { result[at] == digit_of(@key_of(lines[at]), shift, bits) }

  lines.map(line => digit_of(@key_of(line), shift, bits))
}

spec fn low_bits(key: u64, count: Int) -> Int {
  opaque

  claim count != 0 or result == 0

  if 0 <= count < 64 { key & ((u64(1) << count) - 1) } else { key }
}

// Whether the lines are in order of their keys' low bits.
spec fn Ranges.has_sorted(self, lines: [Line], bits: Int) -> Bool {
  (every at in 0..lines.size { @holds(lines[at]) }) and every j in 0..lines.size {
    every i in 0..j {
      low_bits(@key_of(lines[i]), bits) <= low_bits(@key_of(lines[j]), bits)
    }
  }
}

proof fn a_digit_outweighs_lower_bits(a: u64, b: u64, shift: Int, bits: Int) {
  require 0 <= shift < 64, 0 <= bits <= max_digit_bits, shift + bits <= 64
  require digit_of(a, shift, bits) < digit_of(b, shift, bits)
    or (digit_of(a, shift, bits) == digit_of(b, shift, bits)
      and low_bits(a, shift) <= low_bits(b, shift))
  claim low_bits(a, shift + bits) <= low_bits(b, shift + bits)
}

proof fn a_pass_sorts_more_bits(
  ranges: Ranges,
  after: [Line],
  before: [Line],
  shift: Int,
  bits: Int,
) {
  require 0 <= shift < 64,
    0 <= bits <= max_digit_bits,
    shift + bits <= 64,
    ranges.has_sorted(before, shift)
  require counting.are_moved(after, before, ranges.digits_of(before, shift, bits), before.size)
  claim is_permutation(after, before) and ranges.has_sorted(after, shift + bits)

  counting.moving_sorts(after, before, ranges.digits_of(before, shift, bits))
  prove every j in 0..after.size {
    every i in 0..j {
      low_bits(ranges.key_of(after[i]), shift + bits)
        <= low_bits(ranges.key_of(after[j]), shift + bits)
    }
  } by {
    a_digit_outweighs_lower_bits(ranges.key_of(after[i]), ranges.key_of(after[j]), shift, bits)
  }
}

proof fn a_key_is_a_number(ranges: Ranges, line: Line) {
  require ranges.holds(line)
  claim low_bits(ranges.key_of(line), ranges.product_bits + ranges.price_bits)
    == ((line.product - ranges.min_product) << ranges.price_bits) + (line.price - ranges.min_price)

  joining(
    u32(line.product - ranges.min_product),
    u32(line.price - ranges.min_price),
    ranges.product_bits,
    ranges.price_bits,
  )
}

proof fn joining(high: u32, low: u32, high_bits: FieldBits, bits: FieldBits) {
  require high < 1 << high_bits, low < 1 << bits

  spec key = (u64(high) <<% bits) | u64(low)

  claim low_bits(key, high_bits + bits) == (high << bits) + low

  prove key == (high << bits) + low by { cases bits }
  prove key < 1 << (high_bits + bits)
  unfold low_bits(key, high_bits + bits)
}

proof fn all_bits_give_the_order(ranges: Ranges, lines: [Line]) {
  require ranges.has_sorted(lines, ranges.product_bits + ranges.price_bits)
  claim every j in 0..lines.size {
    every i in 0..j { sort_key(lines[i]) <= sort_key(lines[j]) }
  } by {
    a_key_is_a_number(ranges, lines[i])
  }
}
