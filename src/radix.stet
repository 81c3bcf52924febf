// Sorts a large basket by radix passes, starting from the least significant digit.
import ./line { Line, sort_key }
import ./model { is_in_order }
import ./proofs/counting

part proofs/radix

const max_digit_bits = 11

// A number for each value of a digit.
type Buckets = [Int; 1 << max_digit_bits]

// The ranges of a basket's products and prices. Its keys are only as wide as those need, since
// narrower keys take fewer passes.
type Ranges { min_product: u32, min_price: i32, price_bits: FieldBits, product_bits: FieldBits }
type FieldBits = Int where 0 <= it <= 32

fn Ranges.new(basket: [Line]) -> Ranges {
  require not basket.is_empty()
  claim never panics
  claim every line in basket { result.holds(line) }

  var low = basket[0], high = basket[0]
  for at, line in basket {
    invariant every done in 0..at {
      low.product <= basket[done].product <= high.product
        and low.price <= basket[done].price <= high.price
    }

    (low.product, high.product) = (min(low.product, line.product), max(high.product, line.product))
    (low.price, high.price) = (min(low.price, line.price), max(high.price, line.price))
  }

  Ranges {
    min_product: low.product,
    min_price: low.price,
    price_bits: (Int(high.price) - low.price).bit_width(),
    product_bits: (high.product - low.product).bit_width(),
  }
}

inline fn Ranges.key(self, line: Line) -> u64 {
  (u64(line.product - @min_product) << @price_bits) | u64(Int(line.price) - @min_price)
}

inline fn Ranges.digit(self, line: Line, shift: Int, bits: Int) -> Int {
  proved require @holds(line), 0 <= shift < 64, 0 <= bits <= max_digit_bits
  claim result == digit_of(@key_of(line), shift, bits)

  Int((@key(line) >> shift) & ((u64(1) << bits) - 1))
}

pub fn sort(edit basket: [Line], edit spare: [Line]) {
  require spare.size == basket.size, not basket.is_empty()
  claim never panics
  claim is_in_order(basket) and is_permutation(basket, old basket)

  ranges = Ranges(basket)
  key_bits = ranges.product_bits + ranges.price_bits
  passes = key_bits.ceil_div(max_digit_bits)
  var shift = 0
  for pass in 0..passes {
    spec sorted = if pass % 2 == 0 { basket } else { spare }

    invariant 0 <= shift and passes - pass <= key_bits - shift <= (passes - pass) * max_digit_bits
    invariant is_permutation(sorted, old basket) and ranges.has_sorted(sorted, shift)

    bits = next_digit_bits(key_bits - shift, passes - pass)
    if pass % 2 == 0 {
      sort_by_digit(basket, edit spare, ranges, shift, bits)
    } else {
      sort_by_digit(spare, edit basket, ranges, shift, bits)
    }

    shift += bits
  }

  if passes % 2 == 1 { basket.copy_from(spare) }
  proof all_bits_give_the_order(ranges, basket)
}

// Shares the bits that are left among the passes that are left.
fn next_digit_bits(bits: Int, passes: Int) -> Int {
  require 0 < passes <= bits <= 64, bits <= passes * max_digit_bits
  claim 0 < result <= max_digit_bits
    and passes - 1 <= bits - result <= (passes - 1) * max_digit_bits

  bits / passes
}

// Lines with the same digit keep their order, so the work of the earlier passes isn't lost.
fn sort_by_digit(from: [Line], edit to: [Line], ranges: Ranges, shift: Int, bits: Int) {
  require 0 <= shift < 64, 0 <= bits <= max_digit_bits
  proved require shift + bits <= 64, ranges.has_sorted(from, shift), to.size == from.size
  claim never panics
  claim is_permutation(to, from) and ranges.has_sorted(to, shift + bits)

  spec digits = ranges.digits_of(from, shift, bits)
  var next: Buckets = [0; 1 << max_digit_bits]
  for at, line in from {
    invariant every digit in 0..next.size { next[digit] == counting.equal(digits[..at], digit) }

    next[ranges.digit(line, shift, bits)] += 1
  }

  var start = 0
  for digit in 0..1 << bits {
    invariant start == counting.below(digits, digit)
    invariant every other in 0..next.size {
      next[other]
        == if other < digit { counting.below(digits, other) } else { counting.equal(digits, other) }
    }

    proof counting.buckets_touch(digits, digit)
    start += replace(edit next[digit], start)
  }

  proof counting.places_differ(digits)
  for at, line in from {
    invariant counting.are_moved(to, from, digits, at)
    invariant every digit in 0..1 << bits {
      next[digit] == counting.below(digits, digit) + counting.equal(digits[..at], digit)
    }

    edit bucket = next[ranges.digit(line, shift, bits)]
    prove bucket == counting.place(digits, at) by { unfold counting.place(digits, at) }
    to[bucket] = line
    bucket += 1
  }

  proof a_pass_sorts_more_bits(ranges, to, from, shift, bits)
}
