// Sorts a long basket by radix passes, starting from the least significant digit.
import ./line { Line }

const max_digit_bits = 11

// A number for each value of a digit.
type Buckets = [Int; 1 << max_digit_bits]

// Packs a basket's products and prices into keys that are only as wide as their ranges need, since
// narrower keys take fewer passes.
type Packing { min_product: u32, min_price: i32, price_bits: FieldBits, product_bits: FieldBits }
type FieldBits = Int where 0 <= it <= 32

fn Packing.new(basket: [Line]) -> Packing {
  require not basket.is_empty()

  var low = basket[0], high = basket[0]
  for line in basket {
    (low.product, high.product) = (min(low.product, line.product), max(high.product, line.product))
    (low.price, high.price) = (min(low.price, line.price), max(high.price, line.price))
  }

  Packing {
    min_product: low.product,
    min_price: low.price,
    price_bits: (Int(high.price) - low.price).bit_width(),
    product_bits: (high.product - low.product).bit_width(),
  }
}

inline fn Packing.key(self, line: Line) -> u64 {
  (u64(line.product - @min_product) << @price_bits) | u64(Int(line.price) - @min_price)
}

pub fn sort(edit basket: [Line], edit spare: [Line]) {
  require spare.size == basket.size, not basket.is_empty()

  packing = Packing(basket)
  key_bits = packing.product_bits + packing.price_bits
  passes = key_bits.ceil_div(max_digit_bits)
  for pass in 0..passes {
    shift = key_bits * pass / passes
    bits = key_bits * (pass + 1) / passes - shift
    if pass % 2 == 0 {
      sort_by_digit(basket, edit spare, packing, shift, bits)
    } else {
      sort_by_digit(spare, edit basket, packing, shift, bits)
    }
  }

  if passes % 2 == 1 { basket.copy_from(spare) }
}

// Lines with the same digit keep their order, so the work of the earlier passes isn't lost.
fn sort_by_digit(from: [Line], edit to: [Line], packing: Packing, shift: Int, bits: Int) {
  require 0 <= shift < 64, 0 <= bits <= max_digit_bits

  mask = (u64(1) << bits) - 1
  var next: Buckets = [0; 1 << max_digit_bits]
  for line in from { next[Int((packing.key(line) >> shift) & mask)] += 1 }

  var start = 0
  for edit bucket in next[..1 << bits] { start += replace(edit bucket, start) }

  for line in from {
    edit bucket = next[Int((packing.key(line) >> shift) & mask)]
    to[bucket] = line
    bucket += 1
  }
}
