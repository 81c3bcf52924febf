import random
import ../tests/plain
import ../tests/plumbing { line_of }

test "keys of every width are sorted" {
  var rng = random.new(1), spare = List.filled(20, line_of(0, 0, 0))
  for product_bits in 0..=32 {
    for price_bits in 0..=32 {
      before = List.filled_by(spare.size, at => {
        product = Int(u32.max_value()) - rng.below(1 << product_bits)
        price = rng.below(1 << price_bits) - (1 << price_bits) / 2
        line_of(product, price, at)
      })

      var basket = copy before
      sort(edit basket, edit spare)
      expect plain.is_sorted_form(basket, before)
    }
  }
}
