// What keys say about lines, for every way of dividing the bits.
part of packing

pub proof fn a_line_that_fits_comes_back(packing: Packing, line: Line) {
  require packing.has_room_for(line)
  claim packing.line(packing.key(line)) == line

  prove packing.fits(line)
}

// This is true of any keys at all, so it covers padding and sums too.
pub proof fn keys_order_and_match_by_product_and_price(packing: Packing, a: Int, b: Int) {
  require order.is_key(a), order.is_key(b)

  spec one = packing.line(a)
  spec other = packing.line(b)

  claim (packing.without_quantity(a) == packing.without_quantity(b))
    == (one.product == other.product and one.price == other.price)
  claim if a <= b {
    one.product < other.product or (one.product == other.product and one.price <= other.price)
  }
}

pub proof fn a_quantity_comes_off_exactly(packing: Packing, key: Int) {
  require order.is_key(key)

  spec whole = packing.line(key)

  claim packing.line(packing.without_quantity(key)) == Line { ..whole, quantity: 0 }
  claim key - packing.without_quantity(key) == whole.quantity
  claim packing.has_quantity(key) == (whole.quantity != 0)
}

// A sum changes a bit outside the quantity exactly when the total doesn't fit.
pub proof fn a_total_that_outgrows_its_key_is_noticed(packing: Packing, key: Int, more: i32) {
  require order.is_key(key)

  spec before = packing.line(key)
  spec sum = key +% Int(more)
  spec after = packing.line(sum)
  spec total = before.quantity + more
  spec is_noticed = ((sum ^ key) & ~packing.quantity_mask()) != 0

  claim is_noticed == not (-packing.no_quantity() <= total < packing.no_quantity())
  claim is_noticed
    or (after.product == before.product and after.price == before.price and after.quantity == total)
}

pub proof fn padding_is_last(packing: Packing) {
  claim packing.line_of(packing.padding()).quantity == 0
  claim every key: Int {
    sort_key(packing.line(key)) <= sort_key(packing.line_of(packing.padding()))
  }
}

proof fn order_is_kept(packing: Packing, a: Int, b: Int) {
  require a <= b
  claim sort_key(packing.line_of(a)) <= sort_key(packing.line_of(b))
  claim sort_key(packing.line_of(b)) <= sort_key(packing.line_of(packing.padding()))

  (least, most) = (Int.min_value(), Int.max_value())
  padding_is_last(packing)
  keys_order_and_match_by_product_and_price(
    packing,
    max(min(a, most), least),
    max(min(b, most), least),
  )
}

pub proof fn sorted_keys_are_sorted_lines(packing: Packing, sorted: [Int], keys: [Int]) {
  require order.is_ascending(sorted), is_permutation(sorted, keys)

  spec lines = packing.lines_of(sorted)

  claim model.is_in_order(lines) and model.has_same_totals(lines, packing.lines_of(keys))
  claim every at in 0..lines.size {
    sort_key(lines[at]) <= sort_key(packing.line_of(packing.padding()))
  } by {
    order_is_kept(packing, sorted[at], sorted[at])
  }

  prove every j in 0..lines.size {
    every i in 0..j { sort_key(lines[i]) <= sort_key(lines[j]) }
  } by {
    order_is_kept(packing, sorted[i], sorted[j])
  }
}
