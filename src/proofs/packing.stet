// What keys say about lines, for every way of dividing the bits.
part of packing

pub proof fn a_line_that_fits_comes_back(packing: Packing, line: Line) {
  require packing.has_room_for(line)
  claim packing.line(packing.key(line)) == line

  prove packing.fits(line)
}

// This is true of any keys at all, so it covers padding and sums too.
pub proof fn keys_order_and_match_by_product_and_price(packing: Packing, a: Int, b: Int) {
  spec one = packing.line(a)
  spec other = packing.line(b)

  claim (packing.without_quantity(a) == packing.without_quantity(b))
    == (one.product == other.product and one.price == other.price)
  claim if a <= b {
    one.product < other.product or (one.product == other.product and one.price <= other.price)
  }
}

pub proof fn a_quantity_comes_off_exactly(packing: Packing, key: Int) {
  spec whole = packing.line(key)

  claim packing.line(packing.without_quantity(key)) == Line { ..whole, quantity: 0 }
  claim key - packing.without_quantity(key) == whole.quantity
  claim packing.has_quantity(key) == (whole.quantity != 0)
}

// A sum changes a bit outside the quantity exactly when the total doesn't fit.
pub proof fn a_total_that_outgrows_its_key_is_noticed(packing: Packing, key: Int, more: i32) {
  spec before = packing.line(key)
  spec sum = key +% Int(more)
  spec after = packing.line(sum)
  spec total = before.quantity + more
  spec is_noticed = ((sum ^ key) & ~packing.quantity_mask()) != 0

  claim is_noticed == not (-packing.no_quantity() <= total < packing.no_quantity())
  claim is_noticed
    or (after.product == before.product and after.price == before.price and after.quantity == total)
}
