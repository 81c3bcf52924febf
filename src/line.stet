// A basket's line, and the order that lines are sorted in.

// Twelve bytes with no padding, so lines that are equal are also byte for byte alike.
// The price is for one unit, in the currency's smallest coin. Coupons and returns are negative.
pub data Line { product: u32, price: i32, quantity: i32 }

// The product and the price as one number, so that comparing two lines needs no branch.
pub fn sort_key(line: Line) -> Int {
  (Int(line.product) - (1 << 31)) * (1 << 32) + (Int(line.price) + (1 << 31))
}

pub proof fn keys_order_by_product_then_price(a: Line, b: Line) {
  claim (sort_key(a) == sort_key(b)) == (a.product == b.product and a.price == b.price)
  claim (sort_key(a) < sort_key(b))
    == (a.product < b.product or (a.product == b.product and a.price < b.price))
}
