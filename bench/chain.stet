// Makes up a day of a chain's checkouts.
import random { Rng }
import tinysorts { Line }
import ../tests/plumbing { Flat }

const catalog_size = 200_000
const baskets_in_a_day = 5_000_000

// One of each product at its usual price, with the best sellers first.
pub type Catalog { items: List<Line> }

pub fn Catalog.new(edit rng: Rng) -> Catalog {
  items = List.filled_by(catalog_size, _ => Line {
    product: u32(rng.between(1, 999_999_999)),
    price: i32(rng.between(20, 20_000)),
    quantity: 1,
  })

  Catalog { items }
}

// Replaces the baskets with another day's.
pub fn Catalog.fill_day(self, edit rng: Rng, edit baskets: Flat) {
  baskets.lines.clear()
  baskets.offsets.clear()
  for _ in 0..baskets_in_a_day {
    start = baskets.lines.size
    baskets.offsets.push(start)
    for _ in 0..basket_size(edit rng) {
      baskets.lines.push(@next_line(edit rng, baskets.lines[start..]))
    }
  }
}

pub fn basket_size(edit rng: Rng) -> Int {
  match rng.below(10_000) {
    0..=199 => 0
    200..=599 => rng.between(30, 150)
    600 => rng.between(500, 5000)
    else => {
      var size = 1
      while rng.below(8) != 0 { size += 1 }
      size
    }
  }
}

// The next line of a basket that has these lines so far.
pub fn Catalog.next_line(self, edit rng: Rng, basket: [Line]) -> Line {
  kind = rng.below(100)
  if kind < 18 and rng.choice(basket) is some(earlier) {
    return match kind {
      0 => Line { ..earlier, price: -i32(rng.between(10, 2000)), quantity: 1 }  // A coupon.
      1 | 2 => Line { ..earlier, quantity: -earlier.quantity }                  // A void.
      else => earlier
    }
  }

  item = Line { ..@any_item(edit rng), quantity: i32(rng.between(1, 3)) }
  match kind {
    18..=22 => Line { ..item, price: item.price * i32(rng.between(5, 9)) / 10 }  // Marked down.
    23..=27 => Line { ..item, quantity: i32(rng.between(1, 5000)) }              // Weighed.
    else => item
  }
}

// The nth best seller sells about 1/n as much as the first.
fn Catalog.any_item(self, edit rng: Rng) -> Line {
  rank = (rng.float() * F64(catalog_size + 1).ln()).exp()
  @items[rank.to_int_clamped(1, catalog_size) - 1]
}

pub fn key(line: Line) -> u64 { (u64(line.product) << 32) | u64(Int(line.price) + (1 << 31)) }
