// A slow and obvious version of the package, which shares none of its code.
import tinysorts { Carried, Destination, Line, SumTooLarge }
import ./plumbing { Flat, flatten }

pub fn normalized(baskets: [List<Line>]) -> Flat {
  flatten(baskets.map(basket => normalized_basket(basket)))
}

fn normalized_basket(basket: [Line]) -> List<Line> {
  var totals = Map<(u32, i32), Int>()
  for line in basket {
    totals.get_or_insert((line.product, line.price), 0) += line.quantity
  }

  var lines = List<Line>()
  for (product, price), total in totals {
    full = if total > 0 { 2_147_483_647 } else { -2_147_483_648 }
    lines.grow_by(total / full, Line { product, price, quantity: i32(full) })
    if total % full != 0 {
      lines.push(Line { product, price, quantity: i32(total % full) })
    }
  }

  lines.sorted_by(line => (line.product, line.price))
}

pub fn destinations(baskets: [List<Line>]) -> List<Destination> {
  var found = List<Destination>(), start = 0
  for basket in baskets {
    results = normalized_basket(basket)
    for scanned in basket {
      place = results.find_where(line => is_match(line, scanned))
      found.push(if place is some(at) { :line(start + at) } else { :cancelled })
    }

    start += results.size
  }

  found
}

pub fn carried_amounts(baskets: [List<Line>], amounts: [Int], step: Int = 1) -> Carried {
  var carried = Carried { amounts: [], leftovers: [] }, start = 0
  for number, basket in baskets {
    var unclaimed = Map<(u32, i32), i128>()
    for at, line in basket {
      unclaimed.get_or_insert((line.product, line.price), 0) += amounts[start + at]
    }

    // The leftover is whatever was scanned and isn't on a line.
    var leftover = i128(0)
    for _, sum in unclaimed { leftover += sum }
    for line in normalized_basket(basket) {
      sum = unclaimed.swap_remove((line.product, line.price)) else 0
      if Int.of(sum) is none { fail SumTooLarge { basket: number } }
      amount = Int.of(nearest_multiple(sum, step)) else fail SumTooLarge { basket: number }
      carried.amounts.push(amount)
      leftover -= amount
    }

    carried.leftovers.push(Int.of(leftover) else fail SumTooLarge { basket: number })
    start += basket.size
  }

  carried
}

fn nearest_multiple(sum: i128, step: i128) -> i128 {
  below = sum - sum.floor_mod(step)
  above = below + step
  if sum - below == above - sum {
    return if sum > 0 { above } else { below }
  }

  if sum - below < above - sum { below } else { above }
}

pub fn carried_values<T: Copy>(baskets: [List<Line>], values: [T]) -> List<T> {
  var carried = List<T>(), start = 0
  for basket in baskets {
    for line in normalized_basket(basket) {
      first = basket.find_where(scanned => is_match(scanned, line)) else panic("it wasn't scanned")
      carried.push(values[start + first])
    }

    start += basket.size
  }

  carried
}

fn is_match(a: Line, b: Line) -> Bool { a.product == b.product and a.price == b.price }

// Whether `after` is the lines of `before` in order. Lines that differ only in quantity may come
// either way round.
pub fn is_sorted_form(after: [Line], before: [Line]) -> Bool {
  after.map(line => (line.product, line.price)).is_sorted()
    and after.sorted_by(fields) == before.sorted_by(fields)
}

fn fields(line: Line) -> (u32, i32, i32) { (line.product, line.price, line.quantity) }
