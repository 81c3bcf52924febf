// A slow and obvious version of the package, which shares none of its code.
import tinysorts { Destination, Line }

pub data Flat { lines: List<Line> = [], offsets: List<Int> = [] }

pub fn flatten(baskets: [List<Line>]) -> Flat {
  var flat = Flat {}
  for basket in baskets {
    flat.offsets.push(flat.lines.size)
    flat.lines.extend(basket)
  }

  flat
}

pub fn normalized(baskets: [List<Line>]) -> Flat {
  flatten(baskets.map(basket => normalized_basket(basket)))
}

fn normalized_basket(basket: [Line]) -> List<Line> {
  var totals = Map<(u32, i32), Int>()
  for line in basket {
    totals.get_or_insert((line.product, line.price), 0) += line.quantity
  }

  var lines = List<Line>()
  for (product, price), total in totals {
    full = if total > 0 { 2_147_483_647 } else { -2_147_483_648 }
    lines.grow_by(total / full, Line { product, price, quantity: i32(full) })
    if total % full != 0 {
      lines.push(Line { product, price, quantity: i32(total % full) })
    }
  }

  lines.sorted_by(line => (line.product, line.price))
}

pub fn destinations(baskets: [List<Line>]) -> List<Destination> {
  var found = List<Destination>(), start = 0
  for basket in baskets {
    results = normalized_basket(basket)
    for scanned in basket {
      place = results.find_where(line => is_match(line, scanned))
      found.push(if place is some(at) { :line(start + at) } else { :cancelled })
    }

    start += results.size
  }

  found
}

fn is_match(a: Line, b: Line) -> Bool { a.product == b.product and a.price == b.price }

// Whether `after` is the lines of `before` in order. Lines that differ only in quantity may come
// either way round.
pub fn is_sorted_form(after: [Line], before: [Line]) -> Bool {
  after.map(line => (line.product, line.price)).is_sorted()
    and after.sorted_by(fields) == before.sorted_by(fields)
}

fn fields(line: Line) -> (u32, i32, i32) { (line.product, line.price, line.quantity) }
