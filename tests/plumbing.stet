// What the tests, their programs and the benchmarks use to build and read baskets.
//
// Nothing here works out an answer. Each plain or by-hand version keeps its own way of doing that,
// so that one slip can't change both a check and what it checks.
import tinysorts { Line }

// The two lists that a call takes.
pub data Flat { lines: List<Line> = [], offsets: List<Int> = [] }

pub fn flatten(baskets: [List<Line>]) -> Flat {
  var flat = Flat {}
  for basket in baskets {
    flat.offsets.push(flat.lines.size)
    flat.lines.extend(basket)
  }

  flat
}

pub fn Flat.end_of(self, basket: Size) -> Int { @offsets.get(basket + 1) else @lines.size }

pub fn line_of(product: Int, price: Int, quantity: Int) -> Line {
  Line { product: u32(product), price: i32(price), quantity: i32(quantity) }
}

pub fn item(line: Line) -> (u32, i32) { (line.product, line.price) }
