// The traced baskets and the helpers that the tests of traces share.
import tinysorts { Destination, Line, NoSuchLine, Trace }
import ./plumbing { Flat, flatten, line_of }

pub const most = Int.max_value()
pub const least = Int.min_value()

pub data Sorted { flat: Flat, trace: Trace }

pub fn traced(baskets: [List<Line>]) -> Sorted {
  var flat = flatten(baskets)
  trace = tinysorts.normalize_traced(edit flat.lines, edit flat.offsets)
  Sorted { flat, trace }
}

pub fn basket_of(fields: [(u32, i32, i32)]) -> List<Line> {
  fields.map(((product, price, quantity)) => line_of(product, price, quantity))
}

pub fn tea_and_milk() -> List<Line> { basket_of([(40, 250, 1), (12, 95, 1), (40, 250, 2)]) }

pub fn with_an_empty_basket() -> Sorted { traced([tea_and_milk(), [], [line_of(40, 250, 5)]]) }

pub fn with_voids() -> Sorted {
  voided = basket_of([(7, 199, 1), (7, 199, 1), (3, 50, 0), (7, 199, -2), (7, -30, 1)])
  traced([voided, [line_of(7, 199, 1)], []])
}

pub fn with_a_rescan() -> Sorted {
  traced([basket_of([(5, 10, 0), (5, 10, 1), (5, 10, -1), (5, 10, 4), (5, 9, 1)])])
}

pub fn with_a_split_total() -> Sorted {
  traced([basket_of([(9, 1, i32.max_value()), (2, 1, 1), (9, 1, 5), (10, 1, 1)])])
}

pub fn destinations(trace: Trace, count: Size) -> List<Destination> {
  expect trace.destination(count) fails NoSuchLine { .. }
  List.filled_by(count, position => trace.destination(position))
}

pub fn went_to(positions: [Int]) -> List<Destination> { positions.map(at => Destination.line(at)) }
