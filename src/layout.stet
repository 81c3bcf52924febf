// Checks the offsets that a caller passes, so that the rest of the package can rely on them.
import parallel

// A case's number is the position of the first offset that's wrong.
pub type BadOffsets = out_of_range(Int) | decreasing(Int) | lines_in_no_basket

BadOffsets is Shown {
  fn text(self) -> Text {
    match self {
      :out_of_range(basket) => "basket {basket} begins outside the lines"
      :decreasing(basket) => "basket {basket} begins before the previous one"
      :lines_in_no_basket => "no basket begins at 0, so the first line isn't in any"
    }
  }
}

// Whether the offsets put each line in exactly one basket.
pub spec fn is_valid(offsets: [Int], line_count: Int) -> Bool {
  (every offset in offsets { 0 <= offset <= line_count })
    and (every basket in 1..offsets.size { offsets[basket - 1] <= offsets[basket] })
    and (line_count == 0 or offsets.first() == 0)
}

// Whether this is true of the offsets, and nothing is wrong before it.
pub spec fn is_first_fault(fault: BadOffsets, offsets: [Int], line_count: Int) -> Bool {
  match fault {
    :out_of_range(at) =>
      is_valid_before(at, offsets, line_count) and not 0 <= offsets[at] <= line_count
    :decreasing(at) =>
      is_valid_before(at, offsets, line_count) and at > 0 and offsets[at] < offsets[at - 1]
    :lines_in_no_basket => line_count > 0 and offsets.first() != 0
  }
}

spec fn is_valid_before(at: Int, offsets: [Int], line_count: Int) -> Bool {
  0 <= at < offsets.size and (at == 0 or is_valid(offsets[..at], line_count))
}

// The offsets that one core looks over at a time.
const part_size = 65_536

pub fn check(offsets: [Int], line_count: Size) fails BadOffsets {
  claim succeeds == is_valid(offsets, line_count)
  claim if fails fault { is_first_fault(fault, offsets, line_count) }
  claim never panics

  if offsets.size <= part_size or not is_valid_in_parts(offsets, line_count, part_size) {
    check_in_order(offsets, line_count)
  }
}

fn check_in_order(offsets: [Int], line_count: Size) fails BadOffsets {
  claim succeeds == is_valid(offsets, line_count)
  claim if fails fault { is_first_fault(fault, offsets, line_count) }
  claim never panics

  if offsets.is_empty() and line_count > 0 { fail :lines_in_no_basket }

  var previous = 0
  for basket, offset in offsets {
    if not 0 <= offset <= line_count { fail :out_of_range(basket) }
    if basket == 0 and offset > 0 { fail :lines_in_no_basket }
    if offset < previous { fail :decreasing(basket) }
    previous = offset
  }
}

// This is much faster on a long list, but can't say what's wrong.
fn is_valid_in_parts(offsets: [Int], line_count: Size, size: Size) -> Bool {
  require not offsets.is_empty(), size > 0
  claim result == is_valid(offsets, line_count)

  verdicts = parallel.filled_by(offsets.size.ceil_div(size), part => {
    are_in_order(offsets, part * size, min(part * size + size, offsets.size - 1), line_count)
  })

  prove every at in 0..offsets.size - 1 {
    not verdicts[at / size] or is_in_order(offsets, at, line_count)
  }

  offsets[0] == 0 and not verdicts.has(false)
}

// Whether this basket's start and the next one's are right.
inline fn is_in_order(offsets: [Int], at: Size, line_count: Size) -> Bool {
  require at + 1 < offsets.size

  (0 <= offsets[at]) & (offsets[at] <= offsets[at + 1]) & (offsets[at + 1] <= line_count)
}

simd fn are_in_order(offsets: [Int], from: Size, to: Size, line_count: Size) -> Bool {
  require from <= to < offsets.size
  claim result == every at in from..to { is_in_order(offsets, at, line_count) }

  var faults = 0
  for at in from..to { faults += Int(not is_in_order(offsets, at, line_count)) }

  faults == 0
}
